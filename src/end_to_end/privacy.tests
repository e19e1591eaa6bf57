// What the command does with private details.
import server/scenarios { read_file, run_command, write_file }
import ./helpers {
  all_written, list, one_sheet, printed, rain, refused, refused_story, run_list, run_with_sam,
  sams_story, three_blank, two_sheets, warnings_in, with_issue, written,
}

// Bylines and notes

test "no file depends on a contributor's id, name or contact, or on a file's name" with scenarios {
  with_issue(() => {
    expect run_command("issue out").exit_code == 0
    before = all_written()
    write_file("issue/poems/by-alex.txt", rain)
    other =
      list.replace("sam", "alex").replace("Samira Okafor", "Alex Wu").replace("rain.", "by-alex.")
    expect run_list(other).exit_code == 0
    expect all_written() == before
  })
}

test "a note on a contributor's line is refused, and isn't repeated" with scenarios {
  with_issue(() => {
    (details, story, line) = each(
      ("byline: Tempest # really Sam Okafor\nname: Sam Okafor", "Hello.\n", 5),
      ("byline: Tempest\nname: Sam Okafor  # not out at work", "Hello.\n\nSam Okafor\n", 6),
      ("byline: # ask Sam Okafor", "Hello.\n", 5),
    )
    expect run_with_sam("{details}\n{sams_story}", story)
      == refused("zine.txt:{line}: a comment needs its own line")
    expect read_file("out/reading-copy.txt") is none
  })
}

test "a # in a title, a number or a hashtag isn't a note" with scenarios {
  with_issue(() => {
    details = "byline: {each("Fan #1", "#1 Fan", "#tempest")}\ncontact: 07700 900123"
    poem = "[poem]\ntitle: Track # one\nby: sam\nfile: s.txt\n"
    expect run_with_sam("{details}\n{poem}", "you          me\nring 07800 900123\n")
      == printed([one_sheet])
  })
}

test "a name that the byline has only inside a longer word is still guarded" with scenarios {
  with_issue(() => {
    (byline, name, family, signed) = each(
      ("Don't Tell Mum", "Don", "Whitlock", "Love, Don"),
      ("अमिता", "अमित", "शर्मा", "मेरा नाम अमित था"),
      ("राजू", "राज", "शर्मा", "मेरा नाम राज था"),
    )
    story = "A story by {byline}.\n\n{signed}\n"
    expect run_with_sam("byline: {byline}\nname: {name}\n{sams_story}", story)
      == refused_story(3, 6)
    expect run_with_sam("byline: {byline}\nname: {name} {family}\n{sams_story}", story)
      == printed([one_sheet, "check s.txt for part of the name on line 6: line 3"])
  })
}

test "one member's name may be public while another's is guarded" with scenarios {
  with_issue(() => {
    people = "byline: अमिता\nname: अमित शर्मा\n[contributor b]\nbyline: Don's Diary\nname: Don"
    expect run_with_sam("{people}\n{sams_story}", "मेरा नाम अमित था\n\nThanks, Don.\n\nअमिता\n")
      == printed([one_sheet, "check s.txt for part of the name on line 6: line 1"])
  })
}

test "an apostrophe inside a byline's word doesn't make its end public" with scenarios {
  with_issue(() => {
    expect run_with_sam("byline: Ra'ed\nname: Ed\n{sams_story}", "A story by Ra'ed.\nLove, Ed\n")
      == refused_story(2, 6)
  })
}

test "in Korean, a name counts inside a longer word, in a byline as in a text" with scenarios {
  with_issue(() => {
    people = "byline: 민수진\nname: 민수\n[contributor b]\nbyline: Tempest\nname: 김 민준"
    expect run_with_sam("{people}\n{sams_story}", "민수\n민준이가 왔다\n")
      == printed([one_sheet, "check s.txt for part of the name on line 9: line 2"])
  })
}

// Refusals

test "a signed piece is refused, and so is the list itself" with scenarios {
  with_issue(() => {
    write_file("issue/signed.txt", "{rain}\n- Samira Okafor")
    (file, line) = each(("signed.txt", 6), ("zine.txt", 7))
    expect run_list(list.replace("poems/rain.txt", file)) == refused(
      "zine.txt:11: {file}, line {line}: this text would print the private detail on line 7"
    )

    expect read_file("out/reading-copy.txt") is none
  })
}

test "a refusal gives the line on which the first match begins" with scenarios {
  with_issue(() => {
    expect run_with_sam(
      "byline: Tempest\nname: Isa\n{sams_story}",
      "Hello.\n\nThis is\na test.\nIsa\n",
    ) == refused_story(3, 6)
  })
}

table Padding | text: Str      | line_breaks: Int {
  word        | "tea "         | 0
  line        | "\n"           | 1
  windows     | "\r\n"         | 1
  blank       | "\n\u{200b}\n" | 2
  expanding   | "ﬃ™ß 語 "      | 0
  near_miss   | "Sam\nsings "  | 1
}

test "a refusal gives the right line, whatever comes before the match" (
  before: [Padding; 5],
  is_split: Bool,
) with scenarios {
  with_issue(() => {
    signature = if is_split { "Sam\n\nOkafor" } else { "Sam Okafor" }
    story = "{before.map(each => each.text).join("")}{signature}\nand Sam Okafor"
    expect run_with_sam("byline: Tempest\nname: Sam Okafor\n{sams_story}", story)
      == refused_story(1 + before.sum(each => each.line_breaks), 6)
  })
}

test "a phone number is refused in its other form" with scenarios {
  with_issue(() => {
    (contact, story, line) = each(
      ("07700 900123", "Room to let.\nRing +44 7700 900123 after six.\n", 2),
      ("mobile +44 7700 900123 (after 6pm)", "Room to let.\n\n\nRing 07700-900-123.\n", 4),
      ("07700 900123", "Ring +44 7700\n900123, that's\n07700 900123", 1),
      ("07700 900123", "Ring 0\n7700 900123", 1),
      ("07700 900123", "Ring ٠٧٧٠٠ ٩٠٠١٢٣", 1),
      ("home 0161 496 0000, mobile 07700 900123", "\n+441614960000", 2),
    )
    expect run_with_sam("byline: Tempest\ncontact: {contact}\n{sams_story}", story)
      == refused_story(line, 6)
  })
}

test "an e-mail address is refused though its line has more" with scenarios {
  with_issue(() => {
    more = each(" (work)", ", 07700 900123", " (work), 07700 900123")
    story = "Sam has work, for example.\nWrite to Sam@Example.org.\n"
    expect run_with_sam("byline: Tempest\ncontact: sam@example.org{more}\n{sams_story}", story)
      == refused_story(2, 6)
  })
}

test "a name or an address in styled letters is found, and is printed as typed" with scenarios {
  with_issue(() => {
    story = "Love, ᴅᴏɴ\nLove, 🅓🅞🅝\nLove, 🅳🅾🅽\nA ᴅᴏɴᴋᴇʏ came.\nMx ᴡʜɪᴛʟᴏᴄᴋ\n"
    expect run_with_sam("byline: Tempest\nname: Don Whitlock\n{sams_story}", story)
      == printed([one_sheet, "check s.txt for part of the name on line 6: lines 1, 2, 3, 5"])
    expect story.words().all(word => written("reading-copy.txt").contains(word))

    expect run_with_sam("byline: Tempest\nname: Don\n{sams_story}", story) == refused_story(1, 6)
    expect run_with_sam(
      "byline: Tempest\ncontact: don@example.org\n{sams_story}",
      "ᴅᴏɴ@ᴇxᴀᴍᴘʟᴇ.ᴏʀɢ",
    ) == refused_story(1, 6)
  })
}

// Warnings

test "part of a private name is warned of, and the edition is written" with scenarios {
  with_issue(() => {
    story =
      "Dear J.,\n\nOkafor, Samira, said the register.\nThe samiras met Sam Ira.\nlove, SAMÍRA\n"
    expect run_with_sam("byline: Tempest\nname: Samira J. Okafor\n{sams_story}", story)
      == printed([one_sheet, "check s.txt for part of the name on line 6: lines 3, 5"])

    warned = all_written()
    expect run_with_sam("byline: Tempest\n{sams_story}", story) == printed([one_sheet])
    expect all_written() == warned
  })
}

test "warnings are in order of name, and then of file" with scenarios {
  with_issue(() => {
    write_file("issue/z.txt", "Sam made tea.\nWe may go to the Okafor house.\n")
    write_file("issue/a.txt", "maybe singing\n\nfor Mrs Ng\nand Mr Okafor\n")
    rest = """
      byline: Sam T.
      name: Sam Okafor
      [contributor may]
      byline: Sam Okafor's wife
      name: May Ng
      [story]
      title: One
      by: may
      file: z.txt
      [poem]
      title: Okafor Road
      by: sam
      file: a.txt
      """
    expect run_with_sam(rest, "") == printed([
      two_sheets,
      three_blank,
      "check zine.txt for part of the name on line 6: lines 8, 15",
      "check z.txt for part of the name on line 6: line 2",
      "check a.txt for part of the name on line 6: line 4",
      "check z.txt for part of the name on line 9: line 2",
      "check a.txt for part of the name on line 9: line 3",
    ])
  })
}

test "a part is a word of the name, in any script" with scenarios {
  with_issue(() => {
    (name, with_part, without) = each(
      ("Samira Okafor", "Samira's", "Sam Ira, sam-ira, Samiras"),
      ("Samira Okafor", "Sam\u{ad}ira", "Sam\u{a0}Ira"),
      ("Samira Okafor", "Ⓢⓐⓜⓘⓡⓐ", "S a m i r a"),
      ("Samira Okafor¹", "by\u{200b}Okafor²", "1"),
      ("Kit Marlowe-Singh", "Mr Singh", "singhs"),
      ("Zoe O'Neill", "ONeill", "O Zoetrope"),
      ("Zoe ONeill", "O’Neill", "O Neill"),
      ("Ve Well", "oh well", "we'll, I've"),
      ("Ed J.R. Þ. Nowak 22", "ED", "E.D., JR, J., Þ, 22"),
      ("Michał Nowak", "Michal", "Micha"),
      ("山田 花子", "私は花子です", "山 田の花"),
      ("김 민준", "민준이가", "김 씨, 민 준"),
      ("राम कुमार", "प्रिय कुमार", "कम रम"),
      ("محمد علي", "مـحـمـد", "مح مد"),
    )
    result = run_with_sam("byline: B\nname: {name}\n{sams_story}", "{without}\n{with_part}")
    expect warnings_in(result) == ["check s.txt for part of the name on line 6: line 2"]
  })
}

table Mention | text: Str       | word: Str {
  nothing     | "tea"           | ""
  longer      | "maybe Okafors" | ""
  spaced      | "Oka for"       | ""
  initial     | "J."            | ""
  first       | "SAMÍRA,"       | "samira"
  family      | "(okafor's)"    | "okafor"
  twice       | "may or may"    | "may"
}

// Each [n] stands for a drawn mention. The two names share a word, and z.txt is listed twice.
const mentioning: List<(Text, Text)> = [
  (
    "zine.txt",
    """
      back: [0]
      title: [1]
      subtitle: [2]
      sheet: A4
      flip: short edge
      [filler poem]
      file: z.txt
      [contributor sam]
      name: Samira J. Okafor
      byline: [3]
      [picture]
      caption: [4]
      title: [5]
      by: sam
      [story]
      file: poems/a.txt
      title: [6]
      [contributor may]
      byline: [7]
      name: May Rose Okafor
      contact: tea room
      [poem]
      title: Again
      file: z.txt
      """,
  ),
  ("z.txt", "[8]\n\n[9]"),
  ("poems/a.txt", "\n[10]\r\n[11]\n"),
]

test "the editor is told of just the lines that have a part" (mentions: [Mention; 12])
    with scenarios {
  with_issue(() => {
    for (file, template) in mentioning {
      var text = template
      for at, mention in mentions { text = text.replace("[{at}]", mention.text) }
      write_file("issue/{file}", text)
    }

    var expected = List<Text>()
    for (name_line, first_name, byline) in [(9, "samira", mentions[3]), (20, "may", mentions[7])] {
      for (file, template) in mentioning {
        var lines = List<Text>()
        for index, line in template.lines() {
          at = line.cut('[').1?.cut(']').0.to_int() else continue
          word = mentions[at].word
          if (word == first_name or word == "okafor") and word != byline.word {
            lines.push("{index + 1}")
          }
        }

        if lines.is_empty() { continue }
        noun = if lines.size == 1 { "line" } else { "lines" }
        expected.push(
          "check {file} for part of the name on line {name_line}: {noun} {lines.join(", ")}"
        )
      }
    }

    expect warnings_in(run_command("issue out")) == expected
  })
}

// Messages about other mistakes

test "a mistake's message doesn't repeat a private name" with scenarios {
  with_issue(() => {
    (mistake, message) = each(
      ("[picture]\ntitle: T\nby: Sam Okafor", "9: there's no [contributor ...]"),
      ("[story]\ntitle: One\nby: Okafor\nfile: s.txt", "9: there's no [contributor ...]"),
      ("[contributor sam]\nbyline: S", "7: there's already a contributor '...'"),
      ("Okafor:", "7: '...' is empty"),
      (
        "name Jo Wu # note: not out",
        "7: '...' doesn't belong here; expected one of: byline, name, contact",
      ),
    )
    expect run_with_sam("byline: Tempest\nname: Sam Okafor\n{mistake}", "")
      == refused("zine.txt:{message}")
  })
}

test "a mistake's message still repeats what isn't private" with scenarios {
  with_issue(() => {
    (mistake, message) = each(
      ("[picture]\ntitle: T\nby: sam, bob", "9: there's no [contributor bob]"),
      ("[contributor b]\nbyline: B\n[contributor b]", "9: there's already a contributor 'b'"),
      ("name:", "7: 'name' is empty"),
      ("nmae: Jo Wu", "7: 'nmae' doesn't belong here; expected one of: byline, name, contact"),
    )
    expect run_with_sam("byline: Tempest\nname: Sam Okafor\n{mistake}", "")
      == refused("zine.txt:{message}")
  })
}

test "no message repeats a private detail, wherever in the list it's typed" with scenarios {
  with_issue(() => {
    secret = each("Samira Okafor", "ÖKAFOR", "samiraokafor", "+447700900123", "canalkid")
    details = "name: Samira Okafor\ncontact: 07700 900123\ncontact: @canalkid\nbyline: Tempest"
    lines =
      "title: Crumbs\nsheet: A4\nflip: long edge\n{sams_story}[contributor sam]\n{details}".lines()
    write_file("issue/s.txt", "Hello.")
    slips = [
      "*",
      "*:",
      "*: x",
      "[*]",
      "[contributor *]\nbyline: B\n[contributor *]",
      "KEY: *",
      "KEY *: x",
      "KEY: sam # *",
    ]
    for at, line in lines {
      key = line.cut(':').0
      for slip in slips {
        // A file's name is given as listed.
        if key == "file" and slip.starts_with("KEY:") { continue }

        // The slip replaces a line, unless that's where the secret is listed.
        var source = lines.map(each => "{each}")
        if key != "name" and key != "contact" { _ = source.remove(at) }
        source.insert(at, slip.replace("KEY", key).replace("*", secret))
        result = run_list(source.join("\n"))
        said = (result.stdout + result.stderr).lower_ascii()
        expect not ["samira", "kafor", "7700", "canalkid"].any(part => said.contains(part))
      }
    }
  })
}
