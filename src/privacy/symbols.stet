// Reduces text to what matters in telling a name: its letters, without their case, accents or
// style, and the kinds of thing that stand between them.
import text_search
import unicode

pub type Symbol =
  | letter(Char)      // a letter or a digit, in a script with spaces
  | lone(Char)        // one that a name may begin or end at, wherever it is, as in Chinese
  | vowel_sign(Char)  // a mark on a letter that a reader can't ignore, as they can an accent
  | apostrophe
  | joiner  // a place inside a word where a name may begin or end, such as a soft hyphen
  | edge    // the side of a sign, which a reader sees even if the sign folds to letters
  | sign    // a space, punctuation or anything else
  | line_break

// From A to Z. Unicode has no small capital X, so people type a small x.
const small_capitals: List<Char> = "ᴀʙᴄᴅᴇꜰɢʜɪᴊᴋʟᴍɴᴏᴘꞯʀꜱᴛᴜᴠᴡxʏᴢ".char_list()

// These are the marks that a name may be written with or without, such as Hebrew's vowel points.
const diacritics: List<Int> = unicode.property_ranges("Diacritic") else panic("it's a property")

// Letters are folded a stretch at a time, since a mark may combine with the letter before it.
pub fn of(text: Str) -> List<Symbol> {
  var symbols = List<Symbol>(), done = 0, was_filled = false
  for (at, char) in unicode.char_indices(text) {
    kind = role(char)
    match kind {
      // A filled letter beside a name may be just an ornament, and mustn't hide it.
      :letter if is_filled(char) != was_filled => {
        add_folded(edit symbols, text[done..at])
        symbols.push(:joiner)
        (done, was_filled) = (at, is_filled(char))
      }
      :apostrophe => {
        add_folded(edit symbols, text[done..at])
        symbols.push(:apostrophe)  // Folding would turn ´ into a space.
        done = at + char.utf8_size()
      }
      // Folding turns some of these, such as ¹, ™ and Ⓐ, into digits and letters. Those are kept,
      // since a name can be written in them, but they mustn't hide a name that they're next to.
      :joiner | :sign if not char.is_space() => {
        side: Symbol = if parts_words(char, kind) { :edge } else { :joiner }
        add_folded(edit symbols, text[done..at])
        done = at + char.utf8_size()
        symbols.push(side)
        add_folded(edit symbols, text[at..done])
        symbols.push(side)
      }
      else => {}
    }
  }

  add_folded(edit symbols, text[done..])
  symbols
}

// U+2065 is the one invisible character that does (rule 9 in NOTES.md).
fn parts_words(char: Char, kind: Role) -> Bool {
  char == '\u{2065}'
    or (kind == :sign and not looks_like_letter(char) and not looks_like_apostrophe(char))
}

fn add_folded(edit symbols: List<Symbol>, text: Str) {
  if text.is_empty() { return }
  for styled in fold(text).chars {
    char = unstyled(styled)
    symbols.push(match role(char) {
      :letter => :letter(char)
      :lone => :lone(char)
      :accent => if is_vowel_sign(char) { :vowel_sign(char) } else { continue }
      :joiner => :joiner
      :apostrophe => :apostrophe
      :sign if looks_like_apostrophe(char) => :apostrophe
      :sign => if char == '\n' { :line_break } else { :sign }
    })
  }
}

// Unicode's normal forms don't take apart such letters as ł and ø, but `text_search` does.
fn fold(text: Str) -> Text {
  if text.is_ascii() { return text.lower_ascii() }
  folded = text_search.fold(unicode.fold_full(unicode.nfkd(text)))
  if folded.contains("þ") { folded.replace("þ", "th") } else { folded }
}

// Folding leaves small capitals and filled letters as they are.
fn unstyled(char: Char) -> Char {
  place = match char {
    '🅐'..='🅩' => Int(char) - Int('🅐')
    '🅰'..='🆉' => Int(char) - Int('🅰')
    '\u{0}'..='\u{7f}' => return char
    else => small_capitals.find(char) else return char
  }

  Char(u8('a' + place))
}

fn is_filled(char: Char) -> Bool { char is '🅐'..='🅩' | '🅰'..='🆉' }

// What a character does in a word, whether or not it has been folded.
pub type Role = letter | lone | accent | apostrophe | joiner | sign

pub fn role(char: Char) -> Role {
  if char is '\'' | '’' | 'ʼ' | '´' { return :apostrophe }
  if char is 'a'..='z' | '0'..='9' { return :letter }  // This only saves time.
  if unicode.is_default_ignorable(char) { return :joiner }
  if is_filled(char) { return :letter }
  match unicode.category(char) {
    :uppercase_letter | :lowercase_letter | :titlecase_letter | :other_letter
      | :decimal_number => if is_unspaced(char) { :lone } else { :letter }
    :nonspacing_mark | :enclosing_mark => if is_unspaced(char) { :lone } else { :accent }
    // A vowel sign, as in Hindi. A name may end at one, since Bengali and others join endings on.
    :spacing_mark => :lone
    // A narrow one is punctuation, as ʻ is, or is raised, as ᵃ is.
    :modifier_letter => if is_unspaced(char) { :lone } else { :joiner }
    else => :sign
  }
}

pub fn is_unspaced(char: Char) -> Bool {
  unicode.char_width(char) == 2 or unicode.script(char) is :thai | :lao | :khmer | :myanmar
}

// Whether it's a mark above or below a letter that makes another word, as in Raj and Raju in Hindi.
pub fn is_vowel_sign(char: Char) -> Bool {
  role(char) == :accent
    and unicode.script(char) != :inherited
    and not diacritics.chunks(2).any(range => range[0] <= Int(char) <= range[1])
}

fn looks_like_letter(sign: Char) -> Bool { sign is 'Ⓐ'..='ⓩ' | '🄰'..='🅉' }

fn looks_like_apostrophe(sign: Char) -> Bool { sign is '\'' | '‘' | '`' | '′' | '＇' }

test "a sign that folds to letters keeps them, between its edges" {
  expect of("É™") == [:letter('e'), :edge, :letter('t'), :letter('m'), :edge]
  expect of("Ⓐ’\n") == [:joiner, :letter('a'), :joiner, :apostrophe, :line_break]
}
