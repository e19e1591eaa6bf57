// Lemmas about `letters`, for the claims in wrap.stet and in the modules that set text.
part of wrap

pub proof fn letters_add_up(first: [u8], second: [u8]) {
  require is_utf8(first)
  claim letters(first + second) == letters(first) + letters(second)
}

pub proof fn ascii_letters(text: [u8]) {
  decreases text.size
  require every byte in text { byte < 128 }
  claim is_utf8(text)
  claim letters(text) == text.map(byte => Int(byte)).filter(code => not is_spacing(code))

  if text.size > 0 { ascii_letters(text[1..]) }
}

proof fn spaces_have_no_letters(text: [u8]) {
  require every byte in text { byte is ' ' | '\t' | '\n' | '\r' | 0x0c }
  claim is_utf8(text) and letters(text) == []
}

proof fn trimming_keeps_letters(text: Str) {
  claim letters(text.trim_start()) == letters(text)

  start = text.size - text.trim_start().size
  spaces_have_no_letters(text.bytes[..start])
  letters_add_up(text.bytes[..start], text.bytes[start..])
}

pub proof fn joining_keeps_letters(parts: [[u8]], gap: [u8]) {
  require is_utf8(gap), letters(gap) == [], every part in parts { is_utf8(part) }
  claim is_utf8(parts.join(gap))
  claim letters(parts.join(gap)) == parts.flat_map(part => letters(part))

  if parts.size > 1 { joining_keeps_letters(parts[..parts.size - 1], gap) }
}

pub proof fn words_have_all_letters(text: [u8]) {
  decreases text.size
  require is_utf8(text)
  claim every word in text.word_list() { is_utf8(word) }
  claim text.word_list().flat_map(word => letters(word)) == letters(text)

  start = text.word_start(0)
  spaces_have_no_letters(text[..start])
  letters_add_up(text[..start], text[start..])
  if start < text.size {
    end = text.word_end(start + 1)
    prove text[start..] == text[start..end] + text[end..]
    words_have_all_letters(text[end..])
  }
}
