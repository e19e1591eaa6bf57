// Picks out phone numbers and e-mail addresses.
import unicode
import ./symbols { role }
import ./tokens { Tokens }

// A phone number's last nine digits are the same with a country code as without.
pub const ending_digits = 9

// Digits with no letter between them. They're kept as 0 to 9, whatever script they were in.
pub data Number { digits: Text = "", token_of_digit: List<Int> = [] }

pub fn long_numbers(text: Tokens) -> List<Number> {
  var numbers = List<Number>(), follows_digit = false
  for at in 0..text.count() {
    for char in text.letters_at(at).chars {
      digit = unicode.digit_value(char)
      if digit is some(value) {
        if not follows_digit { numbers.push(Number {}) }
        edit number = numbers[numbers.size - 1]
        number.digits.add_int(value)
        number.token_of_digit.push(at)
      }

      follows_digit = digit is not none
    }
  }

  numbers.retain(number => number.digits.size >= ending_digits)
  numbers
}

pub fn number_endings(contact: Str) -> List<Text> {
  long_numbers(Tokens.of(contact)).map(number => "{number.digits.last_bytes(ending_digits)}")
}

// Returns each @ that has the characters of an address on both sides, as far as those run.
pub fn email_addresses(contact: Str) -> List<Text> {
  var addresses = List<Text>()
  parts = contact.split('@').list()
  for at in 1..parts.size {
    (_, user) = unicode.split_suffix_where(parts[at - 1], is_in_address)
    (host, _) = unicode.split_prefix_where(parts[at], is_in_address)
    if not user.is_empty() and not host.is_empty() { addresses.push("{user}@{host}") }
  }

  addresses
}

fn is_in_address(char: Char) -> Bool {
  char is '.' | '_' | '+' | '-' or role(char) is not :sign | :apostrophe
}

test "a contact may have several numbers and addresses" {
  contact = "07700 900123 or 0161 496 0000, flat 12, sam@example.org/s@zine.uk, @canalkid"
  expect number_endings(contact) == ["700900123", "614960000"]
  expect email_addresses(contact) == ["sam@example.org", "s@zine.uk"]
}
