// Invitation codes, such as KW7M-3QZA, which are short enough to read out across a room.

// This leaves out 0, 1, I, L and O, which are easy to mistake for each other.
const alphabet = "ABCDEFGHJKMNPQRSTUVWXYZ23456789"
const half = 4

pub fn random_code() -> Text {
  var letters = ""
  for _ in 0..2 * half { letters.push(alphabet[Random.below(alphabet.size)]) }
  tidy(letters)
}

// Writes what someone typed as a code is saved, whatever they did about case, spaces and the dash.
pub fn tidy(typed: Str) -> Text {
  var code = ""
  for letter in typed.upper_ascii().chars {
    if letter == '-' or letter.is_space() { continue }
    if code.size == half { code.push('-') }
    code.push_char(letter)
  }

  code
}

expect tidy(each("KW7M-3QZA", " kw7m 3qza ", "kw7m3QZA")) == "KW7M-3QZA"
expect tidy("") == ""
