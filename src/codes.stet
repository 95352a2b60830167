// Invitation codes, such as KW7M-3QZA-H8TD. They're short enough to read out across a room, and too
// long to find by trying, which nothing else limits.

// This leaves out 0, 1, I, L and O, which are easy to mistake for each other.
const alphabet = "ABCDEFGHJKMNPQRSTUVWXYZ23456789"
const group_size = 4
const group_count = 3

pub fn random_code() -> Text {
  var letters = ""
  for _ in 0..group_count * group_size { letters.push(alphabet[Random.below(alphabet.size)]) }
  tidy(letters)
}

// Writes what someone typed as a code is saved, whatever they did about case, spaces and dashes.
pub fn tidy(typed: Str) -> Text {
  var code = ""
  for letter in typed.upper_ascii().chars {
    if letter == '-' or letter.is_space() { continue }
    if code.size % (group_size + 1) == group_size { code.push('-') }
    code.push_char(letter)
  }

  code
}

expect tidy(each("KW7M-3QZA", " kw7m 3qza ", "kw7m3QZA")) == "KW7M-3QZA"
expect tidy("kw7m3qza h8td") == "KW7M-3QZA-H8TD" and tidy("") == ""
