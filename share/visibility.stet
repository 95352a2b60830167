// Whether there's anything to see in what someone has typed.
import unicode

pub fn is_visible(text: Str) -> Bool {
  for letter in text.chars {
    is_control = letter is '\u{0}'..='\u{1f}' | '\u{7f}'..='\u{9f}'
    if not (letter.is_space() or is_control or unicode.is_default_ignorable(letter)) { return true }
  }

  false
}
