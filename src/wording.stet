// Subjects and guesses, and when two of them name the same thing.
import text_search
import unicode

pub type Subject = Text
  where not it.is_blank() and it.char_count() <= 40, "Enter a subject of up to 40 characters."

pub type GuessText = Text
  where not it.is_blank() and it.char_count() <= 40, "Enter a guess of up to 40 characters."

// This overlooks case, accents, spaces, punctuation, a leading article and a plain English plural.
// Anything looser is left to the printers, who can count a near miss.
pub fn is_same_thing(first: Str, second: Str) -> Bool {
  (a, b) = (letters_of(first), letters_of(second))
  a == b or a == plural_of(b) or b == plural_of(a)
}

fn letters_of(text: Str) -> Text {
  folded = text_search.fold(unicode.trim(text))
  words = folded.words().list()
  has_article = words.size > 1 and words[0] is "a" | "an" | "the"
  var letters = ""
  for word in words[if has_article { 1 } else { 0 }..] {
    for letter in word.chars {
      if not punctuation.chars.has(letter) { letters.push_char(letter) }
    }
  }

  // A subject such as "?" is nothing but punctuation.
  if letters.is_empty() { folded } else { letters }
}

const punctuation = ".,!?-_'\"’“”"

fn plural_of(word: Str) -> Text {
  if ["s", "x", "ch", "sh"].any(ending => word.ends_with(ending)) { return "{word}es" }
  if word.strip_suffix("y") is some(stem)
      and not ["a", "e", "o", "u"].any(it => stem.ends_with(it)) {
    return "{stem}ies"
  }

  "{word}s"
}
