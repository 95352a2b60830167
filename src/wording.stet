// Subjects and guesses, and when two of them name the same thing.
import text_search
import unicode
import ../share/visibility { is_visible }

pub type Subject = Text
  where not it.is_blank() and it.char_count() <= 40, "Enter a subject of up to 40 characters."

// What a host may enter. A saved Subject may be invisible, since an earlier release took those.
pub type NewSubject = Subject where is_visible(it), "Enter a subject of up to 40 characters."

pub type GuessText = Text
  where not it.is_blank() and it.char_count() <= 40, "Enter a guess of up to 40 characters."

// This overlooks case, accents, spaces, punctuation, a leading article and plain English plurals.
// Anything looser is left to the printers, who can count a near miss.
pub fn is_same_thing(first: Str, second: Str) -> Bool {
  Wording.of(first).matches(Wording.of(second))
}

// The ways that a text can be read. To compare many texts with each other, make this once for each.
pub type Wording { readings: List<Words> }

// Each has had its case, accents and punctuation taken off.
type Words = List<Text>

// A text is read both with and without a leading article, which may be the start of "A frame". Only
// a space ends an article, so "A-frame" has none.
pub fn Wording.of(text: Str) -> Wording {
  folded = text_search.fold(unicode.trim(text))
  groups = unicode.words(folded).map(split_at_hyphens).filter(group => not group.is_empty())

  // A subject such as "?" is nothing but punctuation.
  if groups.is_empty() { return Wording { readings: [[folded]] } }
  words = groups.flat_map(group => copy group)
  has_article = groups.size > 1 and groups[0].join("") is "a" | "an" | "the"
  Wording { readings: if has_article { [copy words, words[groups[0].size..]] } else { [words] } }
}

pub fn Wording.matches(self, other: Wording) -> Bool {
  @readings.any(mine => other.readings.any(theirs => is_same_phrase(mine, theirs)))
}

// Spelling can't tell which word is the noun, so any may be a plural. Unless it's the last, the
// words have to line up, or "hot spot" would be a plural of "hot pot".
fn is_same_phrase(first: Words, second: Words) -> Bool {
  is_same_word(first.join(""), second.join(""))
    or (first.size == second.size
      and every i in 0..first.size { is_same_word(first[i], second[i]) })
}

fn is_same_word(a: Str, b: Str) -> Bool { a == b or is_plural_of(a, b) or is_plural_of(b, a) }

fn split_at_hyphens(text: Str) -> List<Text> {
  unicode
    .split_where(text, it => unicode.category(it) is :dash_punctuation)
    .map(letters_of)
    .filter(word => not word.is_empty())
}

// This keeps digits and symbols too, since a subject can be an emoji.
fn letters_of(word: Str) -> Text {
  var letters = ""
  for letter in word.chars {
    is_punctuation = unicode.category(letter).label.starts_with("P")
    if not is_punctuation and not unicode.is_default_ignorable(letter) { letters.push_char(letter) }
  }

  letters
}

// How a noun and its plural may end, besides by adding an s. Spelling alone can't say which
// applies, as with "pianos" and "tomatoes", so either will do.
const endings: [(Str, Str)] = [
  ("s", "ses"), ("x", "xes"), ("z", "zes"), ("z", "zzes"), ("ch", "ches"), ("sh", "shes"),
  ("o", "oes"), ("y", "ies"), ("lf", "lves"), ("af", "aves"), ("arf", "arves"),
  ("thief", "thieves"), ("hoof", "hooves"), ("knife", "knives"), ("wife", "wives"),
  ("life", "lives"),
]

fn is_plural_of(plural: Str, noun: Str) -> Bool {
  if plural.strip_suffix("s") == noun { return not noun.ends_with("s") }
  endings.any(((one, many)) => {
    noun.strip_suffix(one) is some(stem) and plural.strip_suffix(many) == stem
  })
}
