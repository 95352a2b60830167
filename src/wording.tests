test "a guess needn't be typed just as the subject was" {
  expect is_same_thing("a parrot", each("parrot", " Parrot ", "the PARROT!", "parrots", "párrot"))
  expect is_same_thing("ice cream", each("icecream", "an ice-cream"))
  expect is_same_thing("fox", "foxes") and is_same_thing("cherries", "cherry")
  expect is_same_thing("key", "keys") and is_same_thing("volcano", "volcanoes")
}

test "no punctuation or space keeps a guess from matching" {
  expect is_same_thing("parrot", each("parrot…", "(parrot)", "¿parrot?", "“a parrot”", "a, parrot"))
  expect is_same_thing("an A-frame", "A frame") and is_same_thing("A-frame", "a frame")
  expect is_same_thing("❤\u{fe0f}", "❤")
}

test "a different thing isn't the subject" {
  expect not is_same_thing("parrot", each("carrot", "par", "parrot or cat", "a", "", "?"))
  expect not is_same_thing("anchor", "chor") and not is_same_thing("can", "canes")
  expect not is_same_thing("?", "!") and not is_same_thing("🦜", "🐈")
}

test "any text matches itself, and matching goes both ways" (first: Text, second: Text) {
  expect is_same_thing(first, first)
  expect is_same_thing(first, second) == is_same_thing(second, first)
}

// A noun for each way that English spells a regular plural.
const nouns: [(Str, Str)] = [
  ("cat", "cats"), ("horse", "horses"), ("ski", "skis"), ("emu", "emus"), ("sofa", "sofas"),
  ("bus", "buses"), ("glass", "glasses"), ("fox", "foxes"), ("dish", "dishes"),
  ("witch", "witches"), ("monarch", "monarchs"), ("waltz", "waltzes"), ("quiz", "quizzes"),
  ("cherry", "cherries"), ("key", "keys"), ("toy", "toys"), ("tray", "trays"), ("guy", "guys"),
  ("tomato", "tomatoes"), ("piano", "pianos"), ("igloo", "igloos"), ("roof", "roofs"),
  ("giraffe", "giraffes"), ("wolf", "wolves"), ("shelf", "shelves"), ("leaf", "leaves"),
  ("loaf", "loaves"), ("scarf", "scarves"), ("thief", "thieves"), ("hoof", "hooves"),
  ("knife", "knives"), ("wife", "wives"), ("life", "lives"),
]

test "a noun matches its own plural, and no other noun's" {
  lead = each("", "the ", "big red ")
  for (noun, _) in nouns {
    for (other, plural) in nouns {
      expect is_same_thing("{lead}{noun}", "{lead}{plural}") == (noun == other)
    }
  }
}

// How one of a phrase's words is typed. `gap` goes between it and the word before.
data Styling { is_plural: Bool, is_loud: Bool, gap: Gap }

table Gap  | typed: Str {
  space    | " "
  wide     | " \u{a0}"
  comma    | ", "
  hyphen   | "-"
  no_break | "\u{2011}"
  spaced   | " - "
}

table Article | typed: Str {
  absent      | ""
  a           | "a "
  the         | "The "
}

// Each word is a position in `nouns`.
type Noun = Int where 0 <= it < nouns.size
type Phrase = List<(Noun, Styling)> where 1 <= it.size <= 5

fn typed(article: Article, phrase: [(Noun, Styling)]) -> Text {
  var text: Text = article.typed
  for position, (noun, style) in phrase {
    word = if style.is_plural { nouns[noun].1 } else { nouns[noun].0 }
    if position > 0 { text.add(style.gap.typed) }
    text.add(if style.is_loud { "“{word.upper_ascii()}!”" } else { word })
  }

  text
}

type Slip = swap_word(u8, Noun) | add_word(u8, Noun) | drop_word(u8) | reverse

test "two phrases match just if they have the same words in order, whichever are plural" (
  subject: Phrase,
  slip: Slip?,
  styles: [Styling; 6],
  articles: (Article, Article),
) {
  words = subject.map(it => it.0)
  var guessed: List<Noun> = copy words
  match slip {
    some(:swap_word(at, noun)) => guessed[Int(at) % words.size] = noun
    some(:add_word(at, noun)) => guessed.insert(Int(at) % (words.size + 1), noun)
    some(:drop_word(at)) => { _ = guessed.remove(Int(at) % words.size) }
    some(:reverse) => guessed.reverse()
    none => {}
  }

  guess = List.filled_by(guessed.size, i => (guessed[i], styles[i]))
  expect is_same_thing(typed(articles.0, subject), typed(articles.1, guess)) == (guessed == words)
}

test "an s that begins a word isn't the plural of the word before" {
  (word, longer) = each(("pot", "spot"), ("nail", "snail"), ("and", "sand"))
  gap = each(Gap.all).typed
  for (noun, _) in nouns {
    expect not is_same_thing("{noun}{gap}{word} rack", "{noun}{gap}{longer} rack")
  }
}

test "a hyphen doesn't make an article" {
  expect not is_same_thing("A-frame house", each("frame house", "frames house"))
}

test "a word that only looks like the subject's plural isn't right" {
  (subject, guess) =
    each(("cafe", "caves"), ("fife", "fives"), ("princes", "princess"), ("car", "cares"))
  expect not is_same_thing(subject, guess)
}

// Every punctuation mark and space in Unicode, and a few characters that can't be seen.
fn all_fillers() -> List<Char> {
  ranges = (unicode.category_ranges("P") else []) + (unicode.category_ranges("Z") else [])
  var fillers: List<Char> = ['\t', '\u{ad}', '\u{200b}', '\u{200e}', '\u{fe0f}']
  for range in ranges.chunks(2) {
    for code in range[0]..=range[1] { fillers.push(Char(code)) }
  }

  fillers
}

test "every mark and space is overlooked, wherever it's put" {
  fillers = all_fillers()
  expect fillers.size > 800
  for mark in fillers {
    expect is_same_thing("acorn", "{mark}acorn{mark}") and is_same_thing("acorn", "a{mark}corn")
    expect is_same_thing("acorn", "{mark} {mark}an{mark} {mark} acorn")
    expect not is_same_thing("acorn", "{mark}corn")
  }
}

// None of these makes an article or a plural.
table Sign | shown: Str {
  latin    | "b"
  cyrillic | "ж"
  chinese  | "猫"
  digit    | "7"
  symbol   | "+"
  emoji    | "🦜"
}

// Each sign is followed by the filler that its number picks.
type Typing = List<(Sign, u16)>

fn bare(typing: Typing) -> Text { "k" + typing.map(it => it.0.shown).join("") }

fn padded(typing: Typing) -> Text {
  fillers = all_fillers()
  "k" + typing.map(((sign, pick)) => "{sign.shown}{fillers[Int(pick) % fillers.size]}").join("")
}

test "only the letters, digits and symbols decide" (first: Typing, second: Typing) {
  expect is_same_thing(padded(first), bare(first))
  expect is_same_thing(padded(first), padded(second)) == (bare(first) == bare(second))
}
