test "a guess needn't be typed just as the subject was" {
  expect is_same_thing("a parrot", each("parrot", " Parrot ", "the PARROT!", "parrots", "párrot"))
  expect is_same_thing("ice cream", each("icecream", "an ice-cream"))
  expect is_same_thing("fox", "foxes") and is_same_thing("cherries", "cherry")
  expect is_same_thing("key", "keys")
}

test "no punctuation or space keeps a guess from matching" {
  expect is_same_thing("parrot", each("parrot…", "(parrot)", "¿parrot?", "“a parrot”", "a, parrot"))
  expect is_same_thing("an A-frame", "A frame") and is_same_thing("A-frame", "a frame")
  expect is_same_thing("❤\u{fe0f}", "❤")
}

test "a different thing isn't the subject" {
  expect not is_same_thing("parrot", each("carrot", "par", "parrot or cat", "a", "", "?"))
  expect not is_same_thing("anchor", "chor") and not is_same_thing("can", "canes")
  expect not is_same_thing("?", "!") and not is_same_thing("🦜", "🐈")
}

test "any text matches itself, and matching goes both ways" (first: Text, second: Text) {
  expect is_same_thing(first, first)
  expect is_same_thing(first, second) == is_same_thing(second, first)
}
