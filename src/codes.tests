// Anyone with an account can try codes as fast as the server answers, and any game's will do.
const tries_in_a_year = 100_000 * 60 * 60 * 24 * 365
const games_on_a_busy_server = 1000

test "a code is too long for a stranger to come across by trying" {
  letters = random_code().replace("-", "")
  expect alphabet.size.pow(letters.size) > 100 * tries_in_a_year * games_on_a_busy_server
}

// This goes by the codes that come out, so it also notices a poor source of luck.
test "codes vary enough, in every place, that trying them is hopeless" {
  drawn = List.filled_by(2000, _ => random_code())
  var possible = 1
  for place in 0..drawn[0].size { possible *= Set.of(drawn.map(code => code[place])).size }
  expect possible > 100 * tries_in_a_year * games_on_a_busy_server
  expect Set.of(drawn).size == drawn.size
}

test "a code is read back however it's typed" {
  code = random_code()
  expect tidy(each(copy code, code.lower_ascii(), code.replace("-", ""), code.replace("-", " ")))
    == code
}
