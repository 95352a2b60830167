// Anyone with an account can try codes as fast as the server answers, and any game's will do.
const tries_in_a_year = 100_000 * 60 * 60 * 24 * 365
const games_on_a_busy_server = 1000

test "a code is too long for a stranger to come across by trying" {
  letters = random_code().replace("-", "")
  expect alphabet.size.pow(letters.size) > 100 * tries_in_a_year * games_on_a_busy_server
}
