// The guesser reveals plates and guesses, and the printers can count a near miss.
import server/backend { User }
import ../share/inks { Ink }
import ./access
import ./round { Guess }
import ./state { State }
import ./wording { GuessText }

export mutation show_plate(user: User, edit db: State, game_id: Text, number: Int, ink: Ink) {
  var round = access.round_to_guess(db, user, game_id, number)
  round.show_plate(ink)
  db.rounds.put((game_id, number), round)
}

export mutation guess(
  user: User,
  edit db: State,
  game_id: Text,
  number: Int,
  plates_seen: Int,
  text: GuessText,
) {
  var round = access.round_to_guess(db, user, game_id, number)
  is_right = access.is_the_subject(db, user, game_id, number, text)
  round.add_guess(plates_seen, Guess { text, verdict: if is_right { :right } else { :wrong } })
  db.rounds.put((game_id, number), round)
}

export mutation pass(user: User, edit db: State, game_id: Text, number: Int, plates_seen: Int) {
  var round = access.round_to_guess(db, user, game_id, number)
  round.add_guess(plates_seen, Guess { text: none, verdict: :wrong })
  db.rounds.put((game_id, number), round)
}

// `position` counts the round's guesses from 0.
export mutation count_guess(user: User, edit db: State, game_id: Text, number: Int, position: Int) {
  var round = access.round_to_print(db, user, game_id, number).0
  round.count_guess(position)
  db.rounds.put((game_id, number), round)
}

export mutation show_the_rest(user: User, edit db: State, game_id: Text, number: Int) {
  var round = access.round_to_guess(db, user, game_id, number)
  round.show_the_rest()
  db.rounds.put((game_id, number), round)
}
