// The guesser reveals plates and guesses, and the printers can count a near miss.
import calls
import server/backend { User }
import ../share/inks { Ink }
import ./access
import ./round { Guess, Round }
import ./state { State }
import ./wording { GuessText }

export mutation show_plate(user: User, edit db: State, game_id: Text, number: Int, ink: Ink) {
  claim succeeds
    == (guessers_round(old db, user, game_id, number) is some(was)
      and was.stage() is :guessing
      and was.guesses.size == was.revealed.size
      and not was.revealed.has(ink))
  claim if succeeds { db.rounds.row((game_id, number))?.revealed.last() == ink }

  var round = access.round_to_guess(db, user, game_id, number)
  round.show_plate(ink)
  db.rounds.put((game_id, number), round)
}

export mutation guess(
  user: User,
  edit db: State,
  game_id: Text,
  number: Int,
  plates_seen: Int,
  text: GuessText,
) {
  claim succeeds == may_guess(old db, user, game_id, number, plates_seen)
  claim if succeeds { last_guess(db, game_id, number)?.text == text }

  var round = access.round_to_guess(db, user, game_id, number)
  is_right = access.is_the_subject(db, user, game_id, number, text)
  round.add_guess(plates_seen, Guess { text, verdict: if is_right { :right } else { :wrong } })
  db.rounds.put((game_id, number), round)
}

export mutation pass(user: User, edit db: State, game_id: Text, number: Int, plates_seen: Int) {
  claim succeeds == may_guess(old db, user, game_id, number, plates_seen)
  claim if succeeds {
    last_guess(db, game_id, number) == Guess { text: none, verdict: :wrong }
  }

  var round = access.round_to_guess(db, user, game_id, number)
  round.add_guess(plates_seen, Guess { text: none, verdict: :wrong })
  db.rounds.put((game_id, number), round)
}

// `position` counts the round's guesses from 0.
export mutation count_guess(user: User, edit db: State, game_id: Text, number: Int, position: Int) {
  claim succeeds
    == (access.players_round(old db, user, game_id, number) is some(was)
      and was.seats.is_printer(user.id)
      and old db.games.row(game_id)?.is_finished == false
      and not was.is_scrapped
      and was.guesses.get(position)?.text is not none
      and every earlier in 0..=position { was.guesses[earlier].verdict is :wrong })
  claim if succeeds { db.rounds.row((game_id, number))?.points() == 4 - position }

  var round = access.round_to_print(db, user, game_id, number)
  if access.game(db, user, game_id).is_finished {
    fail calls.invalid("This game has finished, so its score stands.")
  }

  round.count_guess(position)
  db.rounds.put((game_id, number), round)
}

export mutation show_the_rest(user: User, edit db: State, game_id: Text, number: Int) {
  claim succeeds == (guessers_round(old db, user, game_id, number)?.stage() == :scored)

  var round = access.round_to_guess(db, user, game_id, number)
  round.show_the_rest()
  db.rounds.put((game_id, number), round)
}

// `State.rules` would hold if every move were refused, so the claims above say when one is taken.

spec fn guessers_round(db: State, user: User, game_id: Str, number: Int) -> Round? {
  round = try access.players_round(db, user, game_id, number)
  if round.seats.guesser == user.id { round } else { none }
}

spec fn may_guess(db: State, user: User, game_id: Str, number: Int, plates_seen: Int) -> Bool {
  guessers_round(db, user, game_id, number) is some(round)
    and round.awaits_guess()
    and plates_seen == round.revealed.size
}

spec fn last_guess(db: State, game_id: Str, number: Int) -> Guess? {
  (try db.rounds.row((game_id, number))).guesses.last()
}
