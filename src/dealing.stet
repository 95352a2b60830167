// The host starts each round, and can scrap one that's stuck.
import calls
import server/backend { After, Tx, User }
import server/private_rows { Private }
import ./access { WaitingSubject }
import ./deck
import ./game { Game, max_rounds }
import ./round { Round }
import ./seats { Seats }
import ./state { State }
import ./who_knows
import ./wording { Subject }

// `number` is the round that the host's screen offered, so an out-of-date one deals nothing.
export mutation deal(_: User, game_id: Text, number: Int) -> After<Deal, ()> {
  After(Deal { game_id, number, luck: u32(Random.below(1 << 32)) })
}

pub data Deal { game_id: Text, number: Int, luck: u32 }

pub Deal is backend.Change {
  fn save(self, user: User, edit db: State, edit _tx: Tx) {
    game = access.hosted_game(db, user, @game_id)
    if game.is_finished { fail calls.invalid("This game has finished.") }
    check_is_next(db, @game_id, @number)
    seats = game.next_seats(db.rounds_of(@game_id))
      else fail calls.invalid("A round takes three players who aren't sitting out.")

    waiting = access.waiting_subjects(db, user, @game_id)
    (round, subject) = if waiting.first() is some(next)
        and listed_round(game, seats, next) is some(listed) {
      db.subjects.remove((@game_id, next.id))
      (copy listed, copy next.text)
    } else {
      taken = played_subjects(db, user, @game_id) + waiting.map(it => copy it.text)
      (Round { seats, is_from_deck: true }, deck.draw(@luck, taken))
    }

    db.rounds.insert((@game_id, @number), round)
    db.answers.insert((@game_id, @number), Private(@game_id, subject))
  }
}

// A round for this subject, unless its guesser knows it.
fn listed_round(game: Game, seats: Seats, subject: WaitingSubject) -> Round? {
  round = who_knows.round_for(game, seats, subject)
  if who_knows.knowledge_of(game, round, seats.guesser) is none { round } else { none }
}

fn check_is_next(db: State, game_id: Str, number: Int) {
  dealt = db.round_count(game_id)
  if number != dealt + 1 { fail calls.invalid("That round has been dealt already.") }
  if dealt > 0 and db.rounds.get((game_id, dealt))?.is_over() != true {
    fail calls.invalid("Finish or scrap this round before you deal another.")
  }

  if number > max_rounds {
    fail calls.invalid("A game has at most {max_rounds} rounds. Host a new one to go on.")
  }
}

fn played_subjects(db: State, user: User, game_id: Str) -> List<Subject> {
  // So a deal is never refused because of an earlier round's subject.
  claim if access.game(db, user, game_id) succeeds { succeeds }

  db.rounds.all().under(game_id).keys().filter_map(key => access.subject(db, user, game_id, key.1))
}

export mutation scrap(user: User, edit db: State, game_id: Text, number: Int) {
  claim succeeds
    == (old db.games.row(game_id)?.host_id == user.id
      and access.players_round(old db, user, game_id, number) is some(was)
      and was.stage() is not :scored)
  claim if succeeds { db.rounds.row((game_id, number))?.is_scrapped == true }

  _ = access.hosted_game(db, user, game_id)
  var round = access.round(db, user, game_id, number)
  round.scrap()
  db.rounds.put((game_id, number), round)
}
