// The host starts each round, and can scrap one that's stuck.
import calls
import server/backend { After, Tx, User }
import server/private_rows { Private }
import ./access
import ./deck
import ./game { Game, max_rounds }
import ./round { Round }
import ./seats { Seats }
import ./state { State }
import ./wording { Subject }

// `number` is the round that the host's screen offered, so an out-of-date one deals nothing.
export mutation deal(_: User, game_id: Text, number: Int) -> After<Deal, ()> {
  After(Deal { game_id, number, luck: u32(Random.below(1 << 32)) })
}

pub data Deal { game_id: Text, number: Int, luck: u32 }

pub Deal is backend.Change {
  fn save(self, user: User, edit db: State, edit _tx: Tx) {
    game = access.hosted_game(db, user, @game_id)
    if game.is_finished { fail calls.invalid("This game has finished.") }
    check_is_next(db, @game_id, @number)
    seats = game.next_seats(db.rounds_of(@game_id))
      else fail calls.invalid("A round takes three players who aren't sitting out.")

    waiting = access.waiting_subjects(db, user, @game_id)
    round = listed_round(db, @game_id, game, seats) else Round { seats, is_from_deck: true }
    subject = if round.is_from_deck {
      deck.draw(@luck, played_subjects(db, user, @game_id) + waiting.map(it => copy it.1))
    } else {
      db.subjects.remove((@game_id, waiting[0].0))
      copy waiting[0].1
    }

    db.rounds.insert((@game_id, @number), round)
    db.answers.insert((@game_id, @number), Private(@game_id, subject))
  }
}

// A round for the first subject that's waiting, unless there's none or the guesser knows it.
fn listed_round(db: State, game_id: Str, game: Game, seats: Seats) -> Round? {
  (key, stored) = try db.subjects_of(game_id).first()
  (author, seen_by) = (stored.owner, game.who_has_seen(key.1))
  if seats.guesser == author or seen_by.has(seats.guesser) { return none }
  Round { seats, is_from_deck: false, entered_by: author, seen_by }
}

fn check_is_next(db: State, game_id: Str, number: Int) {
  dealt = db.round_count(game_id)
  if number != dealt + 1 { fail calls.invalid("That round has been dealt already.") }
  if dealt > 0 and db.rounds.get((game_id, dealt))?.is_over() != true {
    fail calls.invalid("Finish or scrap this round before you deal another.")
  }

  if number > max_rounds {
    fail calls.invalid("A game has at most {max_rounds} rounds. Host a new one to go on.")
  }
}

fn played_subjects(db: State, user: User, game_id: Str) -> List<Subject> {
  // So a deal is never refused because of an earlier round's subject.
  claim if access.game(db, user, game_id) succeeds { succeeds }

  db.rounds.all().under(game_id).keys().filter_map(key => access.subject(db, user, game_id, key.1))
}

export mutation scrap(user: User, edit db: State, game_id: Text, number: Int) {
  claim succeeds
    == (old db.games.row(game_id)?.host_id == user.id
      and access.players_round(old db, user, game_id, number) is some(was)
      and was.stage() is not :scored)
  claim if succeeds { db.rounds.row((game_id, number))?.is_scrapped == true }

  _ = access.hosted_game(db, user, game_id)
  var round = access.round(db, user, game_id, number)
  round.scrap()
  db.rounds.put((game_id, number), round)
}
