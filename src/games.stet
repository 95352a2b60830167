// Starting, finishing and deleting a game, and what its players see of it.
import calls
import server/backend { After, Tx, User }
import ./access
import ./account
import ./codes
import ./game { Game, NewTitle, max_hosted, max_rounds }
import ./rounds { Lineup, ShownRound }
import ./seats { PlateKey }
import ./state { State }
import ./tally { Tally }

pub data Player { key id: Text, name: Text, is_me: Bool, is_host: Bool, is_sitting_out: Bool }

// `lineup` is none while fewer than three are ready.
pub data NextRound { number: Int, lineup: Lineup? }

pub data Score { points: Int, most_possible: Int, rounds: Int, rank: Text }

pub data ShownGame {
  key id: Text,
  title: Text,
  code: Text,
  am_host: Bool,
  is_finished: Bool,
  score: Score,
  players: List<Player>,
  latest: ShownRound?,
  next: NextRound?,  // This is none while a round is in play, and after the last.
}

export query show(user: User, db: State, game_id: Text) -> ShownGame {
  game = access.game(db, user, game_id)
  dealt = db.round_count(game_id)
  ShownGame {
    id: game_id,
    title: game.title,
    code: game.code,
    am_host: access.is_host(user, game),
    is_finished: game.is_finished,
    score: score(db, game_id),
    players: game.players.map(id => Player {
      id,
      name: account.name_of(db, id),
      is_me: id == user.id,
      is_host: id == game.host_id,
      is_sitting_out: game.sitting_out.has(id),
    }),
    latest: if dealt > 0 { rounds.show(user, db, game_id, dealt) } else { none },
    next: next_round(user, db, game_id, game),
  }
}

fn score(db: State, game_id: Str) -> Score {
  total = Tally.of_rounds(db.rounds_of(game_id))
  Score {
    points: total.points,
    most_possible: total.most_possible(),
    rounds: total.rounds,
    rank: total.rank(),
  }
}

fn next_round(user: User, db: State, game_id: Str, game: Game) -> NextRound? {
  past = db.rounds_of(game_id)
  if game.is_finished or db.round_in_play(game_id) is not none or past.size >= max_rounds {
    return none
  }

  lineup = game.next_seats(past).map(seats => rounds.lineup(user, db, seats))
  NextRound { number: past.size + 1, lineup }
}

// Returns the new game's id.
export mutation create(_: User, title: NewTitle) -> After<NewGame, Text> {
  After(NewGame { title, code: codes.random_code() })
}

data NewGame { title: NewTitle, code: Text }

NewGame is backend.Change {
  fn save(self, user: User, edit db: State, edit tx: Tx) -> Text {
    claim succeeds == (old db.hosted_count(user.id) < 100)

    hosted = db.hosted_count(user.id)
    if hosted >= max_hosted {
      fail calls.invalid(
        "You host {hosted} games, and the limit is {max_hosted}. To make room, finish and delete one."
      )
    }

    id = tx.new_id()
    db.games.insert(id, Game { title: @title, code: @code, host_id: user.id, players: [user.id] })
    id
  }
}

export mutation set_finished(user: User, edit db: State, game_id: Text, is_finished: Bool) {
  var game = access.hosted_game(db, user, game_id)
  if is_finished and db.round_in_play(game_id) is not none {
    fail calls.invalid("A round is still being played. Finish or scrap it first.")
  }

  game.is_finished = is_finished
  db.games.put(game_id, game)
}

export mutation delete(user: User, edit db: State, game_id: Text) {
  claim succeeds
    == (old db.games.row(game_id) is some(was)
      and was.players.has(user.id)
      and was.host_id == user.id
      and was.is_finished)
  claim if succeeds { lacks_just_that_game(db, old db, game_id) }

  if not access.hosted_game(db, user, game_id).is_finished {
    fail calls.invalid("Finish the game before you delete it.")
  }

  db.games.remove(game_id)
  _ = db.subjects.remove_range(:under(game_id))
  _ = db.rounds.remove_range(:under(game_id))
  _ = db.answers.remove_range(:under(game_id))
  _ = db.plates.remove_range(:under(game_id))
}

// Every row of that game has gone, and every other row is as it was.
spec fn lacks_just_that_game(now: State, was: State, game_id: Str) -> Bool {
  identical(now.names, was.names)
    and every id: Text {
      identical(now.games.row(id), if id == game_id { none } else { was.games.row(id) })
    }
    and every key: (Text, Text) {
      identical(now.subjects.row(key), if key.0 == game_id { none } else { was.subjects.row(key) })
    }
    and every key: (Text, Int) {
      identical(now.rounds.row(key), if key.0 == game_id { none } else { was.rounds.row(key) })
    }
    and every key: (Text, Int) {
      identical(now.answers.row(key), if key.0 == game_id { none } else { was.answers.row(key) })
    }
    and every key: PlateKey {
      identical(now.plates.row(key), if key.0 == game_id { none } else { was.plates.row(key) })
    }
}
