// Joining a game, sitting out, being made its host, leaving, and being kept out.
import calls
import server/backend { After, Tx, User }
import ./access
import ./account
import ./codes
import ./game { Game, max_hosted }
import ./state { State }

// `game_id` is only there for someone who has joined already.
pub data Invitation { title: Text, host: Text, player_count: Int, game_id: Text? }

export query invitation(user: User, db: State, code: Text) -> Invitation {
  claim if succeeds and result.game_id is some(id) {
    db.games.row(id)?.players.has(user.id) == true
  }

  (id, game) = access.invited_game(db, code)
  Invitation {
    title: game.title,
    host: account.name_of(db, game.host_id),
    player_count: game.players.size,
    game_id: if game.players.has(user.id) { id } else { none },
  }
}

// Returns the game's id.
export mutation join(user: User, edit db: State, code: Text) -> Text {
  claim if succeeds {
    db.games.row(result) is some(game)
      and game.code == codes.tidy(code)
      and game.players.has(user.id)
  }

  (id, found) = access.invited_game(db, code)
  var game = found
  game.add_player(user.id)
  db.games.put(id, game)
  id
}

export mutation set_sitting_out(
  user: User,
  edit db: State,
  game_id: Text,
  player_id: Text,
  is_sitting_out: Bool,
) {
  var game = access.game_to_change_for(db, user, game_id, player_id)
  game.set_sitting_out(player_id, is_sitting_out)
  db.games.put(game_id, game)
}

export mutation make_host(user: User, edit db: State, game_id: Text, player_id: Text) {
  claim succeeds
    == (old db.games.row(game_id) is some(was)
      and was.players.has(user.id)
      and was.host_id == user.id
      and not was.is_finished
      and was.players.has(player_id)
      and player_id != user.id
      and old db.hosted_count(player_id) < 100)
  claim if succeeds {
    old db.games.row(game_id) is some(was)
      and db.games.row(game_id) is some(now)
      and identical(now, Game {
        ..was,
        host_id: player_id,
        first_host_id: now.first_host_id,
        past_hosts: now.past_hosts,
      })
      and db.games.differs_only_at(old db.games, game_id)
      and identical(db, State { ..old db, games: db.games })
  }

  // No subject is lost on the way, as it would be if the new host couldn't open its row.
  claim if succeeds {
    every heir: User {
      if heir.id == player_id and access.waiting_subjects(old db, user, game_id) returns listed {
        access.waiting_subjects(db, heir, game_id) returns kept and identical(kept, listed)
      }
    }
  }

  var game = access.hosted_game(db, user, game_id)
  game.pass_to(player_id, db.subjects_of(game_id).map(((key, _)) => copy key.1))
  if db.hosted_count(player_id) >= max_hosted {
    name = account.name_of(db, player_id)
    fail calls.invalid(
      "{name} has no room for another game. The limit is {max_hosted} for each host."
    )
  }

  db.games.put(game_id, game)
}

export mutation leave(user: User, edit db: State, game_id: Text) {
  var game = access.game(db, user, game_id)
  game.remove_player(user.id)
  check_is_free(db, game_id, user.id)
  db.games.put(game_id, game)
}

// The game gets a new code, or they could come straight back.
export mutation remove(_: User, game_id: Text, player_id: Text) -> After<Removal, ()> {
  After(Removal { game_id, player_id, new_code: codes.random_code() })
}

pub data Removal { game_id: Text, player_id: Text, new_code: Text }

pub Removal is backend.Change {
  fn save(self, user: User, edit db: State, edit _tx: Tx) {
    var game = access.hosted_game(db, user, @game_id)
    game.remove_player(@player_id)
    check_is_free(db, @game_id, @player_id)
    game.code = @new_code
    db.games.put(@game_id, game)
  }
}

// This shuts out everyone who has the old code, and isn't in the game.
export mutation replace_code(_: User, game_id: Text) -> After<NewCode, ()> {
  After(NewCode { game_id, code: codes.random_code() })
}

pub data NewCode { game_id: Text, code: Text }

pub NewCode is backend.Change {
  fn save(self, user: User, edit db: State, edit _tx: Tx) {
    claim succeeds
      == (old db.games.row(@game_id) is some(was)
        and was.players.has(user.id)
        and was.host_id == user.id)
    claim if succeeds {
      old db.games.row(@game_id) is some(was)
        and identical(db.games.row(@game_id), Game { ..was, code: @code })
        and db.games.differs_only_at(old db.games, @game_id)
        and identical(db, State { ..old db, games: db.games })
    }

    var game = access.hosted_game(db, user, @game_id)
    game.code = @code
    db.games.put(@game_id, game)
  }
}

fn check_is_free(db: State, game_id: Str, player_id: Str) {
  round = db.round_in_play(game_id) else return
  if round.seats.parts_of(player_id).is_empty() { return }
  name = account.name_of(db, player_id)
  fail calls.invalid("{name} has a part in this round. Finish or scrap it first.")
}
