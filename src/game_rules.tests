import server/private_rows { Private }
import ../share/plates { Plate }
import ./wording { Subject }
import ./roles { Role }
import ./round { Round }
import ./samples { guessed_round, is_allowed, is_allowed_after, new_round, sample_game }
import ./seats { PlateKey }

fn may_change(user_id: Str, change: fn(edit Game)) -> Bool {
  var game = sample_game()
  change(edit game)
  is_allowed(user_id, current => current.games.put("friday", game))
}

test "whoever starts a game is its host" {
  anns_game = Game { title: "Sunday", code: "NEW", host_id: "ann", players: ["ann"] }
  expect is_allowed("ann", current => current.games.put("sunday", anns_game))
  expect not is_allowed("bo", current => current.games.put("sunday", anns_game))
  expect not is_allowed(each("ann", "bo"), current => current.games.remove("friday"))
}

fn game_of(host_id: Str, code: Str) -> Game {
  Game { title: "Sunday", code, host_id, players: [host_id] }
}

test "nobody starts a game while they host 100" {
  (hosted, started) = (each(98, 99, 100, 102), each(0, 1, 2))
  may_start = is_allowed_after(
    "bo",
    current => for number in 0..hosted {
      current.games.put("old {number}", game_of("bo", "OLD{number}"))
    },
    current => {
      _ = current.games.update("old 0", game => { game.is_finished = true })
      for number in 0..started {
        current.games.put("new {number}", game_of("bo", "NEW{number}"))
      }
    },
  )
  expect may_start == (started == 0 or hosted + started <= 100)
}

test "a game's host is one of its players" {
  expect not may_change("ann", game => game.players.retain(id => id != "ann"))
  empty = Game { title: "Sunday", code: "NEW", host_id: "ann", players: [] }
  expect not is_allowed("ann", current => current.games.put("sunday", empty))
}

test "nobody is put in a game by someone else" {
  expect may_change("gus", game => game.players.push("gus"))
  expect not may_change(each("ann", "bo"), game => game.players.push("gus"))
}

test "nobody joins a game that's full or finished" {
  size = each(11, 12)
  var game = sample_game()
  while game.players.size < size { game.players.push("guest {game.players.size}") }
  game.is_finished = each(false, true)
  may_join = is_allowed_after(
    "gus",
    current => current.games.put("friday", game),
    current => current.games.put("friday", Game { ..game, players: game.players + ["gus"] }),
  )
  expect may_join == (game.players.size == 11 and not game.is_finished)
}

test "a game is only finished between rounds" {
  round = each(new_round(), guessed_round([:right]))
  may_finish = is_allowed_after(
    "ann",
    current => current.rounds.put(("friday", 1), round),
    current => current.games.put("friday", Game { ..sample_game(), is_finished: true }),
  )
  expect may_finish == round.is_over()
}

test "all that a guest can change is their own place" {
  user_id = each("ann", "bo", "cy")
  expect may_change(user_id, game => game.players.retain(id => id != "bo")) == (user_id != "cy")
  expect may_change(user_id, game => { game.sitting_out.add("bo") }) == (user_id != "cy")
  expect may_change(user_id, game => { game.code = "NEW" }) == (user_id == "ann")
  expect may_change(user_id, game => { game.is_finished = true }) == (user_id == "ann")
  expect may_change(user_id, game => { game.title = "Mine" }) == (user_id == "ann")
}

test "only the host changes the subjects" {
  user_id = each("ann", "bo")
  subject = Private<Subject>(user_id, "parrot")
  expect is_allowed(user_id, current => current.subjects.put(("friday", "1"), subject))
    == (user_id == "ann")
}

test "a new subject, or a game's new name, can be seen" {
  text = each("?", "\u{ad}")
  subject = Private<Subject>("ann", text)
  started = Game { ..game_of("ann", "NEW"), title: text }
  id = each("first", "second")
  expect is_allowed("ann", current => current.subjects.put(("friday", id), subject))
    == (text == "?")
  expect is_allowed("ann", current => current.games.put("sunday", started)) == (text == "?")
  expect may_change("ann", game => { game.title = text }) == (text == "?")

  // A game that has such a name already can still change.
  expect is_allowed_after(
    "ann",
    current => current.games.put("sunday", started),
    current => current.games.put("sunday", Game { ..started, code: "NEWER" }),
  )
}

// ## Passing a game on

// The sample game, once Ann has passed it to Bo.
fn passed_game() -> Game {
  var game = sample_game()
  game.pass_to("bo", ["first"]) catch _ { panic("Bo is in the game") }
  game
}

test "only its host passes a game on, and never a finished one" {
  (user_id, is_finished) = (each("ann", "bo", "cy", "stranger"), each(false, true))
  may_pass = is_allowed_after(
    user_id,
    role: each(0, Role.admin.rank()),
    current => current.games.put("friday", Game { ..sample_game(), is_finished }),
    current => current.games.put("friday", Game { ..passed_game(), is_finished }),
  )
  expect may_pass == (user_id == "ann" and not is_finished)
}

test "a game is only passed to one of its players" {
  game = Game { ..passed_game(), host_id: "stranger" }
  expect not is_allowed("ann", current => current.games.put("friday", game))
}

test "nobody is passed a game while they host 100" {
  hosted = each(99, 100, 102)
  may_pass = is_allowed_after(
    "ann",
    current => for number in 0..hosted {
      current.games.put("old {number}", game_of("bo", "OLD{number}"))
    },
    current => current.games.put("friday", passed_game()),
  )
  expect may_pass == (hosted == 99)
}

type Extra = nothing | new_code | sit_out | reorder | drop_subject | scrap | clear_plate

// Ann could make each of these changes by itself.
test "passing a game on changes nothing else in it" {
  (extra, is_passed) = (each(Extra.all), each(false, true))
  black: PlateKey = ("friday", 1, "ann", false)
  may_pass = is_allowed_after(
    "ann",
    current => {
      current.rounds.put(("friday", 1), new_round())
      current.plates.put(black, Private<Plate>("ann", Set.of([3])))
    },
    current => {
      var game = if is_passed { passed_game() } else { sample_game() }
      match extra {
        :nothing => {}
        :new_code => game.code = "NEW"
        :sit_out => game.sitting_out.add("cy")
        :reorder => game.players.swap(0, 1)
        :drop_subject => current.subjects.remove(("friday", "first"))
        :scrap => current.rounds.put(("friday", 1), Round { ..new_round(), is_scrapped: true })
        :clear_plate => current.plates.put(black, Private<Plate>("ann", Set()))
      }

      current.games.put("friday", game)
    },
  )
  expect may_pass == (extra is :nothing or not is_passed)
}

test "a game remembers what its past hosts have seen" {
  var forgetful = passed_game()
  match each(0, 1, 2) {
    0 => forgetful.first_host_id = none
    1 => forgetful.past_hosts.clear()
    else => forgetful.past_hosts["ann"] = "earlier"
  }

  expect not is_allowed("ann", current => current.games.put("friday", forgetful))
  expect not is_allowed_after(
    each("ann", "bo"),
    current => current.games.put("friday", passed_game()),
    current => current.games.put("friday", forgetful),
  )
}

// ## Deleting a game

type Rows = game | subjects | rounds | answers | plates

// A finished game of Ann's, with a row in every table.
fn add_played_game(edit state: State, id: Str) {
  state.games.put(id, Game { ..sample_game(), code: id, is_finished: true })
  state.subjects.put((id, "first"), Private<Subject>("ann", "kite"))
  state.rounds.put((id, 1), guessed_round([:right]))
  state.answers.put((id, 1), Private<Subject>(id, "parrot"))
  state.plates.put((id, 1, "cy", false), Private<Plate>("cy", Set.of([3])))
}

fn remove_rows(edit state: State, id: Str, removed: [Rows]) {
  for rows in removed {
    match rows {
      :game => state.games.remove(id)
      :subjects => state.subjects.remove((id, "first"))
      :rounds => state.rounds.remove((id, 1))
      :answers => state.answers.remove((id, 1))
      :plates => state.plates.remove((id, 1, "cy", false))
    }
  }
}

test "only its host deletes a game, and only a finished one" {
  (user_id, is_finished) = (each("ann", "cy", "stranger"), each(false, true))
  may_delete = is_allowed_after(
    user_id,
    role: each(0, Role.admin.rank()),
    current => {
      current.games.put("friday", Game { ..sample_game(), is_finished })
      remove_rows(edit current, "friday", [:subjects])
    },
    current => current.games.remove("friday"),
  )
  expect may_delete == (user_id == "ann" and is_finished)
}

test "a game goes whole, and its rounds, subjects and plates go in no other way" {
  removed = Rows.all.filter(_ => each(false, true))
  deletes_another = each(false, true)
  may_remove = is_allowed_after(
    "ann",
    current => for id in ["friday", "saturday"] { add_played_game(edit current, id) },
    current => {
      remove_rows(edit current, "friday", removed)
      if deletes_another { remove_rows(edit current, "saturday", Rows.all) }
    },
  )

  // The host can always take a waiting subject off their list.
  expect may_remove == (removed == Rows.all or removed.all(rows => rows is :subjects))
}
