// Who may see and do what. Queries and mutations get their rows from these functions, and don't
// test the user themselves.
import calls
import server/backend { User }
import server/private_rows
import server/store
import ../share/inks { Ink }
import ../share/plates { Plate }
import ./codes
import ./game { Game }
import ./round { Round }
import ./state { State }
import ./wording { Subject }

// ## Games

const page_size = 12

// The games that the user plays in, with their ids, newest first.
pub fn own_games(db: State, user: User, cursor: Str) -> store.Page<(Text, Game)> {
  claim every (_, found) in result.items { found.players.has(user.id) }

  newest_first = db.games.all_with_key(it => it.player, user.id).reversed()
  newest_first.page(cursor, page_size, (id, found) => (copy id, copy found))
}

// A stranger can't tell this refusal from the one for a game that doesn't exist.
pub fn game(db: State, user: User, game_id: Str) -> Game {
  claim succeeds == (db.games.row(game_id) is some(saved) and saved.players.has(user.id))

  if db.games.get(game_id) is some(found) and found.players.has(user.id) { return found }
  fail calls.not_found("You aren't in that game. Ask its host for an invitation.")
}

pub fn is_host(user: User, found: Game) -> Bool { found.host_id == user.id }

pub fn hosted_game(db: State, user: User, game_id: Str) -> Game {
  claim if succeeds { db.games.row(game_id)?.host_id == user.id }

  found = game(db, user, game_id)
  if not is_host(user, found) { fail calls.forbidden("Only the host can do that.") }
  found
}

// A player may make a change that's about themselves, and the host one that's about anyone.
pub fn game_to_change_for(db: State, user: User, game_id: Str, player_id: Str) -> Game {
  if player_id == user.id { game(db, user, game_id) } else { hosted_game(db, user, game_id) }
}

// The code is all that it takes. This returns the game's id too.
pub fn invited_game(db: State, typed_code: Str) -> (Text, Game) {
  claim if succeeds {
    result.1.code == codes.tidy(typed_code) and identical(db.games.row(result.0), result.1)
  }

  db.games.find(it => it.code, codes.tidy(typed_code))
    else fail calls.not_found("No game has that code. Check it with the host.")
}

// ## Rounds

// For claims. This is none unless the user is in the game.
pub spec fn players_round(db: State, user: User, game_id: Str, number: Int) -> Round? {
  if db.games.row(game_id)?.players.has(user.id) == true {
    db.rounds.row((game_id, number))
  } else {
    none
  }
}

pub fn round(db: State, user: User, game_id: Str, number: Int) -> Round {
  _ = game(db, user, game_id)
  db.rounds.get((game_id, number)) else fail calls.not_found("There's no such round.")
}

// With their numbers, newest first.
pub fn scored_rounds(db: State, user: User, game_id: Str) -> List<(Int, Round)> {
  _ = game(db, user, game_id)
  newest_first = db.rounds.all().under(game_id).reversed().to_list()
  newest_first.filter(it => it.1.stage() is :scored).map(((key, found)) => (key.1, copy found))
}

pub fn round_to_print(db: State, user: User, game_id: Str, number: Int) -> Round {
  found = round(db, user, game_id, number)
  if not found.seats.is_printer(user.id) {
    fail calls.forbidden("Only this round's printers can do that.")
  }

  found
}

pub fn round_to_ink(db: State, user: User, game_id: Str, number: Int, ink: Ink) -> Round {
  found = round_to_print(db, user, game_id, number)
  if found.seats.printer(ink) != user.id { fail calls.forbidden("That plate isn't yours.") }
  found
}

pub fn round_to_guess(db: State, user: User, game_id: Str, number: Int) -> Round {
  found = round(db, user, game_id, number)
  if found.seats.guesser != user.id {
    fail calls.forbidden("Only this round's guesser can do that.")
  }

  found
}

pub fn may_count(user: User, its_game: Game, found: Round, position: Int) -> Bool {
  not its_game.is_finished and found.seats.is_printer(user.id) and found.can_count(position)
}

// ## Plates

// Returns none while that plate is hidden from this player.
pub fn plate(db: State, user: User, game_id: Str, number: Int, ink: Ink) -> Plate? {
  claim if succeeds and result is not none {
    db.games.row(game_id)?.players.has(user.id) == true
      and db.rounds.row((game_id, number)) is some(saved)
      and may_see_plate(saved, user.id, ink)
  }

  found = round(db, user, game_id, number)
  if not may_see_plate(found, user.id, ink) { return none }
  stored = db.plates.get(found.seats.plate_key(game_id, number, ink)) else return Set()
  copy try stored.read(private_rows.read_as(found.seats.printer(ink)))
}

fn may_see_plate(found: Round, player_id: Str, ink: Ink) -> Bool {
  // Until all four are locked, a plate is seen by its own printer and nobody else.
  claim if any other: Ink { not found.locked.has(other) } {
    result == (player_id == found.seats.printer(ink))
  }

  // The guesser sees just the plates that they've revealed.
  claim if player_id == found.seats.guesser { result == found.revealed.has(ink) }

  // Once all four are locked, the printers see every plate.
  spec is_printer = any own: Ink { player_id == found.seats.printer(own) }
  claim if is_printer and every other: Ink { found.locked.has(other) } { result }

  // Anyone else sees what the guesser has revealed, and the rest once the round has been scored,
  // which a scrapped one never is.
  claim if not is_printer and player_id != found.seats.guesser {
    result == (found.revealed.has(ink) or (found.is_over() and not found.is_scrapped))
  }

  if found.seats.is_printer(player_id) {
    return player_id == found.seats.printer(ink) or found.locked.is_full()
  }

  found.revealed.has(ink) or (player_id != found.seats.guesser and found.stage() is :scored)
}

// ## Subjects

// Returns none while the round's subject is a secret from this player.
pub fn subject(db: State, user: User, game_id: Str, number: Int) -> Subject? {
  claim if succeeds and result is not none {
    db.games.row(game_id)?.players.has(user.id) == true
      and db.rounds.row((game_id, number)) is some(saved)
      and (saved.is_over() or any ink: Ink { saved.seats.printer(ink) == user.id })
  }

  found = round(db, user, game_id, number)
  if not found.is_over() and not found.seats.is_printer(user.id) { return none }
  stored = try db.answers.get((game_id, number))
  copy try stored.read(private_rows.read_as(game_id))
}

// This is all that a guesser learns of the subject, and only while they have a guess to make.
pub fn is_the_subject(db: State, user: User, game_id: Str, number: Int, guess: Str) -> Bool {
  claim if succeeds and result {
    db.rounds.row((game_id, number)) is some(saved)
      and saved.seats.guesser == user.id
      and saved.awaits_guess()
  }

  round_to_guess(db, user, game_id, number).awaits_guess()
    and db.answers.get((game_id, number)) is some(stored)
    and stored.read(private_rows.read_as(game_id)) is some(answer)
    and wording.is_same_thing(answer, guess)
}

pub data WaitingSubject { id: Text, text: Subject, entered_by: Text }

// The subjects that haven't been dealt yet, oldest first. The host sees them all, including those
// that a past host entered.
pub fn waiting_subjects(db: State, user: User, game_id: Str) -> List<WaitingSubject> {
  claim if succeeds { db.games.row(game_id)?.host_id == user.id }

  // They're this game's subjects, in order, and none is left out.
  claim if succeeds {
    result.map(it => it.id) == db.subjects_of(game_id).map(it => it.0.1)
  }

  claim if succeeds {
    every subject in result {
      db.subjects.row((game_id, subject.id)) is some(row)
        and row.read(private_rows.read_as(row.owner)) == subject.text
        and row.owner == subject.entered_by
    }
  }

  claim if succeeds {
    every (_, row) in db.subjects_of(game_id) {
      any subject in result { row.read(private_rows.read_as(row.owner)) == subject.text }
    }
  }

  _ = hosted_game(db, user, game_id)
  db.subjects_of(game_id).filter_map(((key, stored)) => {
    text = try stored.read(private_rows.read_as(stored.owner))
    WaitingSubject { id: key.1, text, entered_by: stored.owner }
  })
}
