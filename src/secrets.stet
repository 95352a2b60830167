// Proofs that a secret makes no difference to what a player is shown. Nothing calls them.
import server/backend { User }
import server/private_rows { Private }
import ../share/inks { Ink }
import ../share/plates { Plate }
import ./access
import ./games
import ./home
import ./players
import ./rounds
import ./state { State }
import ./subjects
import ./wording { Subject }

// ## What's hidden from whom
// These don't ask access.stet, or a mistake there would change the rule along with the code.

// A game's id and a round's number.
pub type RoundKey = (Text, Int)

pub fn is_stranger(db: State, user_id: Str, game_id: Str) -> Bool {
  db.games.get(game_id)?.players.has(user_id) != true
}

fn is_plate_hidden(db: State, user_id: Str, key: RoundKey, ink: Ink) -> Bool {
  round = db.rounds.get(key) else return true
  if is_stranger(db, user_id, key.0) { return true }
  if not round.locked.is_full() { return user_id != round.seats.printer(ink) }
  if round.seats.is_printer(user_id) { return false }
  if user_id == round.seats.guesser { return not round.revealed.has(ink) }
  not round.revealed.has(ink) and (round.is_scrapped or not round.is_over())
}

fn is_subject_hidden(db: State, user_id: Str, key: RoundKey) -> Bool {
  round = db.rounds.get(key) else return true
  is_stranger(db, user_id, key.0) or (not round.is_over() and not round.seats.is_printer(user_id))
}

// Two servers that differ only in plates and subjects that are hidden from this user.
spec fn look_alike(user_id: Str, a: State, b: State) -> Bool {
  identical(a.names, b.names)
    and identical(a.games, b.games)
    and identical(a.rounds, b.rounds)
    and every game_id: Text, number: Int, ink: Ink {
      if a.rounds.row((game_id, number)) is some(round) {
        key = round.seats.plate_key(game_id, number, ink)
        is_plate_hidden(a, user_id, (game_id, number), ink)
          or identical(a.plates.row(key), b.plates.row(key))
      }
    }
    and every game_id: Text, number: Int {
      key = (game_id, number)
      is_subject_hidden(a, user_id, key) or identical(a.answers.row(key), b.answers.row(key))
    }
    and every game_id: Text {
      a.games.row(game_id)?.host_id != user_id
        or identical(a.subjects_of(game_id), b.subjects_of(game_id))
    }
}

// The proofs below would say nothing if only equal servers looked alike. These two show that a
// hidden plate or subject can be swapped for any other.
pub proof fn may_swap_plate(user: User, db: State, key: RoundKey, ink: Ink, other: Plate) {
  require is_plate_hidden(db, user.id, key, ink)
  claim look_alike(user.id, db, with_plate(db, key, ink, other))
}

pub proof fn may_swap_subject(user: User, db: State, key: RoundKey, other: Subject) {
  require is_subject_hidden(db, user.id, key)
  claim look_alike(user.id, db, with_subject(db, key, other))
}

fn with_plate(take db: State, key: RoundKey, ink: Ink, plate: Plate) -> State {
  round = db.rounds.get(key) else return db
  db.plates.put(round.seats.plate_key(key.0, key.1, ink), Private(round.seats.printer(ink), plate))
  db
}

fn with_subject(take db: State, key: RoundKey, subject: Subject) -> State {
  db.answers.put(key, Private(key.0, subject))
  db
}

// ## Queries
// Each query that's about games has a proof here, so add one for a new query. A refusal could give
// a secret away too, so those are compared as well.

pub proof fn round_keeps_secrets(user: User, a: State, b: State, game_id: Text, number: Int) {
  require look_alike(user.id, a, b)
  claim if rounds.show(user, a, game_id, number) returns sent {
    rounds.show(user, b, game_id, number) returns other and identical(sent, other)
  }

  claim if rounds.show(user, a, game_id, number) fails refusal {
    rounds.show(user, b, game_id, number) fails other and identical(refusal, other)
  }

  same_layers(user, a, b)
  same_subjects(user, a, b)
}

pub proof fn game_keeps_secrets(user: User, a: State, b: State, game_id: Text) {
  require look_alike(user.id, a, b)
  claim if games.show(user, a, game_id) returns sent {
    games.show(user, b, game_id) returns other and identical(sent, other)
  }

  claim if games.show(user, a, game_id) fails refusal {
    games.show(user, b, game_id) fails other and identical(refusal, other)
  }

  round_keeps_secrets(user, a, b, game_id, a.round_count(game_id))
}

pub proof fn gallery_keeps_secrets(user: User, a: State, b: State, game_id: Text) {
  require look_alike(user.id, a, b)
  claim if rounds.gallery(user, a, game_id) returns sent {
    rounds.gallery(user, b, game_id) returns other and identical(sent, other)
  }

  claim if rounds.gallery(user, a, game_id) fails refusal {
    rounds.gallery(user, b, game_id) fails other and identical(refusal, other)
  }

  same_layers(user, a, b)
  same_subjects(user, a, b)
}

pub proof fn home_keeps_secrets(user: User, a: State, b: State, before: Text?) {
  require look_alike(user.id, a, b)
  claim if home.my_games(user, a, before) returns sent {
    home.my_games(user, b, before) returns other and identical(sent, other)
  }

  claim if home.my_games(user, a, before) fails refusal {
    home.my_games(user, b, before) fails other and identical(refusal, other)
  }

  same_layers(user, a, b)
}

pub proof fn invitation_keeps_secrets(user: User, a: State, b: State, code: Text) {
  require look_alike(user.id, a, b)
  claim if players.invitation(user, a, code) returns sent {
    players.invitation(user, b, code) returns other and identical(sent, other)
  }

  claim if players.invitation(user, a, code) fails refusal {
    players.invitation(user, b, code) fails other and identical(refusal, other)
  }
}

pub proof fn subject_list_keeps_secrets(user: User, a: State, b: State, game_id: Text) {
  require look_alike(user.id, a, b)
  claim if subjects.list(user, a, game_id) returns sent {
    subjects.list(user, b, game_id) returns other and identical(sent, other)
  }

  claim if subjects.list(user, a, game_id) fails refusal {
    subjects.list(user, b, game_id) fails other and identical(refusal, other)
  }
}

// ## Strangers

// Someone who isn't in a game gets the refusal that they would on a server with no games at all.
pub proof fn strangers_learn_nothing(user: User, db: State, game_id: Text, number: Int) {
  require is_stranger(db, user.id, game_id)

  spec no_games = State {}
  claim games.show(user, no_games, game_id) fails expected
    and games.show(user, db, game_id) fails refusal
    and identical(refusal, expected)
  claim rounds.show(user, no_games, game_id, number) fails expected
    and rounds.show(user, db, game_id, number) fails refusal
    and identical(refusal, expected)
  claim rounds.gallery(user, no_games, game_id) fails expected
    and rounds.gallery(user, db, game_id) fails refusal
    and identical(refusal, expected)
  claim subjects.list(user, no_games, game_id) fails expected
    and subjects.list(user, db, game_id) fails refusal
    and identical(refusal, expected)
}

// ## What isn't hidden is shown
// A server that showed nothing would pass all of the proofs above.

pub proof fn round_shows_the_subject(user: User, db: State, game_id: Text, number: Int) {
  require not is_subject_hidden(db, user.id, (game_id, number))
  claim rounds.show(user, db, game_id, number) returns shown
    and shown.subject == db.answers.row((game_id, number))?.read(private_rows.read_as(game_id))
}

pub proof fn round_shows_the_plate(user: User, db: State, game_id: Text, number: Int, ink: Ink) {
  require not is_plate_hidden(db, user.id, (game_id, number), ink)
  claim if saved_plate(db, (game_id, number), ink) is some(plate) {
    rounds.show(user, db, game_id, number) returns shown
      and any layer in shown.layers { layer.ink == ink and identical(layer.plate, plate) }
  }
}

// This is only none for a row with the wrong owner, which `State.rules` keeps out.
spec fn saved_plate(db: State, key: RoundKey, ink: Ink) -> Plate? {
  seats = (try db.rounds.row(key)).seats
  stored = db.plates.row(seats.plate_key(key.0, key.1, ink)) else return Set()
  stored.read(private_rows.read_as(seats.printer(ink)))
}

// ## Lemmas

proof fn same_layers(user: User, a: State, b: State) {
  require look_alike(user.id, a, b)
  claim every game_id: Text, number: Int {
    if rounds.visible_layers(user, a, game_id, number) returns sent {
      rounds.visible_layers(user, b, game_id, number) returns other and identical(sent, other)
    }
  }

  claim every game_id: Text, number: Int {
    if rounds.visible_layers(user, a, game_id, number) fails refusal {
      rounds.visible_layers(user, b, game_id, number) fails other and identical(refusal, other)
    }
  }

  same_plates(user, a, b)
}

proof fn same_plates(user: User, a: State, b: State) {
  require look_alike(user.id, a, b)
  claim every game_id: Text, number: Int, ink: Ink {
    if access.plate(a, user, game_id, number, ink) returns sent {
      access.plate(b, user, game_id, number, ink) returns other and identical(sent, other)
    }
  }

  claim every game_id: Text, number: Int, ink: Ink {
    if access.plate(a, user, game_id, number, ink) fails refusal {
      access.plate(b, user, game_id, number, ink) fails other and identical(refusal, other)
    }
  }
}

proof fn same_subjects(user: User, a: State, b: State) {
  require look_alike(user.id, a, b)
  claim every game_id: Text, number: Int {
    if access.subject(a, user, game_id, number) returns sent {
      access.subject(b, user, game_id, number) returns other and identical(sent, other)
    }
  }

  claim every game_id: Text, number: Int {
    if access.subject(a, user, game_id, number) fails refusal {
      access.subject(b, user, game_id, number) fails other and identical(refusal, other)
    }
  }
}
