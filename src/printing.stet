// What a printer does with each of their plates.
import server/backend { User }
import server/private_rows { Private }
import ../share/inks { Ink }
import ../share/plates { Plate }
import ./access
import ./state { State }

// The page saves after every stroke, so a plate outlasts a reload or a change of device.
// `hand_overs_seen` keeps a late stroke from putting old squares on a plate that was handed back.
// A caller may leave it out for a plate that has never changed hands, as most tests do. That gets
// nobody past the check, since 0 is refused for any other.
export mutation save(
  user: User,
  edit db: State,
  game_id: Text,
  number: Int,
  ink: Ink,
  plate: Plate,
  hand_overs_seen: Int = 0,
) {
  claim succeeds
    == (may_ink(old db, user, game_id, number, ink)
      and is_up_to_date(old db, game_id, number, ink, hand_overs_seen))
  claim if succeeds {
    identical(saved_row(db, game_id, number, ink), Private(user.id, plate))
  }

  round = access.round_to_ink(db, user, game_id, number, ink)
  round.check_can_ink(ink, hand_overs_seen)
  db.plates.put(round.seats.plate_key(game_id, number, ink), Private(user.id, plate))
}

// This takes the squares too, so that what's locked is just what the printer was looking at.
export mutation lock(
  user: User,
  edit db: State,
  game_id: Text,
  number: Int,
  ink: Ink,
  plate: Plate,
  hand_overs_seen: Int = 0,
) {
  claim succeeds
    == (may_ink(old db, user, game_id, number, ink)
      and is_up_to_date(old db, game_id, number, ink, hand_overs_seen))
  claim if succeeds {
    identical(saved_row(db, game_id, number, ink), Private(user.id, plate))
  }

  claim if succeeds { has_locked(db, game_id, number, ink) }

  save(user, edit db, game_id, number, ink, plate, hand_overs_seen)
  set_locked(user, edit db, game_id, number, ink, true)
}

export mutation unlock(user: User, edit db: State, game_id: Text, number: Int, ink: Ink) {
  claim succeeds == is_printing(old db, user, game_id, number, ink)
  claim if succeeds { may_ink(db, user, game_id, number, ink) }

  set_locked(user, edit db, game_id, number, ink, false)
}

fn set_locked(user: User, edit db: State, game_id: Str, number: Int, ink: Ink, is_locked: Bool) {
  var round = access.round_to_ink(db, user, game_id, number, ink)
  round.set_locked(ink, is_locked)
  db.rounds.put((game_id, number), round)
}

// `State.rules` would hold if every move were refused, so the claims above say when one is taken.

spec fn is_printing(db: State, user: User, game_id: Str, number: Int, ink: Ink) -> Bool {
  access.players_round(db, user, game_id, number) is some(round)
    and round.stage() is :inking
    and round.seats.printer(ink) == user.id
}

spec fn has_locked(db: State, game_id: Str, number: Int, ink: Ink) -> Bool {
  db.rounds.row((game_id, number))?.locked.has(ink) == true
}

spec fn may_ink(db: State, user: User, game_id: Str, number: Int, ink: Ink) -> Bool {
  is_printing(db, user, game_id, number, ink) and not has_locked(db, game_id, number, ink)
}

spec fn is_up_to_date(db: State, game_id: Str, number: Int, ink: Ink, seen: Int) -> Bool {
  db.rounds.row((game_id, number))?.times_handed_over(:printer(ink)) == seen
}

spec fn saved_row(db: State, game_id: Str, number: Int, ink: Ink) -> Private<Plate>? {
  db.plates.row((try db.rounds.row((game_id, number))).seats.plate_key(game_id, number, ink))
}
