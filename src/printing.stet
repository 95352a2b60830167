// What a printer does with their plate.
import server/backend { User }
import server/private_rows { Private }
import ../share/plates { Plate }
import ./access
import ./state { State }

// The page saves after every stroke, so a plate outlasts a reload or a change of device.
export mutation save(user: User, edit db: State, game_id: Text, number: Int, plate: Plate) {
  claim succeeds == may_ink(old db, user, game_id, number)
  claim if succeeds {
    identical(db.plates.row((game_id, number, user.id)), Private(user.id, plate))
  }

  (round, ink) = access.round_to_print(db, user, game_id, number)
  round.check_can_ink(ink)
  db.plates.put((game_id, number, user.id), Private(user.id, plate))
}

// This takes the squares too, so that what's locked is just what the printer was looking at.
export mutation lock(user: User, edit db: State, game_id: Text, number: Int, plate: Plate) {
  claim succeeds == may_ink(old db, user, game_id, number)
  claim if succeeds {
    identical(db.plates.row((game_id, number, user.id)), Private(user.id, plate))
  }

  claim if succeeds { has_locked(db, user, game_id, number) }

  save(user, edit db, game_id, number, plate)
  set_locked(user, edit db, game_id, number, true)
}

export mutation unlock(user: User, edit db: State, game_id: Text, number: Int) {
  claim succeeds == is_printing(old db, user, game_id, number)
  claim if succeeds { may_ink(db, user, game_id, number) }

  set_locked(user, edit db, game_id, number, false)
}

fn set_locked(user: User, edit db: State, game_id: Str, number: Int, is_locked: Bool) {
  (found, ink) = access.round_to_print(db, user, game_id, number)
  var round = found
  round.set_locked(ink, is_locked)
  db.rounds.put((game_id, number), round)
}

// `State.rules` would hold if every move were refused, so the claims above say when one is taken.

spec fn is_printing(db: State, user: User, game_id: Str, number: Int) -> Bool {
  access.players_round(db, user, game_id, number) is some(round)
    and round.stage() is :inking
    and round.seats.part_of(user.id) is :printer(_)
}

spec fn has_locked(db: State, user: User, game_id: Str, number: Int) -> Bool {
  db.rounds.row((game_id, number)) is some(round)
    and round.seats.part_of(user.id) is :printer(ink)
    and round.locked.has(ink)
}

spec fn may_ink(db: State, user: User, game_id: Str, number: Int) -> Bool {
  is_printing(db, user, game_id, number) and not has_locked(db, user, game_id, number)
}
