// What a printer does with their plate.
import server/backend { User }
import server/private_rows { Private }
import ../share/plates { Plate }
import ./access
import ./state { State }

// The page saves after every stroke, so a plate outlasts a reload or a change of device.
export mutation save(user: User, edit db: State, game_id: Text, number: Int, plate: Plate) {
  (round, ink) = access.round_to_print(db, user, game_id, number)
  round.check_can_ink(ink)
  db.plates.put((game_id, number, user.id), Private(user.id, plate))
}

// This takes the squares too, so that what's locked is just what the printer was looking at.
export mutation lock(user: User, edit db: State, game_id: Text, number: Int, plate: Plate) {
  save(user, edit db, game_id, number, plate)
  set_locked(user, edit db, game_id, number, true)
}

export mutation unlock(user: User, edit db: State, game_id: Text, number: Int) {
  set_locked(user, edit db, game_id, number, false)
}

fn set_locked(user: User, edit db: State, game_id: Str, number: Int, is_locked: Bool) {
  (found, ink) = access.round_to_print(db, user, game_id, number)
  var round = found
  round.set_locked(ink, is_locked)
  db.rounds.put((game_id, number), round)
}
