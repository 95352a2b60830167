// Proofs that a secret makes no difference to what a player is shown of a round. Each asks for any
// round, swaps the secret for any other, and asks again. Nothing calls them.
import server/backend { User }
import server/private_rows { Private }
import ../share/inks { Ink }
import ../share/plates { Plate }
import ./rounds
import ./state { State }
import ./wording { Subject }

// A game's id and a round's number.
type RoundKey = (Text, Int)

// A refusal could give a secret away too, so those are compared as well.
type Reply<T, E> = shown(T) | refused(E)

fn reply_to<T, E>(query: fn() -> T fails E) -> Reply<T, E> {
  :shown(query() catch refusal { return :refused(refusal) })
}

// Another's plate is hidden from everyone until all four are locked, and from the guesser until
// they've revealed it.
pub fn keeps_plate_secret(
  user: User,
  edit db: State,
  asked: RoundKey,
  key: RoundKey,
  ink: Ink,
  other: Plate,
) -> ProofOnly<Bool> fails nothing {
  claim result

  round = db.rounds.get(key) else return proof_only(true)
  printer_id = round.seats.printer(ink)
  is_hidden = (user.id != printer_id and not round.locked.is_full())
    or (user.id == round.seats.guesser and not round.revealed.has(ink))
  if not is_hidden { return proof_only(true) }

  before = reply_to(() => rounds.show(user, db, asked.0, asked.1))
  db.plates.put((key.0, key.1, printer_id), Private(printer_id, other))
  after = reply_to(() => rounds.show(user, db, asked.0, asked.1))
  proof_only(identical(before, after))
}

// The subject is hidden from all but the four printers until the round is over.
pub fn keeps_subject_secret(
  user: User,
  edit db: State,
  asked: RoundKey,
  key: RoundKey,
  other: Subject,
) -> ProofOnly<Bool> fails nothing {
  claim result

  round = db.rounds.get(key) else return proof_only(true)
  if round.is_over() or round.seats.part_of(user.id) is :printer(_) { return proof_only(true) }

  before = reply_to(() => rounds.show(user, db, asked.0, asked.1))
  db.answers.put(key, Private(key.0, other))
  after = reply_to(() => rounds.show(user, db, asked.0, asked.1))
  proof_only(identical(before, after))
}
