// Proofs that a secret makes no difference to what a player is shown of a round. Each asks for any
// round, swaps the secret for any other, and asks again. Nothing calls them.
import server/backend { User }
import server/private_rows { Private }
import ../share/inks { Ink }
import ../share/plates { Plate }
import ./round { Round }
import ./rounds
import ./state { State }
import ./wording { Subject }

// A game's id and a round's number.
type RoundKey = (Text, Int)

// A refusal could give a secret away too, so those are compared as well.
type Reply<T, E> = shown(T) | refused(E)

fn reply_to<T, E>(query: fn() -> T fails E) -> Reply<T, E> {
  :shown(query() catch refusal { return :refused(refusal) })
}

// This doesn't ask access.stet, or a mistake there would change the rule along with the code.
fn is_plate_hidden(round: Round, player_id: Str, ink: Ink) -> Bool {
  if player_id == round.seats.printer(ink) { return false }
  if not round.locked.is_full() { return true }
  match round.seats.part_of(player_id) {
    :printer(_) => false
    :guesser => not round.revealed.has(ink)
    :watcher => not round.revealed.has(ink) and (round.is_scrapped or not round.is_over())
  }
}

pub fn keeps_plate_secret(
  user: User,
  edit db: State,
  asked: RoundKey,
  key: RoundKey,
  ink: Ink,
  other: Plate,
) -> ProofOnly<Bool> fails nothing {
  claim result

  round = db.rounds.get(key) else return proof_only(true)
  printer_id = round.seats.printer(ink)
  if not is_plate_hidden(round, user.id, ink) { return proof_only(true) }

  before = reply_to(() => rounds.show(user, db, asked.0, asked.1))
  db.plates.put((key.0, key.1, printer_id), Private(printer_id, other))
  after = reply_to(() => rounds.show(user, db, asked.0, asked.1))
  proof_only(identical(before, after))
}

// The subject is hidden from all but the four printers until the round is over.
pub fn keeps_subject_secret(
  user: User,
  edit db: State,
  asked: RoundKey,
  key: RoundKey,
  other: Subject,
) -> ProofOnly<Bool> fails nothing {
  claim result

  round = db.rounds.get(key) else return proof_only(true)
  if round.is_over() or round.seats.part_of(user.id) is :printer(_) { return proof_only(true) }

  before = reply_to(() => rounds.show(user, db, asked.0, asked.1))
  db.answers.put(key, Private(key.0, other))
  after = reply_to(() => rounds.show(user, db, asked.0, asked.1))
  proof_only(identical(before, after))
}
