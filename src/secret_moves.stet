// Proofs that no move gives a secret away, either in its reply or by what it leaves for the queries
// to show. Each makes one move on two servers that differ only in secrets. Nothing calls them.
import calls { CallError }
import error
import server/backend { Tx, User }
import server/private_rows
import ../share/inks { Ink }
import ../share/plates { Plate }
import ./dealing { Deal }
import ./games
import ./guessing
import ./players { NewCode, Removal }
import ./printing
import ./seats { Part }
import ./secrets { RoundKey }
import ./stand_ins
import ./state { State }
import ./subjects
import ./wording { GuessText, NewSubject }

pub data Twins { a: State, b: State }

// They may differ in any plate or subject, and in nothing else.
spec fn Twins.are_alike(self) -> Bool {
  identical(@a.names, @b.names)
    and identical(@a.games, @b.games)
    and identical(@a.rounds, @b.rounds)
}

// A game's waiting subjects are no secret from its host, so for the host they have to be the same.
spec fn Twins.suit_host(self, user: User, game_id: Str) -> Bool {
  @a.games.row(game_id)?.host_id != user.id
    or identical(@a.subjects_of(game_id), @b.subjects_of(game_id))
}

type Reply = done | refused(CallError) | failed(error.Error)

fn reply_to(edit db: State, move: fn(edit State) fails CallError | error.Error) -> Reply {
  move(edit db) catch failure {
    match failure {
      CallError(refusal) => return :refused(refusal)
      error.Error(fault) => return :failed(fault)
    }
  }

  :done
}

type Proof = ProofOnly<Bool>

// Whether the move gets the same reply on both, and leaves them alike.
fn Twins.agree(edit self, move: fn(edit State) fails CallError | error.Error) -> Proof {
  (first, second) = (reply_to(edit @a, move), reply_to(edit @b, move))
  proof_only(not (old self).are_alike() or (identical(first, second) and @are_alike()))
}

// ## Moves
// Each mutation that's made in a game has a proof here, so add one for a new mutation.

pub fn save(
  user: User,
  edit twins: Twins,
  key: RoundKey,
  ink: Ink,
  plate: Plate,
  seen: Int,
) -> Proof fails nothing {
  claim result

  twins.agree((edit db) => printing.save(user, edit db, key.0, key.1, ink, plate, seen))
}

pub fn lock(
  user: User,
  edit twins: Twins,
  key: RoundKey,
  ink: Ink,
  plate: Plate,
  seen: Int,
) -> Proof fails nothing {
  claim result

  twins.agree((edit db) => printing.lock(user, edit db, key.0, key.1, ink, plate, seen))
}

pub fn unlock(user: User, edit twins: Twins, key: RoundKey, ink: Ink) -> Proof fails nothing {
  claim result

  twins.agree((edit db) => printing.unlock(user, edit db, key.0, key.1, ink))
}

pub fn show_plate(user: User, edit twins: Twins, key: RoundKey, ink: Ink) -> Proof fails nothing {
  claim result

  twins.agree((edit db) => guessing.show_plate(user, edit db, key.0, key.1, ink))
}

pub fn pass(user: User, edit twins: Twins, key: RoundKey, plates_seen: Int) -> Proof fails nothing {
  claim result

  twins.agree((edit db) => guessing.pass(user, edit db, key.0, key.1, plates_seen))
}

pub fn count_guess(user: User, edit twins: Twins, key: RoundKey, position: Int) -> Proof
    fails nothing {
  claim result

  twins.agree((edit db) => guessing.count_guess(user, edit db, key.0, key.1, position))
}

pub fn show_the_rest(user: User, edit twins: Twins, key: RoundKey) -> Proof fails nothing {
  claim result

  twins.agree((edit db) => guessing.show_the_rest(user, edit db, key.0, key.1))
}

pub fn deal(user: User, edit twins: Twins, edit tx: Tx, change: Deal) -> Proof fails nothing {
  proved require twins.suit_host(user, change.game_id)
  claim result

  twins.agree((edit db) => change.save(user, edit db, edit tx))
}

pub fn scrap(user: User, edit twins: Twins, key: RoundKey) -> Proof fails nothing {
  claim result

  twins.agree((edit db) => dealing.scrap(user, edit db, key.0, key.1))
}

pub fn hand_over(
  user: User,
  edit twins: Twins,
  key: RoundKey,
  part: Part,
  seen: Int,
  id: Text,
) -> Proof fails nothing {
  claim result

  twins.agree((edit db) => stand_ins.hand_over(user, edit db, key.0, key.1, part, seen, id))
}

pub fn add_subject(
  user: User,
  edit twins: Twins,
  edit tx: Tx,
  game_id: Text,
  subject: NewSubject,
) -> Proof fails nothing {
  proved require twins.suit_host(user, game_id)
  claim result

  twins.agree((edit db) => subjects.add(user, edit db, edit tx, game_id, subject))
}

pub fn remove_subject(user: User, edit twins: Twins, game_id: Text, id: Text) -> Proof
    fails nothing {
  proved require twins.a.games.row(game_id)?.host_id != user.id
    or twins.a.subjects.has((game_id, id)) == twins.b.subjects.has((game_id, id))
  claim result

  twins.agree((edit db) => subjects.remove(user, edit db, game_id, id))
}

pub fn join(user: User, edit twins: Twins, code: Text) -> Proof fails nothing {
  claim result

  twins.agree((edit db) => { _ = players.join(user, edit db, code) })
}

pub fn leave(user: User, edit twins: Twins, game_id: Text) -> Proof fails nothing {
  claim result

  twins.agree((edit db) => players.leave(user, edit db, game_id))
}

pub fn sit_out(user: User, edit twins: Twins, game_id: Text, id: Text, is_out: Bool) -> Proof
    fails nothing {
  claim result

  twins.agree((edit db) => players.set_sitting_out(user, edit db, game_id, id, is_out))
}

pub fn make_host(user: User, edit twins: Twins, game_id: Text, id: Text) -> Proof fails nothing {
  proved require twins.suit_host(user, game_id)
  claim result

  twins.agree((edit db) => players.make_host(user, edit db, game_id, id))
}

pub fn remove_player(user: User, edit twins: Twins, edit tx: Tx, change: Removal) -> Proof
    fails nothing {
  claim result

  twins.agree((edit db) => change.save(user, edit db, edit tx))
}

pub fn replace_code(user: User, edit twins: Twins, edit tx: Tx, change: NewCode) -> Proof
    fails nothing {
  claim result

  twins.agree((edit db) => change.save(user, edit db, edit tx))
}

pub fn finish(user: User, edit twins: Twins, game_id: Text, is_finished: Bool) -> Proof
    fails nothing {
  claim result

  twins.agree((edit db) => games.set_finished(user, edit db, game_id, is_finished))
}

pub fn delete(user: User, edit twins: Twins, game_id: Text) -> Proof fails nothing {
  claim result

  twins.agree((edit db) => games.delete(user, edit db, game_id))
}

// A guess that's taken tells whether it was right, and no more. One that's refused doesn't even
// tell that.
pub fn guess(
  user: User,
  edit twins: Twins,
  key: RoundKey,
  plates_seen: Int,
  text: GuessText,
) -> Proof fails nothing {
  proved require twins.are_alike()
  claim result

  first = reply_to(
    edit twins.a,
    (edit db) => guessing.guess(user, edit db, key.0, key.1, plates_seen, text),
  )
  second = reply_to(
    edit twins.b,
    (edit db) => guessing.guess(user, edit db, key.0, key.1, plates_seen, text),
  )
  proof_only(
    identical(first, second)
      and (twins.are_alike()
        or is_right(old twins.a, key, text) != is_right(old twins.b, key, text))
  )
}

spec fn is_right(db: State, key: RoundKey, text: GuessText) -> Bool {
  db.answers.row(key)?.read(private_rows.read_as(key.0)) is some(answer)
    and wording.is_same_thing(answer, text)
}
