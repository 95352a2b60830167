// The subjects that a game's hosts have entered, and that are waiting to be dealt.
import calls
import unicode
import server/backend { Tx, User }
import server/private_rows { Private }
import ./access
import ./state { State }
import ./wording { NewSubject, Subject }

pub const max_waiting = 20

pub data ListedSubject { key id: Text, text: Text }

// They're dealt in this order.
export query list(user: User, db: State, game_id: Text) -> List<ListedSubject> {
  access.waiting_subjects(db, user, game_id).map(it => ListedSubject { id: it.id, text: it.text })
}

export mutation add(user: User, edit db: State, edit tx: Tx, game_id: Text, subject: NewSubject) {
  waiting = access.waiting_subjects(db, user, game_id)
  if waiting.any(other => wording.is_same_thing(other.text, subject)) {
    fail calls.invalid("That's on your list already.", field: "subject")
  }

  if waiting.size >= max_waiting {
    fail calls.invalid(
      "You have {max_waiting} subjects waiting. Play some first.",
      field: "subject",
    )
  }

  trimmed = NewSubject.of(unicode.trim(subject))
    else fail calls.invalid("Enter a subject.", field: "subject")
  db.subjects.insert((game_id, tx.new_id()), Private<Subject>(user.id, trimmed))
}

export mutation remove(user: User, edit db: State, game_id: Text, id: Text) {
  _ = access.hosted_game(db, user, game_id)
  if not db.subjects.has((game_id, id)) {
    fail calls.invalid("That subject has already been dealt or removed.")
  }

  db.subjects.remove((game_id, id))
}
