// These tests break each rule in `State.rules` on purpose. The mutations never do, so nothing else
// would notice if a rule were weakened or removed.

pub fn sample_game() -> Game {
  players: List<Text> = ["ann", "bo", "cy", "di", "ed", "flo"]
  Game { title: "Friday", code: "CODE", host_id: "ann", players }
}

// Returns whether the rules let `user_id` make this edit, in a State that has the sample game and
// one subject waiting.
pub fn is_allowed(user_id: Str, role: Int = 0, make_edit: fn(edit State)) -> Bool {
  is_allowed_after(user_id, role: role, _ => {}, make_edit)
}

pub fn is_allowed_after(
  user_id: Str,
  role: Int = 0,
  set_up: fn(edit State),
  make_edit: fn(edit State),
) -> Bool {
  var before = State {}
  before.games.insert("friday", sample_game())
  before.subjects.insert(("friday", "first"), Private<Subject>("ann", "parrot"))
  set_up(edit before)
  var after = copy before, tx = saved_state.fake_tx(user_id, Moment.epoch(), role)
  make_edit(edit after)
  saved_state.run_rules(before, after, edit tx)
  tx.broken_rule is none  // It's an Error, whose text() is the rule's message, or else its name.
}

test "only staff can set someone else's name" {
  expect is_allowed("ann", current => current.names.put("ann", "Ann"))
  expect not is_allowed("bo", current => current.names.put("ann", "Ann"))
  expect is_allowed("bo", Role.staff.rank(), current => current.names.put("ann", "Ann"))
}
