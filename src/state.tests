// This breaks the rule about names on purpose. game_rules.tests and round_rules.tests break the
// others. The mutations never do, so nothing else would notice if a rule were weakened or removed.
import ./samples { is_allowed }

test "only staff can set someone else's name" {
  expect is_allowed("ann", current => current.names.put("ann", "Ann"))
  expect not is_allowed("bo", current => current.names.put("ann", "Ann"))
  expect is_allowed("bo", Role.staff.rank(), current => current.names.put("ann", "Ann"))
}
