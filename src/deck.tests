import ./game { max_rounds }
import ./subjects as host_list

test "the deck outlasts the longest game, and repeats nothing" {
  var taken = List<Subject>()
  for turn in 0..max_rounds + host_list.max_waiting {
    drawn = draw(u32(turn * 7), taken)
    expect not taken.has(drawn)
    taken.push(drawn)
  }
}

test "the deck passes over a subject that the host has entered" {
  expect draw(0, []) == "anchor" and draw(0, ["The Anchors"]) == "apple"
}
