import json
import server/scenarios { kill, start }
import ../share/inks { Ink }
import ./group { Group, five_friends, refusal }
import ./main { play }
import ./dealing

test "a printer sees only their own plate until the fourth is locked" with scenarios {
  play(() => {
    group = five_friends()
    group.deal("parrot")
    for ink in [Ink.cyan, :magenta, :black] { group.lock(ink) }
    group.ed.send(Server.printing.save(group.id, 1, Set.of([7])))
    for ink in Ink.all { expect group.inks_seen_by(group.printer(ink)) == [ink] }
    expect group.inks_seen_by(group.bo).is_empty()

    group.lock(:yellow)
    for ink in Ink.all { expect group.inks_seen_by(group.printer(ink)) == Ink.all }
    expect group.inks_seen_by(group.bo).is_empty()
  })
}

test "scrapping a round doesn't show the plates" with scenarios {
  play(() => {
    group = five_friends()
    group.deal("parrot")
    group.lock(:cyan)
    group.ann.send(Server.dealing.scrap(group.id, 1))
    expect group.inks_seen_by(group.ann) == [:black] and group.inks_seen_by(group.bo).is_empty()
    expect refusal(() => group.lock(:yellow)) == "The host has scrapped that round."
  })
}

test "a locked plate doesn't change, and can be unlocked until the fourth is" with scenarios {
  play(() => {
    group = five_friends()
    group.deal("parrot")
    (save, unlock) =
      (Server.printing.save(group.id, 1, Set.of([7])), Server.printing.unlock(group.id, 1))
    group.lock(:cyan)
    expect refusal(() => group.cy.send(save)) == "Your plate is locked. Unlock it to change it."
    group.cy.send(unlock)
    group.cy.send(save)

    group.lock_all()
    too_late = "All four plates are locked, and on the press."
    expect refusal(() => group.cy.send(unlock)) == too_late
    expect refusal(() => group.cy.send(save)) == too_late
  })
}

test "the guesser has no plate" with scenarios {
  play(() => {
    group = five_friends()
    group.deal("parrot")
    expect refusal(() => group.bo.send(Server.printing.lock(group.id, 1, Set.of([7]))))
      == "Only this round's printers can do that."
  })
}

// A typed call couldn't hold a bad plate, so this writes the JSON as a cheat would.
fn save_status(group: Group, squares: List<Int>) -> Int {
  body = json.fill(`{"game_id": ?, "number": 1, "plate": ?}`, group.id, squares)
  group.cy.with_header("idempotency-key", "k{squares.size}")
    .post("/_calls/printing/save", body)
    .status()
}

test "the server takes fifteen squares, but no more and none off the grid" with scenarios {
  play(() => {
    group = five_friends()
    group.deal("parrot")
    fifteen = List.filled_by(15, i => 49 + i)
    expect save_status(group, fifteen) == 200
    expect save_status(group, fifteen + [0]) == 400
    expect save_status(group, [each(-1, 64)]) == 400

    kill()
    start([])
    expect group.round_for(group.cy).layers[0].plate.keys() == fifteen
  })
}
