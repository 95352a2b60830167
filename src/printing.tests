import json
import test_tabs { css }
import server/scenarios { becomes_true, kill, start, wait }
import ../share/inks { Ink }
import ./group { Group, five_friends, inking_cyan, refusal }
import ./main { play }
import ./dealing
import ./screens { shown_squares }

test "a printer sees only their own plate until the fourth is locked" with scenarios {
  play(() => {
    group = five_friends()
    group.deal("parrot")
    for ink in [Ink.cyan, :magenta, :black] { group.lock(ink) }
    group.ed.send(Server.printing.save(group.id, 1, :yellow, Set.of([7])))
    for ink in Ink.all { expect group.inks_seen_by(group.printer(ink)) == [ink] }
    expect group.inks_seen_by(group.bo).is_empty()

    group.lock(:yellow)
    for ink in Ink.all { expect group.inks_seen_by(group.printer(ink)) == Ink.all }
    expect group.inks_seen_by(group.bo).is_empty()
  })
}

test "scrapping a round doesn't show the plates" with scenarios {
  play(() => {
    group = five_friends()
    group.deal("parrot")
    group.lock(:cyan)
    group.ann.send(Server.dealing.scrap(group.id, 1))
    expect group.inks_seen_by(group.ann) == [:black] and group.inks_seen_by(group.bo).is_empty()
    expect refusal(() => group.lock(:yellow)) == "The host has scrapped that round."
  })
}

test "a locked plate doesn't change, and can be unlocked until the fourth is" with scenarios {
  play(() => {
    group = five_friends()
    group.deal("parrot")
    (save, unlock) = (
      Server.printing.save(group.id, 1, :cyan, Set.of([7])),
      Server.printing.unlock(group.id, 1, :cyan),
    )
    group.lock(:cyan)
    expect refusal(() => group.cy.send(save)) == "Your plate is locked. Unlock it to change it."
    group.cy.send(unlock)
    group.cy.send(save)

    group.lock_all()
    too_late = "All four plates are locked, and on the press."
    expect refusal(() => group.cy.send(unlock)) == too_late
    expect refusal(() => group.cy.send(save)) == too_late
  })
}

test "the guesser has no plate" with scenarios {
  play(() => {
    group = five_friends()
    group.deal("parrot")
    expect refusal(() => group.bo.send(Server.printing.lock(group.id, 1, :cyan, Set.of([7]))))
      == "Only this round's printers can do that."
  })
}

// A typed call couldn't hold a bad plate, so this writes the JSON as a cheat would.
fn save_status(group: Group, squares: List<Int>) -> Int {
  body = json.fill(`{"game_id": ?, "number": 1, "ink": "cyan", "plate": ?}`, group.id, squares)
  group.cy.with_header("idempotency-key", "k{squares.size}")
    .post("/_calls/printing/save", body)
    .status()
}

test "the server takes fifteen squares, but no more and none off the grid" with scenarios {
  play(() => {
    group = five_friends()
    group.deal("parrot")
    fifteen = List.filled_by(15, i => 49 + i)
    expect save_status(group, fifteen) == 200
    expect save_status(group, fifteen + [0]) == 400
    expect save_status(group, [each(-1, 64)]) == 400

    kill()
    start([])
    expect group.round_for(group.cy).layers[0].plate.keys() == fifteen
  })
}

// ## Through the page
// These save and lock a plate. grid.tests has what each press or key does to it.

test "a printer ticks squares until the ink runs out, and locks them" with scenarios, test_tabs {
  play(() => {
    (group, tab) = inking_cyan()
    guesser = group.bo.open_tab(group.address())
    expect tab.texts(css(".mixes li"))
      == ["Magenta makes blue", "Yellow makes green", "Black makes petrol"]
    for column in "ABCDEFGH".chars { tab.click("{column}1") }
    expect tab.is_visible("7 squares left")
    for column in "ABCDEFGH".chars { tab.click("{column}3") }
    expect tab.is_visible("Out of ink") and not tab.is_checked("H3")

    tab.click("B1")
    tab.reload()
    expect tab.is_visible("1 square left") and tab.is_checked("G3") and not tab.is_checked("B1")
    tab.click("Lock my plate")
    expect group.cyan_squares() == [0, 2, 3, 4, 5, 6, 7, 16, 17, 18, 19, 20, 21, 22]
    expect tab.is_disabled("B1")
    expect becomes_true(1s, () => guesser.is_visible("1 of 4 plates locked"))
    expect guesser.texts(css(".lineup .badge")) == ["Locked", "Inking", "Inking", "Inking"]

    wait(1s)
    tab.click("Unlock")
    wait(1s)
    tab.click("Clear")
    expect group.cyan_squares().is_empty()
  })
}

test "ticks show at once on a slow network, and none is lost" with scenarios, test_tabs {
  play(() => {
    (group, tab) = inking_cyan()
    tab.set_network(each(:late_request(5s), :lost_reply(1), :repeat(5s)))
    for name in ["A1", "B1", "C1"] { tab.click(name) }
    expect tab.is_visible("12 squares left")
    tab.click("Lock my plate")
    wait(20s)
    expect group.cyan_squares() == [0, 1, 2] and tab.is_visible("Unlock")
  })
}

test "a printer's two devices each follow the other" with scenarios, test_tabs {
  play(() => {
    (group, laptop) = inking_cyan()
    phone = group.cy.open_tab(group.address(), browser: "phone")
    laptop.click("A1")
    expect becomes_true(1s, () => phone.is_checked("A1"))
    phone.click("B1")
    expect becomes_true(1s, () => laptop.is_checked("B1"))
    expect shown_squares(laptop) == ["A1", "B1"] and shown_squares(phone) == ["A1", "B1"]
    phone.click("Lock my plate")
    expect becomes_true(1s, () => laptop.is_visible("Unlock"))
  })
}

test "a stroke outlasts ten seconds offline, and is undone with a notice within forty"
    with scenarios, test_tabs {
  play(() => {
    (group, tab) = inking_cyan()
    tab.click("A1")
    expect group.cyan_squares() == [0]
    tab.set_network(:offline)
    tab.click("B1")
    expect shown_squares(tab) == ["A1", "B1"]

    is_back_in_time = each(true, false)
    wait(if is_back_in_time { 10s } else { 40s })
    expect tab.is_checked("B1") == is_back_in_time
    expect tab.has_text(css("body"), "The server can't be reached. Please try again.")
      != is_back_in_time
    tab.set_network(:ok)
    wait(30s)
    if is_back_in_time {
      expect group.cyan_squares() == [0, 1] and shown_squares(tab) == ["A1", "B1"]
    } else {
      expect group.cyan_squares() == [0] and shown_squares(tab) == ["A1"]
    }
  })
}

test "a blank plate is only locked on purpose" with scenarios, test_tabs {
  play(() => {
    (group, tab) = inking_cyan()
    tab.click("Lock my plate")
    expect not group.round_for(group.cy).locked.cyan
    tab.click("Lock it")
    expect group.round_for(group.cy).locked.cyan
  })
}
