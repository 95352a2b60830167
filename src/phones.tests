// These need a real layout, so they run in Chromium.
import test_tabs { BrowserTab, css }
import server/scenarios { becomes_true, wait }
import ../share/plates { Square }
import ./group { five_friends, some_friends }
import ./main { play }
import ./printing

fn fits(tab: BrowserTab) -> Bool { not tab.overflows_horizontally(css("html")) }

test "every stage fits a small phone, even with long words in it" with scenarios, test_tabs {
  set_time_limit(120s)
  play(() => {
    group = five_friends(family: "-Featherstonehaugh-Cholmondeley")
    tab = group.ann.open_tab(group.address())
    tab.resize(340, 700)
    expect fits(tab)
    for press in ["Options for Cy-Featherstonehaugh-Cholmondeley", "Make host"] { tab.click(press) }
    expect fits(tab) and not tab.overflows_horizontally(css("dialog"))
    tab.click("Cancel")
    group.deal("WWWWWWWWWWWWWWWWWWWWWWWWWWWWWWWWWWWWWWWW")
    expect becomes_true(2s, () => tab.is_visible("Lock my plate")) and fits(tab)
    tab.click("Hand over black")
    tab.click("To Cy-Featherstonehaugh-Cholmondeley")
    expect fits(tab) and not tab.overflows_horizontally(css("dialog"))
    tab.click("Hand it over")
    expect becomes_true(2s, () => tab.count(css(".alert")) == 1) and fits(tab)
    group.lock_all()
    group.try_plate(:cyan, "MMMMMMMMMMMMMMMMMMMMMMMMMMMMMMMMMMMMMMMM")
    expect becomes_true(2s, () => tab.count(css(".turns s")) == 1) and fits(tab)
    group.try_plate(:black, "WWWWWWWWWWWWWWWWWWWWWWWWWWWWWWWWWWWWWWWW")
    expect becomes_true(2s, () => tab.is_visible("3 points")) and fits(tab)
    tab.click("Finish the game")
    expect becomes_true(2s, () => tab.is_visible("Delete the game")) and fits(tab)
    tab.visit("/")
    expect fits(tab)
  })
}

test "two plates fit a small phone, with the mix on the grid and the ink's name just above it"
    with scenarios, test_tabs {
  set_time_limit(120s)
  play(() => {
    group = some_friends(3)
    group.deal("parrot")
    tab = group.cy.open_tab(group.address())
    tab.resize(340, 700)
    for name in ["A1", "B1", css("[role=tab]", text: "Yellow"), "A1"] { tab.tap(name) }
    expect tab.texts(css(".inking-now")) == ["You're inking yellow"]
    (banner, corner) = (tab.bounding_box(css(".inking-now")), tab.bounding_box("A1"))
    expect fits(tab) and 0.0 < corner.y - banner.y < 80.0

    // Cyan alone is only a dot, so it can't be taken for a square of this plate.
    (mixed, alone) = (css("#square-0 .under"), css("#square-1 .under"))
    expect tab.bounding_box(mixed) == corner and tab.bounding_box(alone).width < corner.width / 2.0
    expect tab.attribute(mixed, "style") == "background-color: rgb(23, 162, 74);"  // green
  })
}

test "a finger inks a plate by tapping and by dragging" with scenarios, test_tabs {
  set_time_limit(120s)
  play(() => {
    group = five_friends()
    group.deal("parrot")
    tab = group.cy.open_tab(group.address())
    tab.resize(390, 800)
    tab.finger_down("A1", 10.0, 10.0)
    for name in ["B1", "B2"] { tab.finger_move(name, 10.0, 10.0) }
    tab.finger_up()
    tab.tap("H1")
    expect group.cyan_squares() == [0, 1, 7, 9]
  })
}

fn slide_within(tab: BrowserTab, name: Str, pixels: F64) {
  tab.finger_down(name, 2.0, 10.0)
  tab.finger_move(name, 2.0 + pixels, 10.0)
  tab.finger_up()
}

test "a finger that slides within a square taps it once" with scenarios, test_tabs {
  set_time_limit(120s)
  play(() => {
    group = five_friends()
    group.deal("parrot")
    tab = group.cy.open_tab(group.address())
    tab.resize(390, 800)
    for pixels in [5.0, 16.0, 20.0, 30.0] {
      slide_within(tab, "D4", pixels)
      wait(1s)
      expect group.cyan_squares() == [27] and tab.is_visible("14 squares left")
      slide_within(tab, "D4", pixels)
      expect group.cyan_squares().is_empty()
    }

    fifteen: List<Square> = List.filled_by(15, square => square)
    group.cy.send(Server.printing.save(group.id, 1, :cyan, Set.of(fifteen), 0))
    expect becomes_true(1s, () => tab.is_visible("Out of ink"))
    slide_within(tab, "D4", 20.0)
    expect group.cyan_squares() == fifteen
    slide_within(tab, "A1", 20.0)
    expect group.cyan_squares() == fifteen[1..]

    // No click followed that slide, and the keyboard's isn't taken for it.
    tab.press_in("B1", "space")
    expect group.cyan_squares() == fifteen[2..]
    tab.click("H8")
    expect tab.is_focused("H8")
  })
}

test "a second finger on the grid doesn't undo the first one's drag" with scenarios, test_tabs {
  set_time_limit(120s)
  play(() => {
    group = five_friends()
    group.deal("parrot")
    tab = group.cy.open_tab(group.address())
    tab.resize(390, 800)
    tab.finger_down("A1", 10.0, 10.0)
    for name in ["B1", "C1"] { tab.finger_move(name, 10.0, 10.0) }
    tab.finger_down("H4", 10.0, 10.0, finger: 2)
    tab.finger_up(finger: 2)
    tab.finger_up()
    expect group.cyan_squares() == [0, 1, 2]
  })
}

test "whenever a second finger rests on the grid, what was shown is saved, and it inks nothing"
    with scenarios, test_tabs {
  set_time_limit(120s)
  play(() => {
    group = five_friends()
    group.deal("parrot")
    tab = group.cy.open_tab(group.address())
    tab.resize(390, 800)
    (lands_at, lifts_first) = (each(0, 2, 3), each(1, 2))
    row = ["A1", "B1", "C1"]
    for step in 0..=3 {
      if step == lands_at { tab.finger_down("H4", 10.0, 10.0, finger: 2) }
      if step == 0 { tab.finger_down("A1", 10.0, 10.0) }
      if step is 1 | 2 { tab.finger_move(row[step], 10.0, 10.0) }
    }

    tab.finger_move("H4", 14.0, 14.0, finger: 2)
    shown = [0, 1, 2].filter(square => tab.is_checked(row[square]))
    tab.finger_up(finger: lifts_first)
    tab.finger_up(finger: 3 - lifts_first)
    expect shown.size >= 2
    expect group.cyan_squares() == shown
  })
}

test "fingers that overlap, or are interrupted, tap nothing" with scenarios, test_tabs {
  set_time_limit(120s)
  play(() => {
    group = five_friends()
    group.deal("parrot")
    tab = group.cy.open_tab(group.address())
    tab.resize(390, 800)
    tab.finger_down("H4", 10.0, 10.0, finger: 2)
    for pixels in [0.0, 20.0] { slide_within(tab, "D4", pixels) }
    tab.finger_down("A4", 10.0, 10.0)
    for finger in [2, 1] { tab.finger_up(finger: finger) }
    tab.finger_down("B4", 10.0, 10.0)
    tab.cancel_touch()
    expect group.cyan_squares().is_empty()

    tab.tap("A1")
    expect group.cyan_squares() == [0]
  })
}
