// These need a real layout, so they run in Chromium.
import test_tabs { BrowserTab, css }
import server/scenarios { becomes_true }
import ./group { five_friends }
import ./main { play }

fn fits(tab: BrowserTab) -> Bool { not tab.overflows_horizontally(css("html")) }

test "every stage fits a small phone, even with long words in it" with scenarios, test_tabs {
  set_time_limit(120s)
  play(() => {
    group = five_friends(family: "-Featherstonehaugh-Cholmondeley")
    tab = group.ann.open_tab(group.address())
    tab.resize(340, 700)
    expect fits(tab)
    group.deal("WWWWWWWWWWWWWWWWWWWWWWWWWWWWWWWWWWWWWWWW")
    expect becomes_true(2s, () => tab.is_visible("Lock my plate")) and fits(tab)
    group.lock_all()
    group.try_plate(:cyan, "MMMMMMMMMMMMMMMMMMMMMMMMMMMMMMMMMMMMMMMM")
    expect becomes_true(2s, () => tab.count(css(".turns s")) == 1) and fits(tab)
    group.try_plate(:black, "WWWWWWWWWWWWWWWWWWWWWWWWWWWWWWWWWWWWWWWW")
    expect becomes_true(2s, () => tab.is_visible("3 points")) and fits(tab)
    tab.visit("/")
    expect fits(tab)
  })
}

test "a finger inks a plate by tapping and by dragging" with scenarios, test_tabs {
  set_time_limit(120s)
  play(() => {
    group = five_friends()
    group.deal("parrot")
    tab = group.cy.open_tab(group.address())
    tab.resize(390, 800)
    tab.finger_down("A1", 10.0, 10.0)
    for name in ["B1", "B2"] { tab.finger_move(name, 10.0, 10.0) }
    tab.finger_up()
    tab.tap("H1")
    expect group.round_for(group.cy).layers[0].plate.keys().sorted() == [0, 1, 7, 9]
  })
}

test "a second finger on the grid doesn't undo the first one's drag" with scenarios, test_tabs {
  set_time_limit(120s)
  play(() => {
    group = five_friends()
    group.deal("parrot")
    tab = group.cy.open_tab(group.address())
    tab.resize(390, 800)
    tab.finger_down("A1", 10.0, 10.0)
    for name in ["B1", "C1"] { tab.finger_move(name, 10.0, 10.0) }
    tab.finger_down("H4", 10.0, 10.0, finger: 2)
    tab.finger_up(finger: 2)
    tab.finger_up()
    expect group.round_for(group.cy).layers[0].plate.keys().sorted() == [0, 1, 2]
  })
}
