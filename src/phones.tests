// How the screens fit a phone. These need a real layout, so they run in Chromium.
import test_tabs { BrowserTab, css }
import server/scenarios { becomes_true }
import ./group { five_friends, inking_cyan }
import ./main { play }

fn fits(tab: BrowserTab) -> Bool { not tab.overflows_horizontally(css("html")) }

test "every stage fits a small phone, even with long words in it" with scenarios, test_tabs {
  set_time_limit(120s)
  play(() => {
    group = five_friends(family: "-Featherstonehaugh-Cholmondeley")
    tab = group.ann.open_tab(group.address())
    tab.resize(340, 700)
    expect fits(tab)
    for press in ["Options for Cy-Featherstonehaugh-Cholmondeley", "Make host"] { tab.click(press) }
    expect fits(tab) and not tab.overflows_horizontally(css("dialog"))
    tab.click("Cancel")
    group.deal("WWWWWWWWWWWWWWWWWWWWWWWWWWWWWWWWWWWWWWWW")
    expect becomes_true(2s, () => tab.is_visible("Lock my plate")) and fits(tab)
    tab.click("Hand over black")
    tab.click("To Cy-Featherstonehaugh-Cholmondeley")
    expect fits(tab) and not tab.overflows_horizontally(css("dialog"))
    tab.click("Hand it over")
    expect becomes_true(2s, () => tab.count(css(".alert")) == 1) and fits(tab)
    group.lock_all()
    group.try_plate(:cyan, "MMMMMMMMMMMMMMMMMMMMMMMMMMMMMMMMMMMMMMMM")
    expect becomes_true(2s, () => tab.count(css(".turns s")) == 1) and fits(tab)
    group.try_plate(:black, "WWWWWWWWWWWWWWWWWWWWWWWWWWWWWWWWWWWWWWWW")
    expect becomes_true(2s, () => tab.is_visible("3 points")) and fits(tab)
    tab.click("Finish the game")
    expect becomes_true(2s, () => tab.is_visible("Delete the game")) and fits(tab)
    tab.visit("/")
    expect fits(tab)
  })
}

test "two plates fit a small phone, with the mix on the grid and the ink's name just above it"
    with scenarios, test_tabs {
  set_time_limit(120s)
  play(() => {
    (_, tab) = inking_cyan(friends: 3)
    tab.resize(340, 700)
    for name in ["A1", "B1", css("[role=tab]", text: "Yellow"), "A1"] { tab.tap(name) }
    expect tab.texts(css(".inking-now")) == ["You're inking yellow"]
    (banner, corner) = (tab.bounding_box(css(".inking-now")), tab.bounding_box("A1"))
    expect fits(tab) and 0.0 < corner.y - banner.y < 80.0

    // Cyan alone is only a dot, so it can't be taken for a square of this plate.
    (mixed, alone) = (css("#square-0 .under"), css("#square-1 .under"))
    expect tab.bounding_box(mixed) == corner and tab.bounding_box(alone).width < corner.width / 2.0
    expect tab.attribute(mixed, "style") == "background-color: rgb(23, 162, 74);"  // green
  })
}
