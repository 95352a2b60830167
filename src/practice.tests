import test_tabs
import server/scenarios
import ./account { joined }
import ./main { play }
import ./screens { picture }

test "one person can try all four plates, and watch them mix" with scenarios, test_tabs {
  play(() => {
    tab = joined("Ann").open_tab("/")
    tab.click("Practice press")
    expect picture(tab, ".result")[3] == "Y.rrgg.." and tab.is_visible("3 squares left")
    tab.click("Clear all four")
    for name in ["A1", "B1"] { tab.click(name) }
    tab.click("Yellow")
    for name in ["B1", "C1"] { tab.click(name) }
    expect picture(tab, ".result")[..2] == ["CgY.....", "........"]
  })
}
