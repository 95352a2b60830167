import test_tabs { css, open_tab }
import server/scenarios
import ./group { some_friends }
import ./main { play }
import ./screens { picture }

test "a visitor sees the sample print, and can lift a plate off it" with scenarios, test_tabs {
  play(() => {
    tab = open_tab("/")
    parrot: List<Text> = [
      "..MMM...",
      ".YMKM...",
      "YYMMM...",
      "Y.rrgg..",
      "..rggC..",
      "...ggCb.",
      "KKKKKKbK",
      "......bb",
    ]
    expect picture(tab, ".paper") == parrot
    tab.click("Yellow plate")
    expect picture(tab, ".paper")[3] == "..MMCC.."

    // Yellow now goes on last, and the print is the same.
    tab.click("Yellow plate")
    expect picture(tab, ".paper") == parrot
  })
}

test "the welcome page and a new game's How to play both say that three can play"
    with scenarios, test_tabs {
  play(() => {
    group = some_friends(1)
    (visitor, host) = (open_tab("/"), group.ann.open_tab(group.address()))
    three = "Three or more can play."
    expect visitor.has_text(css(".welcome hgroup"), three)
    expect visitor.has_text(css(".steps"), three) and host.has_text(css(".steps"), three)
  })
}
