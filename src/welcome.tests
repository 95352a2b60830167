import test_tabs { open_tab }
import server/scenarios
import ./main { play }
import ./pictures { picture }

test "a visitor sees the sample print, and can lift a plate off it" with scenarios, test_tabs {
  play(() => {
    tab = open_tab("/")
    parrot: List<Text> = [
      "..MMM...",
      ".YMKM...",
      "YYMMM...",
      "Y.rrgg..",
      "..rggC..",
      "...ggCb.",
      "KKKKKKbK",
      "......bb",
    ]
    expect picture(tab, ".paper") == parrot
    tab.click("Yellow plate")
    expect picture(tab, ".paper")[3] == "..MMCC.."

    // Yellow now goes on last, and the print is the same.
    tab.click("Yellow plate")
    expect picture(tab, ".paper") == parrot
  })
}
