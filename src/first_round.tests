// Plays README.md's first round, step by step. If this has to change, so does that.
import test_tabs { BrowserTab, css, open_tab }
import server/scenarios { becomes_true, wait }
import ../share/inks { Ink }
import ./account { join_by_form }
import ./main { play }

fn newcomer(name: Str) -> BrowserTab {
  tab = open_tab("/", browser: name)
  join_by_form(tab, name)
  tab
}

fn ink_and_lock(tab: BrowserTab, first: Ink, second: Ink) {
  wait(1s)
  for press in ["B2", "Lock {first.name}"] { tab.click(press) }
  wait(1s)
  for press in [css("[role=tab]", text: second.label), "C3", "Lock {second.name}"] {
    tab.click(press)
  }
}

test "three newcomers play a first round, as README.md shows" with scenarios, test_tabs {
  set_time_limit(120s)
  play(() => {
    (ann, bo, cy) = (newcomer("Ann"), newcomer("Bo"), newcomer("Cy"))
    ann.type("Name your game", "Friday")
    ann.click("Host a game")
    for friend in [copy bo, copy cy] {
      friend.type("Invitation code", ann.texts(css(".code"))[0])
      friend.click("Join a game")
    }

    wait(1s)
    ann.type("New subject", "parrot")
    for press in ["Add", "Deal round 1"] { ann.click(press) }
    ink_and_lock(cy, :cyan, :yellow)
    ink_and_lock(ann, :magenta, :black)
    for (ink, guess) in [("cyan", "fish"), ("yellow", "parrot")] {
      wait(1s)
      bo.click("Reveal {ink}")
      bo.type("Your guess", guess)
      bo.click("Guess")
    }

    for tab in [ann, bo, cy] {
      expect becomes_true(1s, () => tab.texts(css(".points")) == ["3 points"])
    }
  })
}
