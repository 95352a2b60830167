import calls { CallError }
import test_tabs { css }
import server/saved_state
import server/scenarios { becomes_true, wait }
import ../share/inks { Ink }
import ./account { joined }
import ./dealing
import ./group { Group, five_friends, only_host, refusal }
import ./guessing
import ./main { play }
import ./screens { picture }
import ./players { NewCode }

test "a game needs a name" with scenarios, test_tabs {
  play(() => {
    tab = joined("Ann").open_tab("/")
    tab.type("Name your game", " ")
    tab.click("Host a game")
    expect tab.is_visible("Give the game a name of up to 60 characters.")
  })
}

test "a game's name has up to sixty characters" with scenarios, test_tabs {
  play(() => {
    tab = joined("Ann").open_tab("/")
    for size in [60, 61] {
      tab.visit("/")
      tab.paste("Name your game", "x".repeat(size))
      tab.click("Host a game")
      expect tab.is_visible("Give the game a name of up to 60 characters.") == (size == 61)
    }

    tab.reload()
    expect tab.texts(css(".games h3")) == ["x".repeat(60)]
  })
}

// Bo gets the parrot from two plates, a round is scrapped, and Cy gets the snail from four.
fn after_three_rounds() -> Group {
  group = five_friends()
  group.deal("parrot")
  group.lock_all()
  group.try_plate(:cyan, "fish")
  group.try_plate(:yellow, "parrot")
  group.deal("kite")
  group.ann.send(Server.dealing.scrap(group.id, 2))
  group.deal("snail")
  group.lock_all()
  for ink in [Ink.cyan, :magenta, :yellow] { group.try_plate(ink, "shell") }
  group.try_plate(:black, "snail")
  group
}

test "the score and the gallery have the rounds that were scored" with scenarios, test_tabs {
  play(() => {
    group = after_three_rounds()
    group.deal("crab")
    tab = group.bo.open_tab(group.address())
    expect tab.texts(css(".running-score")) == ["4 of 8 points in 2 rounds"]
    expect tab.texts(css(".gallery strong")) == ["snail", "parrot"]
    expect tab.texts(css(".gallery small")) == ["1 point · Cy guessing", "3 points · Bo guessing"]

    // Bo printed the snail, but has only revealed two plates of the parrot.
    expect picture(tab, ".gallery li:first-child")[0] == "jbgrCMYK"
    expect picture(tab, ".gallery li:last-child")[0] == "gCgYC.Y."
    tab.click(css(".gallery li:last-child a"))
    expect tab.is_visible("It was “parrot”") and tab.is_visible("Reveal the rest")
  })
}

test "the host finishes the game, and can take it up again" with scenarios, test_tabs {
  play(() => {
    group = after_three_rounds()
    expect not group.bo.open_tab(group.address()).is_visible("Finish the game")
    expect refusal(() => group.bo.send(Server.games.set_finished(group.id, true))) == only_host

    tab = group.ann.open_tab(group.address())
    tab.click("Finish the game")
    expect tab.is_visible("Press hands") and not tab.is_visible("Deal round 4")
    expect refusal(() => group.ann.send(Server.dealing.deal(group.id, 4)))
      == "This game has finished."
    expect refusal(() => {
      _ = joined("Flo").send(Server.players.join(group.shown().code))
    }) == "That game has finished."

    wait(1s)
    tab.click("Keep playing")
    wait(1s)
    tab.click("Deal round 4")
    expect not tab.is_visible("Finish the game")
    expect refusal(() => group.ann.send(Server.games.set_finished(group.id, true)))
      == "A round is still being played. Finish or scrap it first."
  })
}

test "a near miss can't be counted while the game is finished" with scenarios, test_tabs {
  play(() => {
    group = five_friends()
    group.deal("parrot")
    group.lock_all()
    group.try_plate(:cyan, "fence")
    group.try_plate(:magenta, "flag")
    group.try_plate(:yellow, "parrot")
    printer = group.cy.open_tab("{group.address()}/rounds/1")
    expect printer.is_visible("Count “fence” for 4")

    host = group.ann.open_tab(group.address())
    host.click("Finish the game")
    told = refusal(() => group.cy.send(Server.guessing.count_guess(group.id, 1, 0)))
    expect group.shown().score.rank == "Press hands"
    expect told == "This game has finished, so its score stands."
    expect becomes_true(1s, () => printer.count(css(".turns button")) == 0)

    guesser = group.bo.open_tab("{group.address()}/rounds/1")
    guesser.click("Reveal the rest")
    expect picture(guesser, ".round .paper")[0] == "jbgrCMYK"
    expect host.texts(css(".running-score")) == ["2 of 4 points in 1 round"]

    wait(1s)
    host.click("Keep playing")
    wait(1s)
    printer.click("Count “fence” for 4")
    printer.click("Yes, count it")
    wait(1s)
    host.click("Finish the game")
    expect host.texts(css(".running-score")) == ["4 of 4 points in 1 round"]
    expect host.is_visible("Master printers")
  })
}

// ## What an earlier release saved
// No call could save these rows today, so this works on a State, and holds it to the rules.

fn is_taken<E>(edit db: State, change: fn(edit State) fails E) -> Bool {
  var after = copy db, tx = saved_state.fake_tx("ann", Clock.now())
  change(edit after) catch _ { return false }
  saved_state.run_rules(db, after, edit tx)
  expect tx.broken_rule is none
  db = after
  true
}

test "an account that had 102 games keeps them, and a code of eight works until it's replaced" {
  ann = backend.fake_user("ann")
  var db = State {}, tx = saved_state.fake_tx("ann", Clock.now())
  for number in 0..102 {
    code = codes.tidy("KW7M {number.zero_pad(4)}")
    db.games.put("{number}", Game { title: "Old", code, host_id: "ann", players: ["ann"] })
  }

  for number in 0..102 { expect show(ann, db, "{number}").title == "Old" }

  (old_code, code) = ("KW7M-0000", codes.random_code())
  expect players.invitation(ann, db, old_code).game_id == "0"
  expect is_taken(edit db, it => NewCode { game_id: "0", code }.save(ann, edit it, edit tx))
  expect players.invitation(ann, db, old_code) fails CallError(e) and e.kind is :not_found
  expect players.invitation(ann, db, code).game_id == "0"

  for deleted in 1..=3 {
    expect is_taken(edit db, it => set_finished(ann, edit it, "{deleted}", true))
    expect is_taken(edit db, it => delete(ann, edit it, "{deleted}"))
    starting = NewGame { title: "New", code: codes.random_code() }
    expect is_taken(edit db, it => { _ = starting.save(ann, edit it, edit tx) }) == (deleted == 3)
  }
}
