// Rounds with three or four players, in which a printer may have two plates.
import test_tabs { css }
import server/scenarios { becomes_true, wait }
import ../share/inks { Ink }
import ./dealing
import ./deck
import ./group { inking_cyan, refusal, some_friends }
import ./guessing
import ./home
import ./main { play }
import ./screens { picture }
import ./printing
import ./subjects
import ./wording { GuessText }

test "three can play, and each plate is inked, locked and revealed by itself"
    with scenarios, test_tabs {
  play(() => {
    group = some_friends(2)
    id = group.id
    group.ann.send(Server.subjects.add(id, "parrot"))
    expect refusal(() => group.ann.send(Server.dealing.deal(id, 1)))
      == "A round takes three players who aren't sitting out."
    group.add(group.cy)
    group.ann.send(Server.dealing.deal(id, 1))
    expect group.holders() == ["Cy", "Ann", "Cy", "Ann", "Bo"]

    tab = group.cy.open_tab(group.address())
    expect tab.is_visible("Round 1 · Cyan and yellow printer")
    expect tab.is_visible("You're inking cyan")
    for column in "ABCDEFGH".chars { tab.click("{column}1") }
    tab.click(css("[role=tab]", text: "Yellow"))
    expect tab.is_visible("You're inking yellow") and tab.is_visible("15 squares left")
    for row in 1..=8 { tab.click("A{row}") }
    expect picture(tab, ".together") == ["gCCCCCCC"] + List.filled(7, Text("Y......."))

    tab.click(css("[role=tab]", text: "Cyan"))
    tab.click("Lock cyan")
    expect tab.is_visible("Cyan is locked. You still have yellow.") and tab.is_disabled("B2")
    expect group.cy.send(Server.home.my_games(none)).games[0].status == :my_move
    tab.reload()
    for row in 1..=8 { tab.click("H{row}") }
    expect tab.is_visible("Out of ink") and tab.is_checked("H7") and not tab.is_checked("H8")
    expect refusal(() => group.cy.send(Server.printing.save(id, 1, :magenta, Set.of([9]))))
      == "That plate isn't yours."

    for ink in [Ink.magenta, :black] { group.lock(ink) }
    expect group.inks_seen_by(group.ann) == [:magenta, :black]
    expect group.inks_seen_by(group.cy) == [:cyan, :yellow]
    tab.click("Lock yellow")
    expect group.round_for(group.ann).layers.map(it => it.plate.size) == [8, 4, 15, 2]

    guesser = group.bo.open_tab(group.address())
    guesser.click("Reveal yellow")
    expect picture(guesser, ".round .paper")[0] == "Y......Y"
    expect group.inks_seen_by(group.bo) == [:yellow]
    group.bo.send(Server.guessing.guess(id, 1, 1, "parrot"))
    expect group.shown().score.points == 4
  })
}

test "among four, the first printer has cyan and black, until a fifth joins" with scenarios {
  play(() => {
    group = some_friends(4)
    rounds: List<List<Text>> = [
      ["Cy", "Di", "Ann", "Cy", "Bo"],
      ["Di", "Ann", "Bo", "Di", "Cy"],
      ["Ann", "Bo", "Cy", "Ann", "Di"],
      ["Bo", "Cy", "Di", "Bo", "Ann"],
    ]

    for number, subject in ["parrot", "newt", "yak", "emu"] {
      group.deal(subject)
      expect group.holders() == rounds[number]
      dealt = group.round_for(group.printer(:cyan)).subject else panic("a printer knows it")
      expect if number < 3 { dealt == subject } else { deck.has(dealt) and dealt != subject }
      group.lock_all()
      group.try_plate(:black, GuessText.of(dealt) else panic("a subject is short enough"))
    }

    group.add(group.ed)
    group.deal("gnu")
    expect group.holders() == ["Ann", "Bo", "Cy", "Di", "Ed"]
  })
}

test "unlocking or clearing one plate leaves the other as it is" with scenarios, test_tabs {
  play(() => {
    group = some_friends(4)
    group.deal("parrot")
    for ink in [Ink.cyan, :black] { group.lock(ink) }
    tab = group.cy.open_tab(group.address())
    expect tab.is_visible("Both of your plates are locked")
    expect group.cy.send(Server.home.my_games(none)).games[0].status == :playing
    tab.click(css("[role=tab]", text: "Black"))
    tab.click("Unlock black")
    wait(1s)
    tab.click("Clear")
    expect picture(tab, ".together")[0] == "CCC.C..."
    expect tab.texts(css(".lineup .badge")) == ["Locked", "Inking", "Inking", "Inking"]
  })
}

test "on a slow network, each stroke stays on the plate that it was made on"
    with scenarios, test_tabs {
  play(() => {
    (group, tab) = inking_cyan(friends: 3)
    tab.set_network(each(:late_request(5s), :lost_reply(1), :repeat(5s)))
    for name in ["A1", "B1", "Lock cyan"] { tab.click(name) }
    tab.click(css("[role=tab]", text: "Yellow"))
    for name in ["B1", "C1"] { tab.click(name) }
    expect picture(tab, ".together")[0] == "CgY....."
    tab.click("Lock yellow")
    wait(30s)
    shown = group.round_for(group.cy)
    expect shown.layers.map(it => it.plate.keys()) == [[0, 1], [1, 2]]
    expect shown.locked.cyan and shown.locked.yellow
  })
}
