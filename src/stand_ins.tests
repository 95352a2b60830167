import test_tabs { css }
import server/scenarios { TestClient, becomes_true, kill, start, wait }
import ../share/inks { Ink }
import ./dealing
import ./group {
  Group, clean_refusal, five_friends, magenta, only_host, our_rows, refusal, seven_friends,
  some_friends,
}
import ./guessing
import ./main { play }
import ./screens { menu_items, picture }
import ./players
import ./printing
import ./rounds

fn lock_all_of_seven(group: Group, flo: TestClient) {
  for ink in [Ink.cyan, :magenta, :yellow] { group.lock(ink) }
  flo.send(Server.printing.lock(group.id, 1, :black, Set.of([7])))
}

test "a printer goes, and another finishes the round with two plates" with scenarios {
  play(() => {
    group = five_friends()
    Group { id, ann, bo, cy, di, .. } = copy group
    group.deal("parrot")
    stroke = Server.printing.save(id, 1, :magenta, Set.of([8, 9, 10, 11, 12, 13]))
    di.send(stroke)
    for ink in [Ink.cyan, :yellow, :black] { group.lock(ink) }
    expect clean_refusal(() => group.hand_over(magenta, "Bo")) == "Bo is the guesser."
    for name in ["Ann", "Bo", "Cy", "Di", "Ed"] {
      expect clean_refusal(() => group.hand_over(:printer(:yellow), name))
        == "That plate is locked, so it stands."
    }

    expect refusal(() => cy.send(Server.stand_ins.hand_over(id, 1, magenta, 0, group.id_of("Cy"))))
      == only_host

    group.hand_over(magenta, "Cy")
    expect group.squares_seen_by(cy) == [(:cyan, [0, 1, 2, 4]), (:magenta, [])]
    expect group.round_for(cy).locked.cyan and not group.round_for(cy).locked.magenta
    expect our_rows().count(row => row.table == "plates") == 3
    expect refusal(() => di.send(stroke)) == "Only this round's printers can do that."
    expect group.inks_seen_by(di).is_empty() and group.round_for(di).subject is none
    expect group.shown().players.all(it => not it.is_sitting_out)
    di_id = group.id_of("Di")
    ann.send(Server.players.remove(id, di_id))
    expect refusal(() => ann.send(Server.stand_ins.hand_over(id, 1, magenta, 1, di_id)))
      == "They've left the game."

    cy.send(Server.printing.lock(id, 1, :magenta, Set.of([62, 63]), 1))
    bo.send(Server.guessing.show_plate(id, 1, :magenta))
    expect group.squares_seen_by(bo) == [(:magenta, [62, 63])]
    expect group.holders() == ["Cy", "Cy", "Ed", "Ann", "Bo"]
  })
}

test "a plate that's handed back is blank, and nobody gets a third" with scenarios {
  play(() => {
    group = five_friends()
    group.deal("parrot")
    group.di.send(Server.printing.save(group.id, 1, :magenta, Set.of([8])))
    expect clean_refusal(() => group.hand_over(magenta, "Di")) == "Di has that part already."
    group.hand_over(magenta, "Cy")
    group.cy.send(Server.printing.save(group.id, 1, :magenta, Set.of([9]), 1))
    expect clean_refusal(() => group.hand_over(:printer(:yellow), "Cy"))
      == "Cy has two plates already."
    group.sit_out("Di", true)
    expect clean_refusal(() => group.hand_over(magenta, "Di")) == "Di is sitting out."
    group.sit_out("Di", false)
    group.hand_over(magenta, "Di")
    expect group.squares_seen_by(group.di) == [(:magenta, [])]
    expect group.squares_seen_by(group.cy) == [(:cyan, [])]
  })
}

test "a printer who loses their first plate keeps their second, and has room for another"
    with scenarios {
  play(() => {
    group = five_friends()
    group.deal("parrot")
    group.hand_over(magenta, "Cy")
    group.cy.send(Server.printing.save(group.id, 1, :cyan, Set.of([1])))
    group.cy.send(Server.printing.save(group.id, 1, :magenta, Set.of([2]), 1))
    group.hand_over(:printer(:cyan), "Ann")
    group.hand_over(:printer(:yellow), "Cy")
    expect group.squares_seen_by(group.cy) == [(:magenta, [2]), (:yellow, [])]
    expect group.squares_seen_by(group.ann) == [(:cyan, []), (:black, [])]
  })
}

test "a stand-in goes on guessing from where the guesser left off" with scenarios {
  play(() => {
    (group, flo, gus) = seven_friends()
    id = group.id
    group.deal("parrot")
    lock_all_of_seven(group, flo)
    group.try_plate(:cyan, "fence")
    group.bo.send(Server.guessing.show_plate(id, 1, :yellow))
    expect clean_refusal(() => group.hand_over(:guesser, "Cy"))
      == "Cy has had a plate, and knows the subject."
    expect clean_refusal(() => group.hand_over(:guesser, "Ann")) == "Ann entered the subject."

    group.hand_over(:guesser, "Gus")
    expect group.inks_seen_by(gus) == [:cyan, :yellow] and group.round_for(gus).subject is none
    expect group.round_for(gus).turns[0].guess?.text == "fence"
    expect refusal(() => gus.send(Server.guessing.show_plate(id, 1, :black)))
      == "Guess or pass before you reveal another plate."
    guess = Server.guessing.guess(id, 1, 2, "parrot")
    expect refusal(() => group.bo.send(guess)) == "Only this round's guesser can do that."
    gus.send(guess)
    expect group.bo.send(Server.rounds.gallery(id)).map(it => (copy it.guesser, it.points))
      == [("Gus", 3)]
    expect group.inks_seen_by(gus) == [:cyan, :yellow] and group.inks_seen_by(group.bo) == Ink.all

    for part in seats.all_parts {
      expect clean_refusal(() => group.hand_over(part, "Bo")) == "That round is over."
    }

    group.deal("snail")
    expect group.holders()[4] == "Bo"
  })
}

test "someone who has had a plate never guesses, even after leaving or a restart" with scenarios {
  play(() => {
    (group, flo, gus) = seven_friends()
    id = group.id
    group.deal("parrot")
    group.hand_over(magenta, "Gus")
    expect group.round_for(gus).subject == "parrot"
    group.di.send(Server.players.leave(id))
    group.add(group.di)
    expect clean_refusal(() => group.hand_over(:guesser, "Di"))
      == "Di has had a plate, and knows the subject."
    kill()
    start([])
    expect clean_refusal(() => group.hand_over(:guesser, "Di"))
      == "Di has had a plate, and knows the subject."

    for ink in [Ink.cyan, :yellow] { group.lock(ink) }
    flo.send(Server.printing.lock(id, 1, :black, Set.of([7])))
    gus.send(Server.printing.lock(id, 1, :magenta, Set.of([8]), 1))
    group.try_plate(:cyan, "macaw")
    expect group.inks_seen_by(group.di) == [:cyan]
    counting = Server.guessing.count_guess(id, 1, 0)
    expect refusal(() => group.di.send(counting)) == "Only this round's printers can do that."
    gus.send(counting)
    expect group.shown().score.points == 4
  })
}

test "the host can take over the guessing of a subject from the deck, until she has seen it"
    with scenarios {
  play(() => {
    (group, _, _) = seven_friends()
    group.ann.send(Server.dealing.deal(group.id, 1))
    group.hand_over(:guesser, "Ann")
    expect group.holders()[4] == "Ann" and group.round_for(group.ann).subject is none

    group.hand_over(:guesser, "Bo")
    group.hand_over(magenta, "Ann")
    group.hand_over(magenta, "Di")
    expect clean_refusal(() => group.hand_over(:guesser, "Ann"))
      == "Ann has had a plate, and knows the subject."
  })
}

test "no part is handed over in a scrapped round, or to a host who is sitting out" with scenarios {
  play(() => {
    group = five_friends()
    group.deal("parrot")
    group.sit_out("Ann", true)
    expect clean_refusal(() => group.hand_over(magenta, "Ann")) == "Ann is sitting out."
    group.ann.send(Server.dealing.scrap(group.id, 1))
    expect clean_refusal(() => group.hand_over(magenta, "Cy"))
      == "The host has scrapped that round."
  })
}

// ## Through the page

test "only the host is offered a hand-over, and only to those who may take the part"
    with scenarios, test_tabs {
  play(() => {
    (group, _, _) = seven_friends()
    group.deal("parrot")
    group.lock(:yellow)
    group.hand_over(:printer(:black), "Cy")
    host = group.ann.open_tab(group.address())
    expect host.texts(css(".offer")) == ["Cyan", "Magenta", "Black", "Guessing"]
    wait(1s)
    expect menu_items(host, "Hand over magenta") == ["Take it myself", "To Ed", "To Flo", "To Gus"]
    wait(1s)
    expect menu_items(host, "Hand over the guessing") == ["To Gus"]

    group.sit_out("Gus", true)
    wait(1s)
    expect menu_items(host, "Hand over cyan") == ["Take it myself", "To Di", "To Ed", "To Flo"]
    expect host.texts(css(".offer")) == ["Cyan", "Magenta", "Black"]
    expect group.round_for(group.cy).offers.is_empty()
    expect not group.cy.open_tab(group.address()).is_visible("Hand over a part")
    group.ann.send(Server.dealing.scrap(group.id, 1))
    expect becomes_true(1s, () => not host.is_visible("Hand over a part"))
  })
}

test "among three, nobody can stand in until a friend joins" with scenarios, test_tabs {
  play(() => {
    group = some_friends(3)
    group.deal("parrot")
    (host, cy) = (group.ann.open_tab(group.address()), group.cy.open_tab(group.address()))
    expect host.is_visible("Nobody is free to stand in. A friend who joins now could.")
    group.add(group.di)
    wait(1s)
    expect menu_items(host, "Hand over cyan") == ["To Di"]

    group.hand_over(:printer(:cyan), "Di")
    expect becomes_true(1s, () => cy.is_visible("Your part was handed over. Di has cyan now."))
    cy.click("A1")
    expect cy.is_visible("Round 1 · Yellow printer")
    expect group.squares_seen_by(group.cy) == [(:yellow, [0])]
  })
}

test "the host confirms a hand-over, and every open page follows it" with scenarios, test_tabs {
  play(() => {
    (group, _, gus) = seven_friends()
    group.deal("parrot")
    [host, guesser, di, stand_in] = [copy group.ann, copy group.bo, copy group.di, gus].map(
      friend => friend.open_tab(group.address())
    ) else panic("there are four")
    di.click("A1")
    for answer in ["Cancel", "Hand it over"] {
      expect group.squares_seen_by(group.di) == [(:magenta, [0])]
      for press in ["Hand over magenta", "To Gus"] { host.click(press) }
      expect host.is_visible("Hand magenta from Di to Gus?")
      host.click(answer)
      wait(1s)
    }

    expect stand_in.is_visible("Print “parrot”") and stand_in.is_visible("15 squares left")
    expect di.is_visible("Your part was handed over. Gus has magenta now.")
    expect di.is_visible("Round 1 · Watching") and not di.screen().contains("parrot")
    expect guesser.texts(css(".seat span")) == ["Cy", "Gus", "Ed", "Flo", "You"]
    expect guesser.count(css(".alert")) == 0

    stand_in.click("H1")
    stand_in.click("Lock my plate")
    expect group.squares_seen_by(gus) == [(:magenta, [7])] and group.round_for(gus).locked.magenta
  })
}

test "the guessing moves from one open page to another" with scenarios, test_tabs {
  play(() => {
    (group, flo, gus) = seven_friends()
    group.deal("parrot")
    lock_all_of_seven(group, flo)
    group.bo.send(Server.guessing.show_plate(group.id, 1, :cyan))
    (bo, stand_in) = (group.bo.open_tab(group.address()), gus.open_tab(group.address()))
    host = group.ann.open_tab(group.address())
    for press in ["Hand over the guessing", "To Gus", "Hand it over"] { host.click(press) }
    wait(1s)
    expect bo.is_visible("Your part was handed over. Gus has the guessing now.")
    expect not bo.is_visible("Your guess") and picture(stand_in, ".round .paper")[0] == "CCC.C..."
    stand_in.type("Your guess", "parrot")
    stand_in.click("Guess")
    expect becomes_true(1s, () => host.is_visible("4 points · Gus guessing"))
  })
}

test "a hand-over is refused if the part moves while the host is being asked"
    with scenarios, test_tabs {
  play(() => {
    group = five_friends()
    group.deal("parrot")
    host = group.ann.open_tab(group.address())
    for press in ["Hand over magenta", "To Ed"] { host.click(press) }
    group.hand_over(magenta, "Cy")
    wait(2s)
    host.click("Hand it over")
    expect host.has_text(css("body"), "That part has changed hands since. Have another look.")
    expect group.holders()[1] == "Cy"
  })
}
