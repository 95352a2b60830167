// What happens between players: acting at once, screens that are out of date, lost replies and
// restarts.
import tasks
import test_tabs { css }
import server/scenarios { becomes_true, kill, power_loss, start, wait }
import ../share/inks { Ink }
import ./account { joined }
import ./dealing
import ./games
import ./group {
  Group, clean_refusal, five_friends, guest, inking_cyan, magenta, only_host, refusal,
}
import ./guessing
import ./main { play }
import ./screens { picture }
import ./players
import ./printing
import ./stand_ins
import ./subjects

test "four printers lock at the same moment, and every plate is kept" with scenarios {
  play(() => {
    group = five_friends()
    group.deal("parrot")
    printers = Ink.all.map(ink => group.printer(ink))
    simulate(only: [], () => {
      _ = tasks.map_index(
        4,
        i => printers[i].send(Server.printing.lock(group.id, 1, Ink.all[i], Set.of([i]))),
      )
    })

    shown = group.round_for(group.ann)
    expect shown.stage == :guessing
    expect shown.layers.map(layer => layer.plate.keys()) == [[0], [1], [2], [3]]
  })
}

test "a printer who unlocks as the last one locks doesn't get a look" with scenarios {
  play(() => {
    group = five_friends()
    group.deal("parrot")
    for ink in [Ink.cyan, :magenta, :yellow] { group.lock(ink) }
    simulate(only: [], () => {
      (unlocking, _) = tasks.all(
        () => refusal(() => group.cy.send(Server.printing.unlock(group.id, 1, :cyan))),
        () => group.ann.send(Server.printing.lock(group.id, 1, :black, Set.of([0]))),
      )
      expect group.inks_seen_by(group.cy).size == if unlocking == "" { 1 } else { 4 }
    })
  })
}

test "a guesser who sends everything at once gets one plate and one guess" with scenarios {
  play(() => {
    group = five_friends()
    group.deal("parrot")
    group.lock_all()
    simulate(only: [], () => {
      _ = tasks.map_index(
        4,
        i => group.bo.post_call(Server.guessing.show_plate(group.id, 1, Ink.all[i])),
      )
      _ = tasks.map_index(4, _ => group.bo.post_call(Server.guessing.guess(group.id, 1, 1, "cat")))
    })

    shown = group.round_for(group.bo)
    expect shown.layers.size == 1 and shown.turns.count(turn => turn.guess is not none) == 1
  })
}

test "two deals at once use one subject, and two newcomers can't share the last place"
    with scenarios {
  play(() => {
    group = five_friends()
    code = group.shown().code
    for number in 6..=11 { _ = guest("guest{number}", code) }
    group.enter(group.ann, ["newt", "yak"])
    newcomers = [joined("Flo"), joined("Gus")]
    simulate(only: [], () => {
      _ = tasks.map_index(2, i => {
        _ = newcomers[i].post_call(Server.players.join(code))
        group.ann.post_call(Server.dealing.deal(group.id, 1))
      })
    })

    expect group.shown().players.size == 12
    expect group.waiting(group.ann) == ["yak"]
  })
}

test "a near miss that's counted as the host finishes is in the final score, or is refused"
    with scenarios {
  play(() => {
    group = five_friends()
    group.deal("parrot")
    group.lock_all()
    group.try_plate(:cyan, "fence")
    group.try_plate(:black, "parrot")
    simulate(only: [], () => {
      (counting, final_points) = tasks.all(
        () => refusal(() => group.cy.send(Server.guessing.count_guess(group.id, 1, 0))),
        () => {
          group.ann.send(Server.games.set_finished(group.id, true))
          group.shown().score.points
        },
      )
      expect final_points == if counting == "" { 4 } else { 3 }
      expect group.shown().score.points == final_points
    })
  })
}

test "a guess from an out-of-date screen doesn't use up the next turn" with scenarios, test_tabs {
  play(() => {
    group = five_friends()
    group.deal("parrot")
    group.lock_all()
    group.bo.send(Server.guessing.show_plate(group.id, 1, :black))
    tab = group.bo.open_tab(group.address())
    tab.type("Your guess", "fence")
    tab.set_network(:late_request(1s))
    tab.click("Guess")

    // Meanwhile, on the guesser's other device, the game moves on.
    group.bo.send(Server.guessing.pass(group.id, 1, 1))
    group.bo.send(Server.guessing.show_plate(group.id, 1, :cyan))
    told = "Another plate has been revealed. Have a look, and then guess."
    expect becomes_true(5s, () => tab.has_text(css("body"), told))
    expect group.round_for(group.bo).awaits_guess
  })
}

test "a stroke that arrives after the round was scrapped doesn't reach the next" with scenarios {
  play(() => {
    group = five_friends()
    group.deal("parrot")
    group.ann.send(Server.dealing.scrap(group.id, 1))
    group.deal("snail")
    expect refusal(() => group.cy.send(Server.printing.save(group.id, 1, :cyan, Set.of([7]))))
      == "The host has scrapped that round."
    expect group.cyan_squares().is_empty()
  })
}

test "a stroke that's still on its way isn't inked onto the next round's plate"
    with scenarios, test_tabs {
  play(() => {
    (group, tab) = inking_cyan()
    tab.set_network(:late_request(1s))
    for name in ["A1", "B1"] { tab.click(name) }
    group.ann.send(Server.dealing.scrap(group.id, 1))
    group.deal("snail")
    tab.set_network(:lost_request(4))
    expect becomes_true(5s, () => tab.is_visible("Print “snail”"))
    wait(1s)
    tab.click("H8")
    wait(30s)
    expect group.cyan_squares() == [63]
  })
}

test "a new plate is blank and can be inked, whatever is still on its way for another"
    with scenarios, test_tabs {
  set_time_limit(120s)
  play(() => {
    (group, tab) = inking_cyan()
    tab.set_network(:late_request(1s))
    for press in ["A1", each("B1", "Clear", "Lock my plate")] { tab.click(press) }
    group.ann.send(Server.dealing.scrap(group.id, 1))
    group.deal("snail")
    tab.set_network(each(:ok, :lost_request(4), :lost_reply(4), :late_reply(3s)))
    expect becomes_true(20s, () => tab.is_visible("Print “snail”"))
    for _ in 0..10 {
      expect tab.is_visible("15 squares left")
      expect not tab.is_disabled("A1")
      wait(1s)
    }
  })
}

test "a deal or a guess whose reply is lost is made once" with scenarios, test_tabs {
  play(() => {
    group = five_friends()
    group.enter(group.ann, ["newt", "yak"])
    host = group.ann.open_tab(group.address())
    host.set_network(:lost_reply(1))
    host.click("Deal round 1")
    wait(15s)
    expect host.is_visible("Print “newt”") and host.texts(css(".subjects span")) == ["yak"]
    expect not host.has_text(css("body"), "dealt already")

    group.lock_all()
    guesser = group.bo.open_tab(group.address())
    guesser.click("Reveal black")
    guesser.type("Your guess", "fence")
    guesser.set_network(:lost_reply(1))
    guesser.click("Guess")
    wait(15s)
    expect guesser.texts(css(".turns p"))[..2] == ["fence", "from 2 plates"]
  })
}

test "a round goes on after a restart, or a week later" with scenarios, test_tabs {
  play(() => {
    group = five_friends()
    group.deal("parrot")
    group.lock(:cyan)
    kill()
    start([])
    for ink in [Ink.magenta, :yellow, :black] { group.lock(ink) }
    group.try_plate(:cyan, "wave")
    power_loss()
    start([])
    wait(168h, jumps: 10)

    tab = group.bo.open_tab(group.address())
    tab.click("Reveal yellow")
    expect picture(tab, ".round .paper")[0] == "gCgYC.Y."
    tab.type("Your guess", "parrot")
    tab.click("Guess")
    expect tab.texts(css(".points")) == ["3 points"]
  })
}

// ## Stand-ins

test "a plate that's locked as it's handed over either stands, or starts blank" with scenarios {
  play(() => {
    group = five_friends()
    group.deal("parrot")
    handing = Server.stand_ins.hand_over(group.id, 1, magenta, 0, group.id_of("Cy"))
    simulate(only: [], () => {
      (told_di, told_ann) = tasks.all(
        () => refusal(() => group.di.send(Server.printing.lock(group.id, 1, :magenta, Set.of([
          5,
        ])))),
        () => refusal(() => group.ann.send(handing)),
      )
      (di, cy) = (group.round_for(group.di), group.round_for(group.cy))
      if told_di == "" {
        expect told_ann == "That plate is locked, so it stands." and di.locked.magenta
        expect di.layers.map(it => it.plate.keys()) == [[5]] and cy.layers.size == 1
      } else {
        expect told_ann == "" and not cy.locked.magenta and di.layers.is_empty()
        expect cy.layers.map(it => it.plate.size) == [0, 0]
      }
    })
  })
}

test "two hand-overs at once can't give anyone a third plate" with scenarios {
  play(() => {
    group = five_friends()
    group.deal("parrot")
    requests = [Ink.magenta, :yellow].map(ink => {
      group.ann.new_call(
        Server.stand_ins.hand_over(group.id, 1, :printer(ink), 0, group.id_of("Cy"))
      )
    })

    simulate(only: [], () => {
      expect tasks.map_index(2, i => requests[i].send().status()).sorted() == [200, 400]
      expect group.round_for(group.cy).layers.size == 2
    })
  })
}

test "a hand-over from an out-of-date screen is refused, but only for the part that has moved"
    with scenarios {
  play(() => {
    group = five_friends()
    group.deal("parrot")
    (ed_id, is_back) = (group.id_of("Ed"), each(false, true))
    group.hand_over(magenta, "Cy")
    if is_back { group.hand_over(magenta, "Di") }
    printer = group.printer(:magenta)
    printer.send(
      Server.printing.save(group.id, 1, :magenta, Set.of([5]), if is_back { 2 } else { 1 })
    )

    out_of_date = Server.stand_ins.hand_over(group.id, 1, magenta, 0, ed_id)
    expect clean_refusal(() => group.ann.send(out_of_date))
      == "That part has changed hands since. Have another look."
    expect group.round_for(printer).layers.last()?.plate.keys() == [5]
    group.ann.send(Server.stand_ins.hand_over(group.id, 1, :printer(:black), 0, ed_id))
  })
}

test "a late stroke or lock doesn't bring back the squares of a plate that was handed back"
    with scenarios, test_tabs {
  set_time_limit(120s)
  play(() => {
    group = five_friends()
    group.deal("parrot")
    tab = group.di.open_tab(group.address())
    tab.click("A1")
    tab.set_network(:late_request(5s), only: "/_calls/printing")
    tab.click(each("B1", "Lock my plate"))
    for name in ["Cy", "Di"] { group.hand_over(magenta, name) }
    expect becomes_true(2s, () => tab.is_visible("15 squares left") and tab.is_enabled("H8"))

    tab.click("H8")
    wait(30s)
    shown = group.round_for(group.di)
    expect shown.layers[0].plate.keys() == [63] and not shown.locked.magenta
  })
}

// ## Passing a game on

test "a game that's passed to two players at once gets one of them as its host" with scenarios {
  play(() => {
    group = five_friends()
    names = ["Bo", "Cy"]
    ids = names.map(name => group.id_of(name))
    simulate(only: [], () => {
      told = tasks.map_index(
        2,
        i => refusal(() => group.ann.send(Server.players.make_host(group.id, ids[i]))),
      )
      expect told.sorted() == ["", only_host]
      expect group.hosts() == [names[if told[0] == "" { 0 } else { 1 }]]
    })
  })
}

test "a player who leaves as they're made the host is either the host or gone" with scenarios {
  play(() => {
    group = five_friends()
    bo_id = group.id_of("Bo")
    simulate(only: [], () => {
      (passing, leaving) = tasks.all(
        () => refusal(() => group.ann.send(Server.players.make_host(group.id, bo_id))),
        () => refusal(() => group.bo.send(Server.players.leave(group.id))),
      )
      if passing == "" {
        expect group.hosts() == ["Bo"] and leaving == "The host can't leave their own game."
      } else {
        expect group.hosts() == ["Ann"] and group.shown().players.size == 4
        expect leaving == "" and passing == "They've left the game."
      }
    })
  })
}

test "a subject that's entered as the game is passed on is refused, or kept from its author"
    with scenarios {
  play(() => {
    group = five_friends()
    Group { id, ann, cy, .. } = copy group
    cy_id = group.id_of("Cy")
    simulate(only: [], () => {
      (entering, _) = tasks.all(
        () => refusal(() => ann.send(Server.subjects.add(id, "okapi"))),
        () => ann.send(Server.players.make_host(id, cy_id)),
      )
      cy.send(Server.dealing.deal(id, 1))
      expect group.holders()[4] == "Ann" and group.round_for(cy).subject != "okapi"
      expect cy.send(Server.subjects.list(id)).size == if entering == "" { 1 } else { 0 }
    })
  })
}

test "a game isn't passed on twice when the reply is lost, even if it has come back"
    with scenarios, test_tabs {
  play(() => {
    group = five_friends()
    tab = group.ann.open_tab(group.address())
    for press in ["Options for Bo", "Make host"] { tab.click(press) }
    tab.set_network(:lost_reply(1))
    tab.click("Pass it on")
    expect group.hosts() == ["Bo"]
    group.make_host(group.bo, "Ann")
    wait(1m)
    expect group.hosts() == ["Ann"] and tab.is_visible("Deal round 1")
  })
}
