// The host makes another player the host.
import test_tabs { BrowserTab, css }
import server/scenarios { TestClient, becomes_true, kill, start, wait }
import ../share/inks { Ink }
import ./dealing
import ./deck
import ./games
import ./guessing
import ./group {
  Group, clean_refusal, five_friends, only_host, refusal, seven_friends, some_friends,
}
import ./main { play }
import ./players
import ./printing
import ./rounds
import ./screens { menu_items }
import ./stand_ins
import ./subjects
import ./wording { Subject }

const host_stays = "The host can't leave their own game."

test "the host passes the game on and goes home, and the rest play on" with scenarios {
  play(() => {
    group = five_friends()
    Group { id, ann, cy, .. } = copy group
    group.enter(ann, ["parrot", "owl", "boat"])
    ann.send(Server.dealing.deal(id, 1))
    group.lock_all()
    group.try_plate(:cyan, "parrot")
    (code, gallery) = (group.shown().code, cy.send(Server.rounds.gallery(id)))
    group.make_host(ann, "Cy")
    ann.send(Server.players.leave(id))

    shown = cy.send(Server.games.show(id))
    expect group.waiting(cy) == ["owl", "boat"] and shown.score.points == 4 and shown.code == code
    expect cy.send(Server.rounds.gallery(id)) == gallery and gallery[0].subject == "parrot"
    cy.send(Server.dealing.deal(id, 2))
    round = group.round_for(cy)
    expect round.lineup.guesser == "Di" and round.subject == "owl"
    expect round.lineup.printers.map(it => copy it.name) == ["Ed", "Cy", "Bo", "Ed"]
  })
}

test "a round goes on under a new host, who sees no more of it than before" with scenarios {
  play(() => {
    group = five_friends()
    Group { id, ann, di, .. } = copy group
    group.deal("parrot")
    group.lock(:cyan)
    ann.send(Server.printing.save(id, 1, :black, Set.of([8, 9, 10, 11, 12, 13])))
    group.make_host(ann, "Di")
    expect group.round_for(di).locked.cyan and group.inks_seen_by(di) == [:magenta]
    expect group.squares_seen_by(ann) == [(:black, [8, 9, 10, 11, 12, 13])]

    expect refusal(() => { _ = group.waiting(ann) }) == only_host
    expect refusal(() => ann.send(Server.dealing.scrap(id, 1))) == only_host
    expect refusal(() => ann.send(Server.players.replace_code(id))) == only_host
    expect refusal(() => group.hand_over(:printer(:black), "Ed")) == only_host
    expect refusal(() => ann.send(Server.players.leave(id)))
      == "Ann has a part in this round. Finish or scrap it first."
    di.send(Server.stand_ins.hand_over(id, 1, :printer(:black), 0, group.id_of("Ed")))
    ann.send(Server.players.leave(id))
  })
}

test "only the host passes a game on, to another of its players, and not while it's finished"
    with scenarios {
  play(() => {
    group = five_friends()
    Group { id, ann, bo, di, ed, .. } = copy group
    for name in ["Bo", "Cy"] {
      expect clean_refusal(() => group.make_host(bo, name)) == only_host
    }

    expect clean_refusal(() => group.make_host(ann, "Ann")) == "You're the host already."
    (di_id, ed_id) = (group.id_of("Di"), group.id_of("Ed"))
    di.send(Server.players.leave(id))
    expect clean_refusal(() => ann.send(Server.players.make_host(id, di_id)))
      == "They've left the game."
    expect clean_refusal(() => di.send(Server.players.make_host(id, di_id)))
      == "You aren't in that game. Ask its host for an invitation."
    ann.send(Server.games.set_finished(id, true))
    expect clean_refusal(() => ann.send(Server.players.make_host(id, ed_id)))
      == "This game has finished."

    ann.send(Server.games.set_finished(id, false))
    ed.send(Server.players.set_sitting_out(id, ed_id, true))
    group.make_host(ann, "Ed")
    expect group.hosts() == ["Ed"]
    expect group.shown().players.map(it => it.is_sitting_out) == [false, false, false, true]
    expect refusal(() => ed.send(Server.players.leave(id))) == host_stays
  })
}

test "the new host adds to the list and removes from it, and it can be passed back" with scenarios {
  play(() => {
    group = five_friends()
    Group { id, ann, cy, .. } = copy group
    group.enter(ann, ["parrot", "owl", "boat"])
    group.make_host(ann, "Cy")
    owl_id = copy cy.send(Server.subjects.list(id))[1].id
    expect refusal(() => ann.send(Server.subjects.remove(id, owl_id))) == only_host
    expect refusal(() => group.enter(ann, ["kite"])) == only_host
    expect refusal(() => group.enter(cy, ["Boats"])) == "That's on your list already."
    cy.send(Server.subjects.remove(id, owl_id))
    group.enter(cy, ["kite"])
    group.make_host(cy, "Ann")
    expect group.waiting(ann) == ["parrot", "boat", "kite"]
  })
}

// ## Nobody guesses a subject that they know
// "okapi", "newt" and "yak" aren't in the deck.

// Returns who would have guessed, and what. The round is scrapped, so it doesn't use up their turn.
fn try_deal(group: Group, host: TestClient) -> (Text, Text) {
  number = group.shown().next?.number else panic("no round is in play")
  host.send(Server.dealing.deal(group.id, number))
  host.send(Server.dealing.scrap(group.id, number))
  round = group.round_for(host)
  (copy round.lineup.guesser, round.subject else "")
}

fn is_dealt_a_surprise(group: Group, host: TestClient, name: Str) -> Bool {
  (guesser, subject) = try_deal(group, host)
  guesser == name and Subject.of(subject) is some(dealt) and deck.has(dealt)
}

test "an old host is dealt a surprise in place of her own subject, even after leaving or a restart"
    with scenarios {
  play(() => {
    group = five_friends()
    Group { id, ann, cy, .. } = copy group
    group.enter(ann, ["okapi"])
    group.make_host(ann, "Cy")
    group.enter(cy, ["newt"])
    if each(false, true) {
      code = group.shown().code
      ann.send(Server.players.leave(id))
      kill()
      start([])
      _ = ann.send(Server.players.join(code))

      // She's next again once the others have come back after her.
      for friend in [copy group.bo, copy group.di, copy group.ed] {
        friend.send(Server.players.leave(id))
        group.add(friend)
      }
    }

    (guesser, subject) = try_deal(group, cy)
    expect guesser == "Ann" and subject is not "okapi" | "newt"
    expect group.waiting(cy) == ["okapi", "newt"]

    cy.send(Server.subjects.remove(id, cy.send(Server.subjects.list(id))[0].id))
    expect try_deal(group, cy) == ("Ann", "newt")
  })
}

test "nor is someone dealt a subject that they only saw while they were the host" with scenarios {
  play(() => {
    group = five_friends()
    group.enter(group.ann, ["okapi"])
    group.make_host(group.ann, "Bo")
    group.make_host(group.bo, "Ann")
    (guesser, subject) = try_deal(group, group.ann)
    expect guesser == "Bo" and subject != "okapi"
    group.sit_out("Bo", true)
    expect try_deal(group, group.ann) == ("Cy", "okapi")

    group.sit_out("Bo", false)
    group.enter(group.ann, ["yak"])
    expect try_deal(group, group.ann) == ("Bo", "yak")
  })
}

test "a subject that's removed and entered again is new, even to whoever first entered it"
    with scenarios {
  play(() => {
    group = five_friends()
    Group { id, ann, cy, .. } = copy group
    group.enter(ann, ["okapi", "newt"])
    group.make_host(ann, "Cy")
    [okapi, newt] = cy.send(Server.subjects.list(id)) else panic("two are waiting")
    cy.send(Server.subjects.remove(id, okapi.id))
    group.enter(cy, ["okapi"])
    expect clean_refusal(() => cy.send(Server.subjects.remove(id, okapi.id)))
      == "That subject has already been dealt or removed."
    expect group.waiting(cy) == ["newt", "okapi"]

    expect is_dealt_a_surprise(group, cy, "Ann") and group.waiting(cy) == ["newt", "okapi"]
    cy.send(Server.subjects.remove(id, newt.id))
    expect try_deal(group, cy) == ("Ann", "okapi")
  })
}

test "a past host knows only what waited in their time, however often the game is passed on"
    with scenarios {
  play(() => {
    group = five_friends()
    Group { id, ann, bo, cy, .. } = copy group
    group.make_host(ann, "Bo")
    group.make_host(bo, "Cy")
    group.enter(cy, ["okapi"])
    group.make_host(cy, "Ann")
    group.make_host(ann, "Cy")
    kill()
    start([])
    expect is_dealt_a_surprise(group, cy, "Ann")
    cy.send(Server.players.set_sitting_out(id, group.id_of("Ann"), true))
    expect try_deal(group, cy) == ("Bo", "okapi")
  })
}

test "the guessing isn't handed to a past host who knows the subject, but a new host may take it"
    with scenarios {
  play(() => {
    (group, flo, gus) = seven_friends()
    Group { id, ann, .. } = copy group
    for name in ["Ann", "Flo", "Gus"] { group.sit_out(name, true) }
    group.enter(ann, ["okapi"])
    group.make_host(ann, "Flo")
    flo.send(Server.dealing.deal(id, 1))
    for name in ["Ann", "Flo", "Gus"] {
      flo.send(Server.players.set_sitting_out(id, group.id_of(name), false))
    }

    group.make_host(flo, "Gus")
    offer = group.round_for(gus).offers.first_where(it => it.part is :guesser)
    expect offer?.stand_ins.map(it => copy it.name) == some(["Gus"])
    told = ["Ann", "Flo", "Gus"].map(name => refusal(() => {
      gus.send(Server.stand_ins.hand_over(id, 1, :guesser, 0, group.id_of(name)))
    }))

    expect told == ["Ann entered the subject.", "Flo saw the subject while hosting.", ""]
    expect group.round_for(gus).subject is none and group.waiting(gus).is_empty()
  })
}

test "a guesser who is made the host goes on guessing, and isn't shown the subject" with scenarios {
  play(() => {
    group = five_friends()
    group.deal("okapi")
    group.lock_all()
    group.make_host(group.ann, "Bo")
    expect group.round_for(group.bo).subject is none and group.inks_seen_by(group.bo).is_empty()
    group.enter(group.bo, ["okapi"])  // A refusal would give it away.
    group.try_plate(:cyan, "okapi")
    expect group.shown().score.points == 4
  })
}

// ## Through the page

fn shows_host(tab: BrowserTab, name: Str) -> Bool {
  badged = tab.texts(css(".players li")).filter(row => row.contains("Host"))
  badged.size == 1 and badged[0].contains(name)
}

fn host_controls(tab: BrowserTab) -> Int {
  ["Deal round 1", "New subject", "New code", "Finish the game", "Options for Di"].count(
    it => tab.is_visible(it)
  )
}

// The plates are left blank, and the guesser passes on all four.
fn play_round(group: Group, friends: [TestClient], number: Int) {
  for friend in friends {
    for ink in group.round_for(friend).lineup.my_inks {
      friend.send(Server.printing.lock(group.id, number, ink, Set()))
    }
  }

  for friend in friends {
    if not group.round_for(friend).lineup.am_guesser { continue }
    for seen, ink in Ink.all {
      friend.send(Server.guessing.show_plate(group.id, number, ink))
      friend.send(Server.guessing.pass(group.id, number, seen + 1))
    }
  }
}

test "the host confirms passing it on, every open page follows, and the new host guesses last"
    with scenarios, test_tabs {
  play(() => {
    group = some_friends(4)
    friends = group.everyone()[..4]
    [ann, bo, cy] =
      friends[..3].map(it => it.open_tab(group.address())) else panic("there are three")
    invited = group.ed.open_tab("/join/{group.shown().code}")
    for answer in ["Cancel", "Pass it on"] {
      expect shows_host(cy, "Ann") and (host_controls(ann), host_controls(bo)) == (5, 0)
      for press in ["Options for Bo", "Make host"] { ann.click(press) }
      expect ann.is_visible("Make Bo the host?")
      ann.click(answer)
      wait(1s)
    }

    expect (host_controls(ann), host_controls(bo)) == (0, 5)
    for tab in [copy ann, copy bo, copy cy] {
      expect shows_host(tab, "Bo") and tab.texts(css(".players .name")) == ["Ann", "Bo", "Cy", "Di"]
      expect not tab.screen().contains(only_host)
    }

    expect invited.is_visible("Bo is hosting, and 4 players have joined.")
    expect menu_items(ann, "Options for Ann") == ["Sit out", "Leave the game"]
      and menu_items(bo, "Options for Bo") == ["Sit out"]
    for played, guesser in ["Ann", "Cy", "Di", "Bo"] {
      bo.click("Deal round {played + 1}")
      expect group.holders()[4] == guesser
      play_round(group, friends, played + 1)
      wait(1s)
    }

    for press in ["Options for Ann", "Make host", "Pass it on"] { bo.click(press) }
    expect becomes_true(1s, () => shows_host(cy, "Ann") and ann.is_visible("Deal round 5"))
  })
}

test "only the host's page offers it, and not while the game is finished"
    with scenarios, test_tabs {
  play(() => {
    group = five_friends()
    (ann, bo) = (group.ann.open_tab(group.address()), group.bo.open_tab(group.address()))
    expect menu_items(bo, "Options for Bo") == ["Sit out", "Leave the game"]
      and not bo.is_visible("Options for Cy")
    expect menu_items(ann, "Options for Ann") == ["Sit out"]
    expect menu_items(ann, "Options for Ed") == ["Sit out", "Make host", "Remove from the game"]
    ann.click("Finish the game")
    expect menu_items(ann, "Options for Ed") == ["Sit out", "Remove from the game"]
  })
}

test "the waiting subjects move from one open page to the other" with scenarios, test_tabs {
  play(() => {
    group = five_friends()
    group.enter(group.ann, ["okapi", "newt"])
    (ann, cy) = (group.ann.open_tab(group.address()), group.cy.open_tab(group.address()))
    group.make_host(group.ann, "Cy")
    expect becomes_true(1s, () => cy.texts(css(".subjects span")) == ["okapi", "newt"])
    cy.type("New subject", "walrus")
    cy.click("Add")
    wait(1s)
    expect cy.texts(css(".subjects span")) == ["okapi", "newt", "walrus"]
    expect not ann.screen().contains("okapi") and not ann.received_text().contains("walrus")
  })
}

test "a host's move from the old host's out-of-date screen is refused" with scenarios, test_tabs {
  play(() => {
    group = five_friends()
    ann = group.ann.open_tab(group.address())
    ann.set_network(:late_request(2s))
    for press in each<List<Text>>(["Deal round 1"], ["Options for Di", "Make host", "Pass it on"]) {
      ann.click(press)
    }

    // Meanwhile, on her other device:
    group.make_host(group.ann, "Cy")
    expect becomes_true(5s, () => ann.has_text(css("body"), only_host))
    expect group.hosts() == ["Cy"] and group.shown().latest is none
  })
}
