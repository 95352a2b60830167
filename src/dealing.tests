import test_tabs { css }
import server/scenarios { becomes_true }
import ./group { Group, five_friends, guest, only_host, refusal, some_friends }
import ./main { play }
import ./players
import ./rounds { Lineup }
import ./subjects
import ./games

test "the four printers get the host's first subject, and nobody else does" with scenarios {
  play(() => {
    group = five_friends()
    flo = guest("Flo", group.shown().code)
    group.deal("parrot")
    expect group.round_for(group.ann).lineup is Lineup { my_inks: [], am_guesser: false, .. }
    for printer in [copy group.cy, copy group.di, copy group.ed, flo] {
      expect group.round_for(printer).subject == "parrot"
    }

    expect group.round_for(each(copy group.ann, copy group.bo)).subject is none
    expect group.ann.send(Server.subjects.list(group.id)).is_empty()
  })
}

test "those who are sitting out aren't dealt in" with scenarios {
  play(() => {
    group = five_friends()
    for name in ["Cy", "Di", "Ed"] { group.sit_out(name, true) }
    expect refusal(() => group.ann.send(Server.dealing.deal(group.id, 1)))
      == "A round takes three players who aren't sitting out."
    group.sit_out("Ed", false)
    group.deal("parrot")
    expect group.holders() == ["Ed", "Ann", "Ed", "Ann", "Bo"]
  })
}

test "only the host deals and scraps, one round at a time" with scenarios {
  play(() => {
    group = five_friends()
    id = group.id
    expect refusal(() => group.bo.send(Server.dealing.deal(id, 1))) == only_host
    group.ann.send(Server.dealing.deal(id, 1))
    expect refusal(() => group.ann.send(Server.dealing.deal(id, 1)))
      == "That round has been dealt already."
    expect refusal(() => group.ann.send(Server.dealing.deal(id, 2)))
      == "Finish or scrap this round before you deal another."
    expect refusal(() => group.bo.send(Server.dealing.scrap(id, 1))) == only_host

    // A scrapped round doesn't use up the guesser's turn.
    group.ann.send(Server.dealing.scrap(id, 1))
    group.ann.send(Server.dealing.deal(id, 2))
    expect group.round_for(group.bo).lineup.am_guesser
  })
}

test "nobody walks out on a round that needs them" with scenarios {
  play(() => {
    group = five_friends()
    group.deal("parrot")
    needed = "Cy has a part in this round. Finish or scrap it first."
    expect refusal(() => group.cy.send(Server.players.leave(group.id))) == needed
    expect refusal(() => group.ann.send(Server.players.remove(group.id, group.id_of("Cy"))))
      == needed
    group.ann.send(Server.dealing.scrap(group.id, 1))
    expect refusal(() => group.cy.send(Server.players.leave(group.id))) == ""
  })
}

test "a game stops at fifty rounds, and the deck never repeats itself" with scenarios {
  play(() => {
    group = five_friends()
    var dealt = Set<Text>()
    for number in 1..=50 {
      group.ann.send(Server.dealing.deal(group.id, number))
      group.ann.send(Server.dealing.scrap(group.id, number))
      expect dealt.add(group.round_for(group.ann).subject else "")
    }

    expect group.shown().next is none
    expect refusal(() => group.ann.send(Server.dealing.deal(group.id, 51)))
      == "A game has at most 50 rounds. Host a new one to go on."
  })
}

test "the deck never deals the host a subject that they have waiting" with scenarios {
  play(() => {
    group = five_friends()
    for subject in ["newt", "yak", "emu", "gnu"] {
      group.deal(subject)
      group.lock_all()
      group.try_plate(:black, subject)
    }

    var waiting = List<Subject>()
    for _ in 0..subjects.max_waiting { waiting.push(deck.draw(0, waiting)) }
    for subject in waiting { group.ann.send(Server.subjects.add(group.id, subject)) }

    // A scrapped round doesn't use up the host's turn, so all of these come from the deck.
    for number in 5..=50 {
      group.ann.send(Server.dealing.deal(group.id, number))
      expect group.round_for(group.bo).subject is some(dealt) and not waiting.any(it => it == dealt)
      group.ann.send(Server.dealing.scrap(group.id, number))
    }
  })
}

test "the deck's surprise can't be told from the last game's" with scenarios {
  play(() => {
    friends = five_friends()
    var dealt = Set<Text>()
    for _ in 0..20 {
      group = Group { ..friends, id: friends.ann.send(Server.games.create("Again")) }
      for friend in [copy group.bo, copy group.cy, copy group.di, copy group.ed] {
        _ = friend.send(Server.players.join(group.shown().code))
      }

      group.ann.send(Server.dealing.deal(group.id, 1))
      dealt.add(group.round_for(group.cy).subject else panic("a printer knows it"))
    }

    // Twenty fair draws from ninety give about eighteen different subjects.
    expect dealt.size >= 10
  })
}

// ## Through the page

test "the host deals, and each player is told their part" with scenarios, test_tabs {
  play(() => {
    group = five_friends()
    group.ann.send(Server.subjects.add(group.id, "parrot"))
    (host, guesser) = (group.ann.open_tab(group.address()), group.bo.open_tab(group.address()))
    expect host.texts(css(".seat span")) == ["Cy", "Di", "Ed", "You", "Bo"]
    expect host.texts(css(".seat small")) == ["Cyan", "Magenta", "Yellow", "Black", "Guesser"]
    expect not guesser.is_visible("Deal round 1")

    host.click("Deal round 1")
    expect host.is_visible("Round 1 · Black printer") and host.is_visible("Print “parrot”")
    expect becomes_true(1s, () => guesser.is_visible("The printers are inking their plates"))
    expect not guesser.is_visible("Scrap the round")
    expect not guesser.received_text().contains("parrot")

    host.click("Scrap the round")
    host.click("Scrap it")
    expect becomes_true(1s, () => guesser.is_visible("“parrot” was scrapped"))
    expect host.is_visible("Deal round 2")
  })
}

test "the lobby counts the players that are still needed" with scenarios, test_tabs {
  play(() => {
    group = some_friends(3)
    group.cy.send(Server.players.leave(group.id))
    group.sit_out("Bo", true)
    host = group.ann.open_tab(group.address())
    expect host.is_visible("Waiting for 2 more players") and not host.is_visible("Deal round 1")
  })
}
