// Deleting a game.
import tasks
import test_tabs { css }
import server/scenarios { TestClient, becomes_true, kill, start, wait }
import ./account { signed_in, joined }
import ./dealing
import ./games
import ./group { Group, five_friends, only_host, our_rows, refusal }
import ./home
import ./main { play }
import ./players
import ./rounds
import ./subjects

// Leaves the game with a scored round, a scrapped one and "kite" waiting.
fn play_a_while(group: Group) {
  group.deal("parrot")
  group.lock_all()
  group.try_plate(:cyan, "parrot")
  group.deal("newt")
  group.lock(:black)
  group.ann.send(Server.dealing.scrap(group.id, 2))
  group.ann.send(Server.subjects.add(group.id, "kite"))
}

// The status and body of each reply.
fn replies_about(client: TestClient, id: Text, code: Text) -> List<(Int, Text)> {
  replies = [
    client.post_call(Server.games.show(id)),
    client.post_call(Server.rounds.show(id, 1)),
    client.post_call(Server.rounds.gallery(id)),
    client.post_call(Server.subjects.list(id)),
    client.post_call(Server.subjects.add(id, "owl")),
    client.post_call(Server.games.set_finished(id, false)),
    client.post_call(Server.games.delete(id)),
    client.post_call(Server.players.invitation(code)),
    client.post_call(Server.players.join(code)),
  ]

  replies.map(reply => (reply.status(), copy reply.body))
}

test "only its host can delete a game, once it's finished" with scenarios {
  play(() => {
    friday = five_friends()
    play_a_while(friday)
    deleting = Server.games.delete(friday.id)
    expect refusal(() => friday.ann.send(deleting)) == "Finish the game before you delete it."

    friday.ann.send(Server.games.set_finished(friday.id, true))
    (strangers, rows) = ([joined("Flo"), signed_in("admin")], our_rows())
    expect refusal(() => friday.bo.send(deleting)) == only_host
    for stranger in strangers {
      (told, expected) =
        (stranger.post_call(deleting), stranger.post_call(Server.games.delete("none")))
      expect told.status() == 404 and told.body == expected.body
    }

    expect our_rows() == rows
  })
}

test "a deleted game is as if it had never been, and another is as it was" with scenarios {
  play(() => {
    friday = five_friends()
    saturday = friday.on_saturday()
    for group in [copy friday, copy saturday] { play_a_while(group) }
    friday.ann.send(Server.games.set_finished(friday.id, true))
    (code, rows, kept) = (friday.shown().code, our_rows(), saturday.shown())
    prints = saturday.cy.send(Server.rounds.gallery(saturday.id))

    friday.ann.send(Server.games.delete(friday.id))
    if each(false, true) {
      kill()
      start([])
    }

    for friend in friday.everyone() {
      replies = replies_about(friend, friday.id, code)
      expect replies == replies_about(friend, "none", "AAAA-AAAA-AAAA")
      expect replies.all(((status, _)) => status == 404)
      expect friend.send(Server.home.my_games(none)).games.map(it => it.title) == ["Saturday"]
    }

    // It had its own row, a waiting subject, two rounds with their subjects, and five plates.
    expect our_rows() == rows.filter(row => not row.key.contains(friday.id))
    expect our_rows().size == rows.size - 11
    expect saturday.shown() == kept and kept.score.points == 4
    expect saturday.cy.send(Server.rounds.gallery(saturday.id)) == prints
    expect saturday.waiting(saturday.ann) == ["kite"]
  })
}

test "a game that's deleted as others act on it goes whole, or stays whole" with scenarios {
  play(() => {
    friday = five_friends()
    play_a_while(friday)
    friday.ann.send(Server.games.set_finished(friday.id, true))
    requests = [
      friday.ann.new_call(Server.games.delete(friday.id)),
      friday.ann.new_call(Server.games.set_finished(friday.id, false)),
      friday.ann.new_call(Server.subjects.add(friday.id, "owl")),
      friday.ed.new_call(Server.players.leave(friday.id)),
    ]

    simulate(only: [], () => {
      statuses = tasks.map_index(4, i => requests[i].send().status())
      rows_left = our_rows().count(row => row.key.contains(friday.id))
      if statuses[0] == 200 {
        expect statuses[1] == 404 and rows_left == 0
      } else {
        expect statuses[1..] == [200, 200, 200] and rows_left == 12
      }
    })
  })
}

// ## Through the page

test "only the host of a finished game is offered its deletion, and can back out"
    with scenarios, test_tabs {
  play(() => {
    friday = five_friends()
    play_a_while(friday)
    tab = friday.ann.open_tab(friday.address())
    expect not tab.is_visible("Delete the game")
    tab.click("Finish the game")
    expect not friday.bo.open_tab(friday.address()).is_visible("Delete the game")

    wait(1s)
    tab.click("Delete the game")
    expect tab.is_visible("Delete “Friday”?")
    expect tab.has_text(css("dialog"), "It goes for all of its players")
    tab.click("Cancel")
    expect tab.is_visible("Master printers") and friday.shown().score.points == 4
  })
}

test "every screen that has a game open sees it go" with scenarios, test_tabs {
  play(() => {
    friday = five_friends()
    _ = friday.on_saturday()
    play_a_while(friday)
    friday.ann.send(Server.games.set_finished(friday.id, true))
    game = friday.bo.open_tab(friday.address())
    round = friday.cy.open_tab("{friday.address()}/rounds/1")
    invitation = friday.di.open_tab("/join/{friday.shown().code}")
    first_screen = friday.ed.open_tab("/")
    expect first_screen.texts(css(".games h3")) == ["Saturday", "Friday"]

    host = friday.ann.open_tab(friday.address())
    host.click("Delete the game")
    host.set_network(each(:ok, :lost_reply(1)))
    host.click("Delete")
    no_game = "You aren't in that game. Ask its host for an invitation."
    expect becomes_true(1s, () => game.is_visible(no_game) and round.is_visible(no_game))
    expect invitation.is_visible("No game has that code. Check it with the host.")
    expect first_screen.texts(css(".games h3")) == ["Saturday"]
    expect becomes_true(15s, () => host.address() == "/")
    expect host.texts(css(".games h3")) == ["Saturday"] and not host.is_visible(no_game)
  })
}
