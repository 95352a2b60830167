import test_tabs { BrowserTab, css, open_tab }
import server/scenarios { StoredRow, becomes_true, wait }
import ./account { join_by_form, joined }
import ./dealing
import ./games
import ./group { Group, five_friends, guest, only_host, our_rows, refusal }
import ./main { play }

test "friends join by the link or the code, and the host sees them come" with scenarios, test_tabs {
  play(() => {
    host = joined("Ann").open_tab("/")
    host.type("Name your game", "Friday")
    host.click("Host a game")
    code = copy host.texts(css(".code"))[0]
    host.click("Copy the link")
    expect (host.copied() else "").ends_with("/join/{code}")

    newcomer = open_tab("/join/{code}", browser: "phone")
    join_by_form(newcomer, "Bo")
    expect newcomer.is_visible("Ann is hosting, and 1 player has joined.")
    newcomer.click("Join the game")
    expect newcomer.address() == host.address()

    typist = joined("Cy").open_tab("/")
    typist.type("Invitation code", "AAAA-AAAA")
    typist.click("Join a game")
    expect typist.is_visible("No game has that code. Check it with the host.")
    typist.type("Invitation code", code.lower_ascii().replace("-", " "))
    typist.click("Join a game")
    expect becomes_true(1s, () => host.texts(css(".players .name")) == ["Ann", "Bo", "Cy"])
  })
}

test "joining twice takes one place, and a thirteenth player is turned away" with scenarios {
  play(() => {
    group = five_friends()
    code = group.shown().code
    for number in 6..=12 { _ = guest("guest{number}", code) }
    expect group.bo.send(Server.players.join(code)) == group.id
    expect refusal(() => { _ = joined("Late").send(Server.players.join(code)) })
      == "That game is full. It has room for 12 players."
    expect group.shown().players.size == 12
  })
}

test "someone who is removed can't see the game, or use its old code" with scenarios, test_tabs {
  play(() => {
    group = five_friends()
    old_code = group.shown().code
    (host, removed) = (group.ann.open_tab(group.address()), group.bo.open_tab(group.address()))
    host.click("Options for Bo")
    host.click("Remove from the game")
    host.click("Remove")
    expect host.texts(css(".players .name")) == ["Ann", "Cy", "Di", "Ed"]
    expect becomes_true(
      1s,
      () => removed.is_visible("You aren't in that game. Ask its host for an invitation."),
    )
    expect group.bo.send(Server.players.join(old_code)) fails e and e.kind is :not_found
  })
}

test "a player sits out, comes back and leaves" with scenarios, test_tabs {
  play(() => {
    group = five_friends()
    tab = group.cy.open_tab(group.address())
    expect not tab.is_visible("Options for Bo")
    tab.click("Options for Cy")
    tab.click("Sit out")
    expect group.shown().players.map(it => it.is_sitting_out) == [false, false, true, false, false]
    wait(1s)
    tab.click("Options for Cy")
    tab.click("Deal in again")
    expect not group.shown().players[2].is_sitting_out
    wait(1s)
    tab.click("Options for Cy")
    tab.click("Leave the game")
    tab.click("Leave")
    expect tab.address() == "/" and group.shown().players.size == 4
  })
}

test "only the host decides for others, and the host stays" with scenarios {
  play(() => {
    group = five_friends()
    (id, cy_id) = (group.id, group.id_of("Cy"))
    expect refusal(() => group.bo.send(Server.players.remove(id, cy_id))) == only_host
    expect refusal(() => group.bo.send(Server.players.set_sitting_out(id, cy_id, true)))
      == only_host
    expect refusal(() => group.ann.send(Server.players.set_sitting_out(id, cy_id, true))) == ""
    expect refusal(() => group.ann.send(Server.players.leave(id)))
      == "The host can't leave their own game."
  })
}

test "the host shuts out someone who has left, with a new code" with scenarios, test_tabs {
  play(() => {
    group = five_friends()
    old_code = group.shown().code
    flo = guest("Flo", old_code)
    flo.send(Server.players.leave(group.id))
    group.deal("parrot")
    group.lock(:cyan)
    tabs = group.everyone().map(friend => friend.open_tab(group.address()))
    expect tabs.map(tab => tab.is_visible("New code")) == [true, false, false, false, false]

    expect refusal(() => group.bo.send(Server.players.replace_code(group.id))) == only_host
    expect flo.send(Server.players.replace_code(group.id)) fails e and e.kind is :not_found
    expect group.shown().code == old_code

    tabs[0].click("New code")
    expect flo.send(Server.players.invitation(old_code)) fails e and e.kind is :not_found
    expect flo.send(Server.players.join(old_code)) fails e and e.kind is :not_found
    code = group.shown().code
    expect becomes_true(1s, () => tabs.all(tab => tab.texts(css(".code")) == [copy code]))
    expect joined("Gus").send(Server.players.join(code)) == group.id
  })
}

type Phase = gathering | inking | guessing | scored | scrapped | finished

fn play_until(group: Group, phase: Phase) {
  if phase is :gathering { return }
  group.deal("parrot")
  if phase is :inking { return group.lock(:cyan) }
  group.lock_all()
  if phase is :scrapped { return group.ann.send(Server.dealing.scrap(group.id, 1)) }
  group.try_plate(:cyan, if phase is :guessing { "fence" } else { "parrot" })
  if phase is :finished { group.ann.send(Server.games.set_finished(group.id, true)) }
}

test "at any point in a game, the host can replace its code and change nothing else"
    with scenarios, test_tabs {
  play(() => {
    group = five_friends()
    play_until(group, each(Phase.all))
    (old_code, rows) = (group.shown().code, our_rows())
    tab = group.ann.open_tab(group.address())
    tab.click("New code")

    code = group.shown().code
    expect code != old_code and code.replace("-", "").size == 12
    expect tab.texts(css(".code")) == [copy code]
    expect our_rows()
      == rows.map(row => StoredRow { ..row, value: row.value.replace(old_code, code) })
    flo = joined("Flo")
    expect flo.send(Server.players.invitation(old_code)) fails e and e.kind is :not_found
    expect flo.send(Server.players.invitation(code)).title == "Friday"
  })
}

// ## Leaving, and coming back

const promise = "You can come back with its invitation code."
const warning = "This game has finished, so you can't come back unless the host takes it up again."

fn ask_to_leave(tab: BrowserTab, name: Str) {
  wait(1s)
  for press in ["Options for {name}", "Leave the game"] { tab.click(press) }
}

test "someone who leaves a finished game is warned that they can't come back"
    with scenarios, test_tabs {
  play(() => {
    group = five_friends()
    play_until(group, :finished)
    tab = group.di.open_tab(group.address())
    ask_to_leave(tab, "Di")
    expect tab.is_visible(warning) and not tab.is_visible(promise)
    tab.click("Cancel")
    expect tab.texts(css(".gallery strong")) == ["parrot"]

    group.ann.send(Server.games.set_finished(group.id, false))
    ask_to_leave(tab, "Di")
    expect tab.is_visible(promise) and not tab.is_visible(warning)
    tab.click("Leave")
    expect group.shown().players.size == 4
    tab.type("Invitation code", group.shown().code)
    tab.click("Join a game")
    expect tab.texts(css(".gallery strong")) == ["parrot"]
  })
}

test "whoever leaves has just been told truly whether the code will let them back"
    with scenarios, test_tabs {
  play(() => {
    group = five_friends()
    (phase, changes_meanwhile) = (each(Phase.all), each(false, true))
    play_until(group, phase)
    if phase is :finished { group.ann.send(Server.games.set_finished(group.id, false)) }
    flo = guest("Flo", group.shown().code)
    if phase is :finished { group.ann.send(Server.games.set_finished(group.id, true)) }
    tab = flo.open_tab(group.address())
    ask_to_leave(tab, "Flo")

    // The host finishes the game, or takes it up again, while the question is open.
    if changes_meanwhile and phase is not (:inking | :guessing) {
      group.ann.send(Server.games.set_finished(group.id, phase is not :finished))
    }

    var told = (false, false)
    for _ in 0..2 {
      wait(1s)
      if tab.address() == "/" { break }
      told = (tab.is_visible(promise), tab.is_visible(warning))
      tab.click("Leave")
    }

    expect group.shown().players.size == 5
    is_back = flo.send(Server.players.join(group.shown().code)) succeeds
    expect told == (is_back, not is_back)
  })
}
