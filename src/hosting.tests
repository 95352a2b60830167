// How many games an account may host.
import tasks
import test_tabs
import server/scenarios { TestClient }
import ./account { joined }
import ./games
import ./group { Group, clean_refusal, five_friends, refusal }
import ./main { play }
import ./players

fn start_game(host: TestClient) -> Text {
  refusal(() => { _ = host.send(Server.games.create("Another")) })
}

fn join_new_game(host: TestClient, player: TestClient) {
  id = host.send(Server.games.create("Theirs"))
  _ = player.send(Server.players.join(host.send(Server.games.show(id)).code))
}

const no_room = "You host 100 games, and the limit is 100. To make room, finish and delete one."

test "an account hosts at most 100 games, finished or not, and may join any number"
    with scenarios, test_tabs {
  set_time_limit(120s)
  play(() => {
    (ann, bo) = (joined("Ann"), joined("Bo"))
    ids = List.filled_by(99, number => ann.send(Server.games.create("Night {number}")))
    for _ in 0..5 { join_new_game(bo, ann) }
    simulate(only: [], () => {
      expect tasks.map_index(2, _ => start_game(ann)).sorted() == ["", no_room]
    })

    join_new_game(bo, ann)
    ann.send(Server.games.set_finished(ids[0], true))
    expect start_game(ann) == no_room
    ann.send(Server.games.delete(ids[0]))
    expect start_game(ann) == ""

    tab = ann.open_tab("/")
    tab.type("Name your game", "One too many")
    tab.click("Host a game")
    expect tab.is_visible(no_room) and tab.address() == "/"
  })
}

test "a game that's passed on counts toward the new host's 100, and not the old one's"
    with scenarios {
  set_time_limit(120s)
  play(() => {
    group = five_friends()
    Group { ann, bo, .. } = copy group
    for number in 0..99 { _ = ann.send(Server.games.create("Night {number}")) }
    ids = List.filled_by(100, number => bo.send(Server.games.create("Night {number}")))
    expect clean_refusal(() => group.make_host(ann, "Bo"))
      == "Bo has no room for another game. The limit is 100 for each host."
    expect group.hosts() == ["Ann"] and start_game(ann) == no_room

    bo.send(Server.games.set_finished(ids[0], true))
    bo.send(Server.games.delete(ids[0]))
    group.make_host(ann, "Bo")
    expect group.hosts() == ["Bo"]
    expect start_game(ann) == "" and start_game(bo) == no_room
  })
}

test "someone who hosts 99 can't both start a game and be passed one" with scenarios {
  set_time_limit(120s)
  play(() => {
    group = five_friends()
    for number in 0..99 { _ = group.bo.send(Server.games.create("Night {number}")) }
    bo_id = group.id_of("Bo")
    simulate(only: [], () => {
      (starting, passing) = tasks.all(
        () => start_game(group.bo),
        () => refusal(() => group.ann.send(Server.players.make_host(group.id, bo_id))),
      )
      expect (starting == "") != (passing == "")
    })
  })
}
