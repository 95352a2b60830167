// How many games an account may host.
import tasks
import test_tabs
import server/scenarios { TestClient }
import ./account { joined }
import ./games
import ./group { refusal }
import ./main { play }
import ./players

fn start_game(host: TestClient) -> Text {
  refusal(() => { _ = host.send(Server.games.create("Another")) })
}

fn join_new_game(host: TestClient, player: TestClient) {
  id = host.send(Server.games.create("Theirs"))
  _ = player.send(Server.players.join(host.send(Server.games.show(id)).code))
}

const no_room = "You host 100 games, and the limit is 100. To make room, finish and delete one."

test "an account hosts at most 100 games, finished or not, and may join any number"
    with scenarios, test_tabs {
  set_time_limit(120s)
  play(() => {
    (ann, bo) = (joined("Ann"), joined("Bo"))
    ids = List.filled_by(99, number => ann.send(Server.games.create("Night {number}")))
    for _ in 0..5 { join_new_game(bo, ann) }
    simulate(only: [], () => {
      expect tasks.map_index(2, _ => start_game(ann)).sorted() == ["", no_room]
    })

    join_new_game(bo, ann)
    ann.send(Server.games.set_finished(ids[0], true))
    expect start_game(ann) == no_room
    ann.send(Server.games.delete(ids[0]))
    expect start_game(ann) == ""

    tab = ann.open_tab("/")
    tab.type("Name your game", "One too many")
    tab.click("Host a game")
    expect tab.is_visible(no_room) and tab.address() == "/"
  })
}
