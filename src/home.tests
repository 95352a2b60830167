import test_tabs { css }
import server/scenarios { TestClient, anonymous }
import ../share/inks { Ink }
import ./account { joined }
import ./games
import ./group { five_friends }
import ./main { play }
import ./screens { picture }

test "a player's games are listed newest first, and nobody else's are" with scenarios, test_tabs {
  play(() => {
    _ = joined("Bo").send(Server.games.create("Bo's game"))
    ann = joined("Ann")
    tab = ann.open_tab("/")
    expect tab.has_text(css(".empty"), "You aren't in a game yet")

    for number in 1..=14 { _ = ann.send(Server.games.create("Night {number}")) }
    tab.reload()
    expect tab.texts(css(".games h3")) == List.filled_by(12, i => "Night {14 - i}")
    tab.click("Older games")
    expect tab.texts(css(".games h3")) == ["Night 2", "Night 1"]
    expect anonymous().send(Server.home.my_games(none)) fails e and e.kind is :signed_out
  })
}

fn status_for(player: TestClient) -> Status {
  player.send(Server.home.my_games(none)).games[0].status
}

test "a game says whose move it is, and shows its score and last print" with scenarios, test_tabs {
  play(() => {
    group = five_friends()
    group.deal("parrot")
    group.lock(:magenta)
    expect status_for(group.cy) == :my_move
    expect status_for(group.di) == :playing and status_for(group.bo) == :playing
    for ink in [Ink.cyan, :yellow, :black] { group.lock(ink) }
    expect status_for(group.bo) == :my_move and status_for(group.cy) == :playing
    group.try_plate(:black, "parrot")
    expect status_for(group.bo) == :between_rounds

    group.deal("snail")
    tab = group.di.open_tab("/")
    expect tab.texts(css(".games .badge")) == ["Your move", "4 points"]
    expect tab.is_visible("Ann, Bo, Cy, Di, Ed") and picture(tab, ".games")[0] == "jbgrCMYK"
  })
}
