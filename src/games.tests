import test_tabs { css }
import server/scenarios { anonymous }
import ./account { joined }
import ./main { play }

test "a player's games are listed newest first, and nobody else's are" with scenarios, test_tabs {
  play(() => {
    _ = joined("Bo").send(Server.games.create("Bo's game"))
    tab = joined("Ann").open_tab("/")
    expect tab.has_text(css(".empty"), "You aren't in a game yet")
    for title in ["Friday", "Saturday"] {
      tab.type("Name your game", title)
      tab.click("Host a game")
      expect tab.texts(css("h1")) == [title]
      tab.visit("/")
    }

    expect tab.texts(css(".games h3")) == ["Saturday", "Friday"]
    expect anonymous().send(Server.games.list()) fails e and e.kind is :signed_out
  })
}

test "a game needs a name" with scenarios, test_tabs {
  play(() => {
    tab = joined("Ann").open_tab("/")
    tab.type("Name your game", " ")
    tab.click("Host a game")
    expect tab.is_visible("Give the game a name of up to 60 characters.")
  })
}
