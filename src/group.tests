// Sets up a group of friends for a scene.
import calls { CallError }
import server/scenarios { TestClient }
import ./account { joined }
import ./games { ShownGame }
import ./players

// Ann is the host, and the others joined in this order.
pub data Group {
  id: Text,
  ann: TestClient,
  bo: TestClient,
  cy: TestClient,
  di: TestClient,
  ed: TestClient,
}

pub fn five_friends() -> Group {
  ann = joined("Ann")
  id = ann.send(Server.games.create("Friday"))
  code = ann.send(Server.games.show(id)).code
  Group {
    id,
    ann,
    bo: guest("Bo", code),
    cy: guest("Cy", code),
    di: guest("Di", code),
    ed: guest("Ed", code),
  }
}

pub fn guest(name: Str, code: Str) -> TestClient {
  client = joined(name)
  _ = client.send(Server.players.join(code))
  client
}

pub fn Group.shown(self) -> ShownGame { @ann.send(Server.games.show(@id)) }

pub fn Group.address(self) -> Text { "/games/{@id}" }

pub fn Group.id_of(self, name: Str) -> Text {
  @shown().players.first_where(it => it.name == name)?.id else panic("they aren't in the game")
}

// Returns what the person is told, or "" if the call works.
pub fn refusal(call: fn() fails CallError) -> Text {
  call() catch error { return copy error.message }
  ""
}
