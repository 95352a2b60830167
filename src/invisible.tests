// A new subject, or a new game's name, has to have something in it to see.
import json
import test_tabs
import server/scenarios { Reply, TestClient }
import ./group { Group, five_friends, our_rows }
import ./main { play }

// A typed call couldn't hold text that's refused, so these write the JSON.
fn post(client: TestClient, route: Str, body: Str) -> Reply {
  client.with_header("idempotency-key", "k{Random.below(1 << 40)}").post("/_calls/{route}", body)
}

fn add_subject(group: Group, text: Str) -> Reply {
  post(group.ann, "subjects/add", json.fill(`{"game_id": ?, "subject": ?}`, group.id, text))
}

fn name_game(group: Group, text: Str) -> Reply {
  post(group.ann, "games/create", json.fill(`{"title": ?}`, text))
}

const invisible: [Str] = ["\u{0}", "\u{7}", "\u{ad}", "\u{3164}", "\u{ad} \u{fe0f}"]
const visible: [Str] = ["?", "🦉", "\u{2764}\u{fe0f}"]

test "the server refuses invisible text as it does a blank, and takes a lone symbol"
    with scenarios {
  play(() => {
    group = five_friends()
    rows = our_rows()
    for text in invisible {
      (subject, name) = (add_subject(group, text), name_game(group, text))
      expect subject.status() == 400 and name.status() == 400
      expect subject.text_at("message") == add_subject(group, " ").text_at("message")
      expect name.text_at("message") == name_game(group, " ").text_at("message")
    }

    expect our_rows() == rows
    for text in visible {
      expect add_subject(group, text).status() == 200 and name_game(group, text).status() == 200
    }

    expect group.waiting(group.ann) == visible.map(it => Text(it))
  })
}

test "the page says why, at the field" with scenarios, test_tabs {
  play(() => {
    group = five_friends()
    tab = group.ann.open_tab("/")
    text = each("\u{ad}", "\u{3164}")
    tab.paste("Name your game", text)
    tab.click("Host a game")
    expect tab.is_visible("Give the game a name of up to 60 characters.")

    tab.visit(group.address())
    tab.paste("New subject", text)
    tab.click("Add")
    expect tab.is_visible("Enter a subject of up to 40 characters.")
    expect group.waiting(group.ann).is_empty()
  })
}
