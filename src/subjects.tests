import test_tabs { css }
import server/scenarios
import ./group { five_friends, only_host, refusal }
import ./main { play }

test "the host lists subjects, which no other player is sent" with scenarios, test_tabs {
  play(() => {
    group = five_friends()
    host = group.ann.open_tab(group.address())
    for subject in ["parrot", " lighthouse ", "snail", "The Parrots"] {
      host.type("New subject", subject)
      host.click("Add")
    }

    expect host.is_visible("That's on your list already.")
    host.click("Remove snail")
    expect host.texts(css(".subjects span")) == ["parrot", "lighthouse"]
    expect host.received_text().contains("lighthouse")

    other = group.bo.open_tab(group.address())
    expect not other.is_visible("New subject") and not other.received_text().contains("lighthouse")
  })
}

test "only the host reads or changes the subjects" with scenarios {
  play(() => {
    group = five_friends()
    group.ann.send(Server.subjects.add(group.id, "parrot"))
    id = copy group.ann.send(Server.subjects.list(group.id))[0].id
    expect refusal(() => { _ = group.bo.send(Server.subjects.list(group.id)) }) == only_host
    expect refusal(() => group.bo.send(Server.subjects.add(group.id, "parrot"))) == only_host
    expect refusal(() => group.bo.send(Server.subjects.remove(group.id, id))) == only_host
  })
}

test "the plural of a subject that's waiting is on the list already" with scenarios {
  play(() => {
    group = five_friends()
    group.ann.send(Server.subjects.add(group.id, "cup of tea"))
    expect refusal(() => group.ann.send(Server.subjects.add(group.id, "cups of tea")))
      == "That's on your list already."
  })
}

test "a subject has up to forty characters" with scenarios, test_tabs {
  play(() => {
    group = five_friends()
    host = group.ann.open_tab(group.address())
    for size in [40, 41] {
      host.paste("New subject", "x".repeat(size))
      host.click("Add")
      expect host.is_visible("Enter a subject of up to 40 characters.") == (size == 41)
    }

    expect group.waiting(group.ann) == ["x".repeat(40)]
  })
}

test "twenty subjects can wait at once" with scenarios {
  play(() => {
    group = five_friends()
    for number in 1..=20 {
      group.ann.send(Server.subjects.add(group.id, "thing {number}"))
    }

    expect refusal(() => group.ann.send(Server.subjects.add(group.id, "parrot")))
      == "You have 20 subjects waiting. Play some first."
  })
}
