// The files in store_before_passing/ were saved in a scene by the last release in which a game kept
// its host. Ann hosts two games of five friends, and Bo is to guess round 1 of each.
// - On Friday it's "parrot", and "owl" is waiting. Cy has locked cyan, and Ann has half inked
//   black.
// - On Saturday it's "snail", which Ann entered. She and Ed are watching.
import server/scenarios { kill, start }
import ../share/inks { Ink }
import ./dealing
import ./earlier_releases { play_saved_game }
import ./games
import ./group { Group, our_rows, refusal }
import ./players
import ./stand_ins

const saved = embed "store_before_passing/"

test "a saved game is passed on, and its new host runs it to the end" with scenarios {
  play_saved_game(saved, "Friday", group => {
    Group { id, ann, cy, .. } = copy group
    group.make_host(ann, "Cy")
    kill()
    start([])
    expect group.hosts() == ["Cy"] and group.waiting(cy) == ["owl"]
    expect group.squares_seen_by(ann) == [(:black, [32, 33, 34])]

    for ink in [Ink.magenta, :yellow, :black] { group.lock(ink) }
    group.try_plate(:cyan, "parrot")
    cy.send(Server.players.remove(id, group.id_of("Ann")))
    cy.send(Server.games.set_finished(id, true))
    expect cy.send(Server.games.show(id)).score.points == 4
    expect our_rows().any(row => row.key.contains(id))
    cy.send(Server.games.delete(id))
    expect not our_rows().any(row => row.key.contains(id))
  })
}

test "a saved subject isn't dealt to the old host who entered it" with scenarios {
  play_saved_game(saved, "Friday", group => {
    group.make_host(group.ann, "Cy")
    group.cy.send(Server.dealing.scrap(group.id, 1))
    group.cy.send(Server.dealing.deal(group.id, 2))
    expect group.holders()[4] == "Ann" and group.round_for(group.cy).subject != "owl"
    expect group.waiting(group.cy) == ["owl"]
  })
}

test "nor is she handed the guessing of a saved round, however often the game is passed on"
    with scenarios {
  play_saved_game(saved, "Saturday", group => {
    expect refusal(() => group.hand_over(:guesser, "Ann")) == "Ann entered the subject."
    group.make_host(group.ann, "Ed")
    group.make_host(group.ed, "Cy")
    told = ["Ann", "Ed"].map(name => refusal(() => {
      group.cy.send(Server.stand_ins.hand_over(group.id, 1, :guesser, 0, group.id_of(name)))
    }))

    expect told == ["Ann entered the subject.", ""]
  })
}
