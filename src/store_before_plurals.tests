// The files in store_before_plurals/ were saved in a scene by the last release that only knew a
// plural at the end of a phrase, and took text that can't be seen. Ann's game is named U+0000. Its
// round 1 is "cup of tea", and Bo's first guess, "cups of tea", was saved as wrong.
import test_tabs { css }
import server/scenarios { kill, start }
import ../share/inks { Ink }
import ./dealing
import ./earlier_releases { play_saved_game }
import ./games
import ./group { Group }
import ./round { Guess }

const saved = embed "store_before_plurals/"

test "a saved game keeps its verdict, its subjects and its invisible name, and plays on"
    with scenarios, test_tabs {
  play_saved_game(saved, "\u{0}", group => {
    Group { id, ann, bo, cy, .. } = copy group
    subjects: List<Text> = ["bunch of grapes", "bunches of grapes", "\u{0}"]
    expect group.shown().title == "\u{0}" and group.waiting(ann) == subjects
    expect group.round_for(bo).turns[0].guess == Guess { text: "cups of tea", verdict: :wrong }
    expect group.shown().score.points == 0

    tab = cy.open_tab(group.address())
    for press in ["Count “cups of tea” for 4", "Yes, count it"] { tab.click(press) }
    expect tab.texts(css(".running-score")) == ["4 of 4 points in 1 round"]
    tab.close()

    for position, subject in subjects {
      ann.send(Server.dealing.deal(id, 2 + position))
      expect group.round_for(group.printer(:cyan)).subject == subject
      group.lock_all()
      group.try_plate(:cyan, "bunch of grapes")
    }

    kill()
    start([])
    for ink in [Ink.magenta, :yellow, :black] { group.try_plate(ink, "nothing") }
    group.make_host(ann, "Cy")
    cy.send(Server.games.set_finished(id, true))
    expect group.shown().score.points == 12 and group.shown().score.rounds == 4
  })
}
