// The files in store_before_stand_ins/ were saved in a scene by the last release that took just
// five players, each with one part. In round 1, Bo revealed yellow and then cyan, and got "parrot".
// Round 2 is "snail", and Cy is to guess. Di has locked cyan and Ed magenta, Ann hasn't begun
// yellow, and Bo has half inked black.
import server/scenarios { kill, start }
import ./earlier_releases { play_saved_game }
import ./group { Squares, guest, magenta, refusal, squares_of }
import ./printing
import ./rounds

const saved = embed "store_before_stand_ins/"

test "an old game has the same score, gallery and squares, hidden from the same people"
    with scenarios {
  play_saved_game(saved, "Friday", group => {
    if each(false, true) {
      kill()
      start([])
    }

    expect group.shown().score.points == 3 and group.shown().score.rounds == 1
    parrot: Squares = [
      (:cyan, [0, 1, 2, 4]),
      (:magenta, [0, 1, 3, 5]),
      (:yellow, [0, 2, 3, 6]),
      (:black, [0, 7]),
    ]
    for friend in group.everyone() {
      [hung] = friend.send(Server.rounds.gallery(group.id)) else panic("one round was scored")
      expect hung.subject == "parrot" and hung.guesser == "Bo" and hung.points == 3
      is_bo = friend.send(Server.rounds.show(group.id, 1)).lineup.am_guesser
      expect squares_of(hung.layers) == parrot.filter(it => not is_bo or it.0 is :cyan | :yellow)
    }

    expect group.squares_seen_by(group.di) == [(:cyan, [8, 9])]
    expect group.squares_seen_by(group.ed) == [(:magenta, [16, 17])]
    expect group.squares_seen_by(group.ann) == [(:yellow, [])]
    expect group.squares_seen_by(group.bo) == [(:black, [32, 33, 34])]
    expect group.round_for(group.bo).subject == "snail"
    for outsider in [copy group.cy, guest("Flo", group.shown().code)] {
      expect group.squares_seen_by(outsider).is_empty()
        and group.round_for(outsider).subject is none
    }
  })
}

test "a plate that was half inked can be handed over" with scenarios {
  play_saved_game(saved, "Friday", group => {
    group.hand_over(:printer(:black), "Di")
    expect group.squares_seen_by(group.di) == [(:cyan, [8, 9]), (:black, [])]
    expect group.squares_seen_by(group.bo).is_empty()
    expect refusal(() => group.hand_over(:guesser, "Bo"))
      == "Bo has had a plate, and knows the subject."
    group.hand_over(:printer(:black), "Bo")
    expect group.squares_seen_by(group.bo) == [(:black, [])]
  })
}

test "a plate that was half inked can be finished" with scenarios {
  play_saved_game(saved, "Friday", group => {
    group.bo.send(Server.printing.lock(group.id, 2, :black, Set.of([32, 33, 34, 35])))
    group.ann.send(Server.printing.lock(group.id, 2, :yellow, Set.of([24])))
    expect group.squares_seen_by(group.ann)
      == [(:cyan, [8, 9]), (:magenta, [16, 17]), (:yellow, [24]), (:black, [32, 33, 34, 35])]
    group.try_plate(:black, "snail")
    expect group.shown().score.points == 7
  })
}
