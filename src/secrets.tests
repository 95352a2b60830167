// Each test plays a scene twice, changing only a secret, and fails if any route then sends an
// outsider something different.
import server/scenarios { anonymous }
import server/two_worlds
import ./account { signed_in }
import ./dealing
import ./group { Group, five_friends, guest }
import ./guessing
import ./main { play }
import ./printing
import ./subjects

// Bo, the guesser, tries moves that are out of turn or not theirs. No refusal may tell them
// anything, such as whether a guess would have been right.
fn try_to_cheat(group: Group) {
  (id, bo) = (group.id, group.bo)
  _ = bo.post_call(Server.printing.save(id, 1, Set.of([1, 2, 3])))
  _ = bo.post_call(Server.printing.unlock(id, 1))
  _ = bo.post_call(Server.guessing.show_plate(id, 1, :black))
  _ = bo.post_call(Server.guessing.guess(id, 1, 1, "parrot"))
  _ = bo.post_call(Server.guessing.pass(id, 1, 1))
  _ = bo.post_call(Server.guessing.count_guess(id, 1, 0))
  _ = bo.post_call(Server.guessing.show_the_rest(id, 1))
  _ = bo.post_call(Server.dealing.deal(id, 2))
}

test "nobody else can tell what's on a plate while one is still being inked" with scenarios {
  set_time_limit(5m)
  two_worlds.run(play, worlds => {
    group = five_friends()
    group.deal("parrot")
    for ink in [Ink.magenta, :black] { group.lock(ink) }
    _ = worlds.secretly_either(
      owner: group.cy,
      outsiders: [copy group.ann, copy group.bo, signed_in("admin")],
      () => group.cy.post_call(Server.printing.lock(group.id, 1, Set.of([1, 2, 3]))),
      () => group.cy.post_call(Server.printing.lock(group.id, 1, Set.of([60]))),
    )
    try_to_cheat(group)
  })
}

test "the guesser can't tell what's on a plate that they never revealed" with scenarios {
  set_time_limit(5m)
  two_worlds.run(
    play,
    worlds => {
      group = five_friends()
      group.deal("parrot")
      for ink in [Ink.magenta, :yellow, :black] { group.lock(ink) }
      _ = worlds.secretly_either(
        owner: group.cy,
        outsiders: [copy group.bo],
        () => group.cy.post_call(Server.printing.lock(group.id, 1, Set.of([1, 2, 3]))),
        () => group.cy.post_call(Server.printing.lock(group.id, 1, Set.of([60]))),
      )
      group.try_plate(:black, "fence")
      try_to_cheat(group)
      group.try_plate(:yellow, "parrot")
    },
    except: ["POST /_calls/guessing/show_the_rest"],
  )
}

test "the guesser can't tell what the subject is" with scenarios {
  set_time_limit(5m)
  two_worlds.run(play, worlds => {
    group = five_friends()
    _ = worlds.secretly_either(
      owner: group.ann,
      outsiders: [copy group.bo, signed_in("admin"), anonymous()],
      () => group.ann.post_call(Server.subjects.add(group.id, "parrot")),
      () => group.ann.post_call(Server.subjects.add(group.id, "lighthouse")),
    )
    group.ann.send(Server.dealing.deal(group.id, 1))
    group.lock_all()
    group.try_plate(:black, "fence")
    try_to_cheat(group)
  })
}

test "no guest can tell what the host has waiting" with scenarios {
  set_time_limit(5m)
  two_worlds.run(play, worlds => {
    group = five_friends()
    _ = worlds.secretly(
      owner: group.ann,
      outsiders: [copy group.bo, guest("Flo", group.shown().code)],
      () => group.ann.post_call(Server.subjects.add(group.id, "parrot")),
    )
    _ = group.bo.post_call(Server.subjects.add(group.id, "parrot"))
    try_to_cheat(group)
  })
}
