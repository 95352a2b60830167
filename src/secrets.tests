// Each test plays a scene twice, changing only a secret, and fails if any route then sends an
// outsider something different.
import server/scenarios { Reply, TestClient, anonymous }
import server/two_worlds
import ../share/plates { Plate }
import ./account { signed_in }
import ./dealing
import ./group { Group, guest, magenta }
import ./games
import ./guessing
import ./main { play }
import ./players
import ./printing
import ./rehearsal { rehearse }
import ./reset
import ./stand_ins
import ./subjects

// Each outsider tries moves that are out of turn or not theirs. No refusal may tell them anything,
// such as whether a guess would have been right.
fn try_to_cheat(id: Text, outsiders: [TestClient], subject_id: Str = "unknown") {
  for cheat in outsiders {
    _ = cheat.post_call(Server.stand_ins.hand_over(id, 1, :printer(:cyan), 0, "unknown"))
    for ink in [Ink.cyan, :black] {
      _ = cheat.post_call(Server.printing.save(id, 1, ink, Set.of([1, 2, 3])))
      _ = cheat.post_call(Server.printing.unlock(id, 1, ink))
    }

    _ = cheat.post_call(Server.guessing.show_plate(id, 1, :black))
    _ = cheat.post_call(Server.guessing.guess(id, 1, 1, "parrot"))
    _ = cheat.post_call(Server.guessing.pass(id, 1, 1))
    _ = cheat.post_call(Server.guessing.count_guess(id, 1, 0))
    _ = cheat.post_call(Server.guessing.show_the_rest(id, 1))
    _ = cheat.post_call(Server.dealing.deal(id, 2))
    _ = cheat.post_call(Server.subjects.add(id, "parrot"))
    _ = cheat.post_call(Server.subjects.remove(id, subject_id))
    _ = cheat.post_call(Server.players.replace_code(id))
    _ = cheat.post_call(Server.players.make_host(id, "unknown"))
    _ = cheat.post_call(Server.games.delete(id))
    _ = cheat.post_call(Server.reset.set_password("parrot", "a-new-password"))
  }
}

// The friends start a new game, once two_worlds has seen every route work in an earlier one.
fn warmed_up_friends() -> Group { rehearse().friends.on_saturday() }

test "nobody else can tell what's on a plate while one is still being inked" with scenarios {
  set_time_limit(5m)
  two_worlds.run(play, worlds => {
    group = warmed_up_friends()
    group.deal("parrot")
    for ink in [Ink.magenta, :black] { group.lock(ink) }
    outsiders = [copy group.ann, copy group.bo, signed_in("admin")]
    _ = worlds.secretly_either(
      owner: group.cy,
      outsiders: outsiders,
      () => group.cy.post_call(Server.printing.lock(group.id, 1, :cyan, Set.of([1, 2, 3]))),
      () => group.cy.post_call(Server.printing.lock(group.id, 1, :cyan, Set.of([60]))),
    )
    try_to_cheat(group.id, outsiders)
  })
}

// two_worlds needs an owner who still sees a difference at the end, so Ed inks his plate too.
fn ink_magenta_and_yellow(group: Group, plate: Plate) -> Reply {
  group.di.send(Server.printing.save(group.id, 1, :magenta, plate))
  group.ed.post_call(Server.printing.save(group.id, 1, :yellow, plate))
}

test "nobody can tell what was on a plate that's been handed over, or handed back" with scenarios {
  set_time_limit(5m)
  two_worlds.run(play, worlds => {
    group = warmed_up_friends()
    group.deal("parrot")
    outsiders = [copy group.cy, copy group.di]
    _ = worlds.secretly_either(
      owner: group.ed,
      outsiders: outsiders,
      () => ink_magenta_and_yellow(group, Set.of([1, 2, 3])),
      () => ink_magenta_and_yellow(group, Set.of([60])),
    )
    for name in ["Cy", "Di"] { group.hand_over(magenta, name) }
    try_to_cheat(group.id, outsiders)
  })
}

test "a printer with two plates can't tell what's on a third, nor can the one who had it"
    with scenarios {
  set_time_limit(5m)
  two_worlds.run(play, worlds => {
    group = warmed_up_friends()
    for name in ["Di", "Ed"] { group.sit_out(name, true) }
    group.deal("parrot")
    group.sit_out("Di", false)
    group.hand_over(:printer(:cyan), "Di")
    for ink in [Ink.magenta, :black] { group.lock(ink) }
    outsiders = [copy group.ann, copy group.cy]
    _ = worlds.secretly_either(
      owner: group.di,
      outsiders: outsiders,
      () => group.di.post_call(Server.printing.lock(group.id, 1, :cyan, Set.of([1, 2, 3]), 1)),
      () => group.di.post_call(Server.printing.lock(group.id, 1, :cyan, Set.of([60]), 1)),
    )
    try_to_cheat(group.id, outsiders)
  })
}

// Returns the reply to the last printer.
fn lock_every_plate(group: Group, plate: Plate) -> Reply {
  for ink in [Ink.cyan, :magenta, :yellow] {
    group.printer(ink).send(Server.printing.lock(group.id, 1, ink, plate))
  }

  group.ann.post_call(Server.printing.lock(group.id, 1, :black, plate))
}

// This stops where it's the guesser's move, so that any other way of making it would work.
test "nothing but revealing a plate shows it to the guesser" with scenarios {
  set_time_limit(5m)
  two_worlds.run(
    play,
    worlds => {
      group = warmed_up_friends()
      group.deal("parrot")
      _ = worlds.secretly_either(
        owner: group.cy,
        outsiders: [copy group.bo],
        () => lock_every_plate(group, Set.of([1, 2, 3])),
        () => lock_every_plate(group, Set.of([60])),
      )
    },
    except: ["POST /_calls/guessing/show_plate"],
  )
}

test "the guesser can't tell what's on a plate that they never revealed" with scenarios {
  set_time_limit(5m)
  two_worlds.run(
    play,
    worlds => {
      group = warmed_up_friends()
      group.deal("parrot")
      for ink in [Ink.magenta, :yellow, :black] { group.lock(ink) }
      outsiders = [copy group.bo]
      _ = worlds.secretly_either(
        owner: group.cy,
        outsiders: outsiders,
        () => group.cy.post_call(Server.printing.lock(group.id, 1, :cyan, Set.of([1, 2, 3]))),
        () => group.cy.post_call(Server.printing.lock(group.id, 1, :cyan, Set.of([60]))),
      )
      group.try_plate(:black, "fence")
      try_to_cheat(group.id, outsiders)
      group.try_plate(:yellow, "parrot")
    },
    except: ["POST /_calls/guessing/show_the_rest"],
  )
}

test "a watcher can't tell what's on an unrevealed plate, nor can the guesser after a scrap"
    with scenarios {
  set_time_limit(5m)
  is_scrapped = each(false, true)
  two_worlds.run(play, worlds => {
    group = warmed_up_friends()
    group.deal("parrot")
    for ink in [Ink.magenta, :yellow, :black] { group.lock(ink) }
    watcher = guest("Flo", group.shown().code)
    outsiders: List<TestClient> = if is_scrapped { [watcher, copy group.bo] } else { [watcher] }
    _ = worlds.secretly_either(
      owner: group.cy,
      outsiders: outsiders,
      () => group.cy.post_call(Server.printing.lock(group.id, 1, :cyan, Set.of([1, 2, 3]))),
      () => group.cy.post_call(Server.printing.lock(group.id, 1, :cyan, Set.of([60]))),
    )
    group.try_plate(:black, "fence")
    if is_scrapped { group.ann.send(Server.dealing.scrap(group.id, 1)) }
    try_to_cheat(group.id, outsiders)
  })
}

test "the guesser can't tell what the subject is" with scenarios {
  set_time_limit(5m)
  two_worlds.run(play, worlds => {
    group = warmed_up_friends()
    outsiders = [copy group.bo, signed_in("admin"), anonymous()]
    _ = worlds.secretly_either(
      owner: group.ann,
      outsiders: outsiders,
      () => group.ann.post_call(Server.subjects.add(group.id, "parrot")),
      () => group.ann.post_call(Server.subjects.add(group.id, "lighthouse")),
    )
    group.ann.send(Server.dealing.deal(group.id, 1))
    group.lock_all()
    group.try_plate(:black, "fence")
    try_to_cheat(group.id, outsiders)
  })
}

// This also stops where it's the guesser's move. Its two subjects are the rehearsal's two words.
test "nothing but a guess tells the guesser whether a word is right" with scenarios {
  set_time_limit(5m)
  two_worlds.run(
    play,
    worlds => {
      group = warmed_up_friends()
      _ = worlds.secretly_either(
        owner: group.ann,
        outsiders: [copy group.bo],
        () => group.ann.post_call(Server.subjects.add(group.id, "parrot")),
        () => group.ann.post_call(Server.subjects.add(group.id, "fence")),
      )
      group.ann.send(Server.dealing.deal(group.id, 1))
      group.lock_all()
      group.bo.send(Server.guessing.show_plate(group.id, 1, :cyan))
    },
    except: ["POST /_calls/guessing/guess"],
  )
}

test "no guest can tell what the host has waiting" with scenarios {
  set_time_limit(5m)
  two_worlds.run(play, worlds => {
    group = warmed_up_friends()
    outsiders = [copy group.bo, guest("Flo", group.shown().code)]
    listed = worlds.secretly(owner: group.ann, outsiders: outsiders, () => {
      group.ann.send(Server.subjects.add(group.id, "parrot"))
      group.ann.post_call(Server.subjects.list(group.id))
    })

    // They even have its id, which is only a subject's in one of the two worlds.
    try_to_cheat(group.id, outsiders, subject_id: listed.text_at("0.id"))
  })
}

test "an old host can't tell what the new one has added to her list" with scenarios {
  set_time_limit(5m)
  two_worlds.run(play, worlds => {
    group = warmed_up_friends()
    group.ann.send(Server.subjects.add(group.id, "kite"))
    group.make_host(group.ann, "Cy")
    outsiders = [copy group.ann]
    _ = worlds.secretly_either(
      owner: group.cy,
      outsiders: outsiders,
      () => group.cy.post_call(Server.subjects.add(group.id, "parrot")),
      () => group.cy.post_call(Server.subjects.add(group.id, "fence")),
    )
    try_to_cheat(group.id, outsiders)
  })
}
