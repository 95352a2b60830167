import server/private_rows { Private }
import ../share/inks { Inks }
import ../share/plates { Plate }
import ./game { Game }
import ./samples {
  guessed_round, is_allowed, is_allowed_after, locked_round, new_round, sample_game,
}
import ./seats { Seats }
import ./wording { Subject }

// Adds a round as a deal does, with a subject from the deck or off the sample game's list.
fn deal(edit state: State, number: Int, round: Round) {
  subject: Subject = if round.is_from_deck { "owl" } else { "parrot" }
  var dealt = copy round
  if not round.is_from_deck {
    state.subjects.remove(("friday", "first"))
    dealt.entered_by = "ann"
    dealt.seen_by.add("ann")
  }

  state.rounds.put(("friday", number), dealt)
  state.answers.put(("friday", number), Private("friday", subject))
}

// Whether the user may change the first round from `was` to `now`.
fn may_save(user_id: Str, was: Round?, now: Round) -> Bool {
  earlier = was else return is_allowed(user_id, current => deal(edit current, 1, now))
  is_allowed_after(
    user_id,
    current => current.rounds.put(("friday", 1), earlier),
    current => current.rounds.put(("friday", 1), now),
  )
}

fn may_change(user_id: Str, was: Round, change: fn(edit Round)) -> Bool {
  var now = copy was
  change(edit now)
  may_save(user_id, was, now)
}

test "only the host deals or scraps a round" {
  user_id = each("ann", "bo", "cy", "stranger")
  round = Round { ..new_round(), is_from_deck: each(false, true) }
  expect may_save(user_id, none, round) == (user_id == "ann")
  expect may_change(user_id, new_round(), it => { it.is_scrapped = true }) == (user_id == "ann")
}

test "a round starts with nothing locked" { expect not may_save("ann", none, locked_round()) }

test "a round's subject never changes, nor who entered or saw it" {
  expect not may_change("ann", new_round(), it => { it.is_from_deck = true })
  expect not may_change("ann", new_round(), it => { it.entered_by = "cy" })
  expect not may_change(
    "ann",
    Round { ..new_round(), seen_by: Set.of(["flo"]) },
    it => it.seen_by.clear(),
  )
  expect not is_allowed_after(
    "ann",
    current => current.answers.put(("friday", 1), Private<Subject>("friday", "parrot")),
    current => current.answers.put(("friday", 1), Private<Subject>("friday", "owl")),
  )
}

test "the host never guesses a subject of their own" {
  var round = new_round()
  round.seats.black = "flo"
  round.seats.guesser = "ann"
  round.is_from_deck = each(false, true)
  expect may_save("ann", none, round) == round.is_from_deck
}

// Ann entered "parrot", and passed the game to Flo, who passed it to Di. Ed was the host before
// that.
fn inherited_game() -> Game {
  var game = Game { ..sample_game(), host_id: "di", first_host_id: "ed" }
  game.past_hosts["ed"] = ""
  for player_id in ["ann", "flo"] { game.past_hosts[player_id] = "first" }
  game
}

test "a round says who entered its subject, and who saw it" {
  entered_by: Text? = each(some("ann"), some("di"), none)
  hosts: List<Text> = ["ann", "flo", "di"]
  seen_by = Set.of(hosts.filter(_ => each(false, true)))
  may_deal = is_allowed_after(
    "di",
    current => current.games.put("friday", inherited_game()),
    current => {
      deal(edit current, 1, new_round())
      current.rounds.put(("friday", 1), Round { ..new_round(), entered_by, seen_by })
    },
  )
  expect may_deal == (entered_by == "ann" and seen_by.size == 3)
}

test "nobody is handed the guessing of a subject that they entered, or saw as the host" {
  (is_old, player_id) = (each(false, true), each("ann", "flo", "di", "ed"))
  seats = Seats {
    cyan: "cy",
    magenta: "cy",
    yellow: "gus",
    black: "gus",
    guesser: "bo",
    second: Inks { magenta: true, black: true },
  }

  // An earlier release's round says nothing, so its subject was the first host's.
  var was = Round { seats, is_from_deck: false }
  if not is_old {
    was = Round { ..was, entered_by: "ann", seen_by: Set.of(["flo"]) }
  }

  var now = copy was
  now.hand_over(:guesser, player_id)
  may_guess = is_allowed_after(
    "di",
    current => {
      current.games.put("friday", inherited_game())
      current.rounds.put(("friday", 1), was)
    },
    current => current.rounds.put(("friday", 1), now),
  )
  expect may_guess == if is_old { player_id != "ed" } else { player_id is "di" | "ed" }
}

test "a round's subject is from the host's list or the deck" {
  (is_from_deck, answer) = (each(false, true), each("parrot", "owl", "okapi"))
  may_deal = is_allowed("ann", current => {
    deal(edit current, 1, Round { ..new_round(), is_from_deck })
    current.answers.put(("friday", 1), Private<Subject>("friday", answer))
  })

  expect may_deal == (answer == if is_from_deck { "owl" } else { "parrot" })
}

test "a round and its subject are dealt together, and the subject leaves the list" {
  parrot = Private<Subject>("friday", "parrot")
  expect not is_allowed("ann", current => current.rounds.put(("friday", 1), new_round()))
  expect not is_allowed("ann", current => current.answers.put(("friday", 1), parrot))
  expect not is_allowed("ann", current => {
    current.rounds.put(("friday", 1), new_round())
    current.answers.put(("friday", 1), parrot)
  })
}

test "a game has one round going at a time" {
  (first, number) = (each(new_round(), guessed_round([:right])), each(0, 2, 3))
  may_deal = is_allowed_after(
    "ann",
    current => current.rounds.put(("friday", 1), first),
    current => deal(edit current, number, new_round()),
  )
  expect may_deal == (first.is_over() and number == 2)
  expect not may_save("ann", Round { ..new_round(), is_scrapped: true }, new_round())
}

test "parts go to players who aren't sitting out" {
  player_id = each("bo", "cy", "di", "ed", "flo")
  var game = sample_game()
  if each(false, true) {
    game.sitting_out.add(player_id)
  } else {
    game.players.retain(id => id != player_id)
  }

  may_deal = is_allowed_after(
    "ann",
    current => current.games.put("friday", game),
    current => deal(edit current, 1, new_round()),
  )
  expect may_deal == (player_id == "flo")
}

test "no round is dealt after a game's finish, or its last" {
  (is_finished, number) = (each(false, true), each(50, 51))
  may_deal = is_allowed_after(
    "ann",
    current => {
      current.games.put("friday", Game { ..sample_game(), is_finished })
      for earlier in 1..number {
        current.rounds.put(("friday", earlier), guessed_round([:right]))
      }
    },
    current => deal(edit current, number, new_round()),
  )
  expect may_deal == (number == 50 and not is_finished)
}

test "nobody leaves a round that needs them" {
  (player_id, round) =
    (each("bo", "cy", "di", "ed", "flo"), each(new_round(), guessed_round([:right])))
  var game = sample_game()
  game.players.retain(id => id != player_id)
  may_leave = is_allowed_after(
    each("ann", player_id),
    current => current.rounds.put(("friday", 1), round),
    current => current.games.put("friday", game),
  )
  expect may_leave == (player_id == "flo" or round.is_over())
}

test "only its printer inks a plate, and not while it's locked" {
  (user_id, owner, is_locked) = (each("cy", "ann", "bo"), each("cy", "bo"), each(false, true))
  var round = new_round()
  round.locked.cyan = is_locked
  may_ink = is_allowed_after(
    user_id,
    current => current.rounds.put(("friday", 1), round),
    current => current.plates.put(("friday", 1, owner, false), Private<Plate>(owner, Set.of([3]))),
  )
  expect may_ink == (user_id == "cy" and owner == "cy" and not is_locked)
}

test "a printer with two plates can't change the one that's locked" {
  var round = new_round()
  round.seats = Seats { ..round.seats, black: "cy", second: Inks { black: true } }
  (locked, inked) = (each(Ink.cyan, :black), each(Ink.cyan, :black))
  round.locked.set(locked, true)
  key = round.seats.plate_key("friday", 1, inked)
  may_ink = is_allowed_after(
    "cy",
    current => current.rounds.put(("friday", 1), round),
    current => current.plates.put(key, Private<Plate>("cy", Set.of([3]))),
  )
  expect may_ink == (inked != locked)
}

test "a plate belongs to its printer, or nobody could be shown it" {
  expect not is_allowed_after(
    "cy",
    current => current.rounds.put(("friday", 1), new_round()),
    current => current.plates.put(("friday", 1, "cy", false), Private<Plate>("bo", Set.of([3]))),
  )
}

test "only its printer locks or unlocks a plate, until all four are locked" {
  user_id = each("cy", "ann", "bo")
  expect may_change(user_id, new_round(), it => { it.locked.cyan = true }) == (user_id == "cy")
  expect not may_change(user_id, locked_round(), it => { it.locked.cyan = false })
}

const wrong_guess = Guess { text: "cat", verdict: :wrong }

test "only the guesser reveals and guesses" {
  user_id = each("bo", "ann", "flo")
  expect may_change(user_id, locked_round(), it => it.revealed.push(:cyan)) == (user_id == "bo")
  showing = Round { ..locked_round(), revealed: [:cyan] }
  expect may_change(user_id, showing, it => it.guesses.push(wrong_guess)) == (user_id == "bo")
}

test "a plate is revealed, and then there's one guess" {
  expect not may_change("bo", locked_round(), it => it.revealed.extend([:cyan, :black]))
  showing = Round { ..locked_round(), revealed: [:cyan] }
  expect not may_change("bo", showing, it => it.revealed.push(:black))

  var scored = guessed_round([:right])
  expect may_change("bo", scored, it => it.revealed.extend([:yellow, :black]))
  scored.revealed.push(:black)
  expect not may_change("bo", scored, it => it.guesses.push(wrong_guess))
}

test "nothing is taken back, and only a printer counts a near miss" {
  (user_id, round) = (each("bo", "cy", "flo"), guessed_round([:wrong]))
  expect not may_change(user_id, round, it => it.guesses.clear())
  expect not may_change(user_id, round, it => { it.revealed[0] = :black })
  expect not may_change(user_id, round, it => { it.guesses[0].text = "parrot" })
  expect not may_change(user_id, round, it => { it.guesses[0].verdict = :right })
  expect may_change(user_id, round, it => { it.guesses[0].verdict = :close_enough })
    == (user_id == "cy")
}

test "neither a pass nor a right guess can be counted as a near miss" {
  var round = guessed_round([:wrong])
  round.guesses[0] =
    each(Guess { text: none, verdict: :wrong }, Guess { text: "parrot", verdict: :right })
  expect not may_change("cy", round, it => { it.guesses[0].verdict = :close_enough })
}

test "a new guess is right if it names the subject, or else wrong" {
  (text, fair) = each((some("Parrots"), Verdict.right), (some("macaw"), :wrong), (none, :wrong))
  made = Guess { text: text.map(it => Text(it)), verdict: each(Verdict.all) }
  showing = Round { ..locked_round(), revealed: [:cyan] }
  may_guess = is_allowed_after(
    "bo",
    current => {
      current.rounds.put(("friday", 1), showing)
      current.answers.put(("friday", 1), Private<Subject>("friday", "parrot"))
    },
    current => current.rounds.put(("friday", 1), Round { ..showing, guesses: [copy made] }),
  )
  expect may_guess == (made.verdict == fair)
}

test "a scrapped round stays as it was" {
  round = Round { ..guessed_round([:wrong]), is_scrapped: true }
  expect not may_change("bo", round, it => it.revealed.extend([:magenta, :yellow, :black]))
  expect not may_change("cy", round, it => { it.guesses[0].verdict = :close_enough })

  unfinished = Round { ..new_round(), is_scrapped: true }
  expect not may_change("cy", unfinished, it => { it.locked.cyan = true })
  expect not is_allowed_after(
    "cy",
    current => current.rounds.put(("friday", 1), unfinished),
    current => current.plates.put(("friday", 1, "cy", false), Private<Plate>("cy", Set.of([3]))),
  )
}

test "a scored round is never scrapped or marked down" {
  round = each(guessed_round([:right]), guessed_round([:wrong, :wrong, :wrong, :wrong]))
  expect not may_change("ann", round, it => { it.is_scrapped = true })
}

test "a game's score doesn't change while it's finished" {
  is_finished = each(false, true)
  was = each(guessed_round([:wrong, :right]), guessed_round([:wrong, :wrong, :wrong, :wrong]))
  var counted = copy was, shown = copy was
  counted.count_guess(0)
  shown.show_the_rest()
  (user_id, now) = each(("cy", counted), ("bo", shown))
  may_move = is_allowed_after(
    user_id,
    current => {
      current.games.put("friday", Game { ..sample_game(), is_finished })
      current.rounds.put(("friday", 1), was)
    },
    current => current.rounds.put(("friday", 1), now),
  )
  expect may_move == (not is_finished or user_id == "bo")
}

// ## Stand-ins
// In `new_round`, Cy, Di, Ed and Ann print and Bo guesses. Flo watches.

fn may_hand_over(user_id: Str, was: Round, part: Part, player_id: Str) -> Bool {
  may_change(user_id, was, it => it.hand_over(part, player_id))
}

test "only the host hands over a part" {
  user_id = each("ann", "bo", "cy", "flo")
  expect may_hand_over(user_id, new_round(), each(all_parts), "flo") == (user_id == "ann")
}

test "no plate that's locked, or part in a round that's over, changes hands" {
  var round = new_round()
  round.locked.cyan = true
  expect not may_hand_over("ann", round, :printer(:cyan), "flo")
  expect may_hand_over("ann", round, :printer(:magenta), "flo")
  expect may_hand_over("ann", guessed_round([:wrong]), :guesser, "flo")
  expect not may_hand_over("ann", guessed_round([:right]), :guesser, "flo")
  expect not may_hand_over("ann", Round { ..round, is_scrapped: true }, each(all_parts), "flo")
  expect not may_change("ann", round, it => {
    it.hand_over(:printer(:black), "flo")
    it.locked.black = true
  })
}

test "a stand-in is a player who isn't sitting out" {
  (part, player_id) = (each(all_parts), each("flo", "stranger"))
  var game = sample_game(), handed = new_round()
  game.sitting_out.add("flo")
  handed.hand_over(part, player_id)
  expect not is_allowed_after(
    "ann",
    current => {
      current.games.put("friday", game)
      current.rounds.put(("friday", 1), new_round())
    },
    current => current.rounds.put(("friday", 1), handed),
  )
}

test "a round remembers each hand-over" {
  var handed = new_round()
  handed.hand_over(each(all_parts), "flo")
  expect not may_save("ann", new_round(), Round { ..handed, relieved: Set() })
  expect not may_save("ann", new_round(), Round { ..handed, hand_overs: Map() })
  expect not may_change("ann", handed, it => it.relieved.clear())
  expect not may_change("ann", handed, it => it.hand_overs.clear())
}

test "nobody guesses who has had a plate in that round" {
  var round = new_round()
  round.hand_over(:printer(:magenta), "cy")
  expect not may_hand_over("ann", round, :guesser, "di")
  expect may_hand_over("ann", round, :guesser, "flo")
}

test "the host only takes over the guessing of a subject from the deck" {
  round = Round {
    seats: Seats { ..new_round().seats, black: "flo" },
    is_from_deck: each(false, true),
  }

  expect may_hand_over("ann", round, :guesser, "ann") == round.is_from_deck
}

test "a plate that's handed over starts blank, and no other is cleared" {
  var handed = new_round()
  handed.hand_over(:printer(:magenta), "cy")
  cyan: PlateKey = ("friday", 1, "cy", false)
  old_place: PlateKey = ("friday", 1, "di", false)
  new_place: PlateKey = ("friday", 1, "cy", true)
  keys = [cyan, old_place, new_place]
  left = keys.filter(_ => each(false, true))
  is_handed = each(false, true)
  may_clear = is_allowed_after(
    "ann",
    current => {
      current.rounds.put(("friday", 1), new_round())
      for key in keys { current.plates.put(key, Private<Plate>(key.2, Set.of([3]))) }
    },
    current => {
      if is_handed { current.rounds.put(("friday", 1), handed) }
      for key in keys {
        if not left.has(key) { current.plates.remove(key) }
      }
    },
  )
  expect may_clear == if is_handed { left == keys[..1] } else { left == keys }
}

test "a printer's two plates aren't swapped" {
  var round = new_round()
  round.hand_over(:printer(:magenta), "cy")
  expect not may_change("ann", round, it => { it.seats.second = Inks { cyan: true } })
}
