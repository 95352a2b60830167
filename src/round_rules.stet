// How a round and its secrets may change. `State.rules` holds every change to these. The only way
// that a round or its subject ever goes is with the whole of its game.
import server/private_rows
import ../share/inks { Ink }
import ./deck
import ./game { max_rounds }
import ./game_rules { all_edits, is_deleted }
import ./round { Guess, Round, Verdict }
import ./seats { Part, PlateKey, all_parts }
import ./state { State }
import ./wording

// Tests each round that was dealt earlier and has now changed.
fn all_moves(before: State, after: State, is_allowed: fn(Round, Round) -> Bool) -> Bool {
  after.rounds.all_changes(before.rounds, (_, old_round, new_round) => {
    (some(was), some(now)) = (old_round, new_round) else return true
    is_allowed(was, now)
  })
}

// ## Dealing

pub fn host_deals_and_scraps(before: State, after: State, user_id: Str) -> Bool {
  after.rounds.all_changes(before.rounds, (key, was, now) => {
    was?.is_scrapped == now?.is_scrapped or before.games.get(key.0)?.host_id == user_id
  })
}

pub fn starts_fresh(before: State, after: State) -> Bool {
  after.rounds.all_changes(before.rounds, (_, was, now) => {
    (none, some(dealt)) = (was, now) else return true
    dealt == Round {
      seats: dealt.seats,
      is_from_deck: dealt.is_from_deck,
      entered_by: dealt.entered_by,
      seen_by: dealt.seen_by,
    }
  })
}

pub fn keeps_the_subject_and_who_saw_it(before: State, after: State) -> Bool {
  after.answers.all_changes(before.answers, (key, was, _) => {
    was is none or is_deleted(before, after, key.0)
  })
    and after.rounds.all_changes(before.rounds, (key, was, now) => {
      if is_deleted(before, after, key.0) { return true }
      was is none
        or (now?.is_from_deck == was?.is_from_deck
          and now?.entered_by == was?.entered_by
          and now?.seen_by == was?.seen_by)
    })
}

// A round gets its subject as it's dealt, either from the deck or off the host's list.
// This opens private rows, so only `State.rules` may call it.
pub fn deals_a_fair_subject(before: State, after: State) -> Bool {
  after.answers.all_changes(before.answers, (key, _, _) => {
    if is_deleted(before, after, key.0) { return true }
    after.rounds.has(key) and not before.rounds.has(key)
  })
    and after.rounds.all_changes(before.rounds, (key, was, now) => {
      (none, some(dealt)) = (was, now) else return true
      stored = after.answers.get(key) else return false
      answer = stored.read(private_rows.read_as(key.0)) else return false
      if dealt.is_from_deck { return deck.has(answer) }
      not after.subjects.all_changes(before.subjects, (id, old_row, new_row) => {
        (some(taken), none) = (old_row, new_row) else return true
        id.0 != key.0 or taken.read(private_rows.read_as(taken.owner)) != answer
      })
    })
}

pub fn one_at_a_time(before: State, after: State) -> Bool {
  after.rounds.all_changes(before.rounds, (key, was, now) => {
    if is_deleted(before, after, key.0) { return true }
    if was is some(round) { return not round.is_over() or now?.is_over() == true }
    key.1 == 1 or (key.1 > 1 and before.rounds.get((key.0, key.1 - 1))?.is_over() == true)
  })
}

// This covers both a deal and a hand-over.
pub fn parts_go_to_players(before: State, after: State) -> Bool {
  after.rounds.all_changes(before.rounds, (key, was, now) => {
    round = now else return true
    all_parts.all(part => {
      id = round.seats.holder(part)
      (was is some(earlier) and earlier.seats.holder(part) == id)
        or (after.games.get(key.0) is some(game)
          and game.players.has(id)
          and not game.sitting_out.has(id))
    })
  })
}

pub fn deals_only_in_open_games(before: State, after: State) -> Bool {
  after.rounds.all_changes(before.rounds, (key, was, _) => {
    was is not none or (key.1 <= max_rounds and after.games.get(key.0)?.is_finished == false)
  })
}

pub fn keeps_its_players(before: State, after: State) -> Bool {
  all_edits(before, after, (game_id, was, now) => {
    round = after.round_in_play(game_id) else return true
    round.seats.all(id => now.players.has(id) or not was.players.has(id))
  })
}

// ## Who may guess
// These don't ask who_knows.stet, or a mistake there would change the rule along with the code.

pub fn guesser_has_not_seen_the_subject(before: State, after: State) -> Bool {
  after.rounds.all_changes(before.rounds, (key, was, now) => {
    round = now else return true
    guesser = round.seats.guesser
    was?.seats.guesser == guesser
      or round.is_from_deck
      or (not round.seen_by.has(guesser)
        and (round.entered_by else before.games.get(key.0)?.first_host()) != guesser)
  })
}

// The rule above rests on this record. A waiting subject is owned by whoever entered it.
pub fn records_who_knows(before: State, after: State) -> Bool {
  after.rounds.all_changes(before.rounds, (key, was, now) => {
    (none, some(dealt)) = (was, now) else return true
    if dealt.is_from_deck { return true }
    game = before.games.get(key.0) else return false
    dealt.seen_by.has(game.host_id)
      and after.subjects.all_changes(before.subjects, (id, old_row, new_row) => {
        (some(taken), none) = (old_row, new_row) else return true
        id.0 != key.0
          or (dealt.entered_by == taken.owner and game.past_hosts.all((past_host, newest_seen) => {
            newest_seen < id.1 or dealt.seen_by.has(past_host)
          }))
      })
  })
}

// Seats' own `where` keeps a plate from going to the guesser.
pub fn guesser_has_had_no_plate(before: State, after: State) -> Bool {
  all_moves(before, after, (was, now) => {
    not changes_hands(was, now, :guesser) or not now.has_had_plate(now.seats.guesser)
  })
}

// ## Stand-ins

fn changes_hands(was: Round, now: Round, part: Part) -> Bool {
  now.seats.holder(part) != was.seats.holder(part)
}

pub fn host_hands_over(before: State, after: State, user_id: Str) -> Bool {
  after.rounds.all_changes(before.rounds, (key, old_round, new_round) => {
    (some(was), some(now)) = (old_round, new_round) else return true
    now.seats == was.seats or before.games.get(key.0)?.host_id == user_id
  })
}

pub fn hands_over_open_parts(before: State, after: State) -> Bool {
  all_moves(before, after, (was, now) => all_parts.all(part => {
    not changes_hands(was, now, part)
      or not (was.is_over() or was.is_locked(part) or now.is_locked(part))
  }))
}

// `guesser_has_had_no_plate` rests on this record, and so does telling that a screen is out of
// date.
pub fn records_hand_overs(before: State, after: State) -> Bool {
  all_moves(before, after, (was, now) => {
    was.relieved.all(it => now.relieved.has(it))
      and all_parts.all(part => if changes_hands(was, now, part) {
        now.times_handed_over(part) > was.times_handed_over(part)
          and now.relieved.has((Text(was.seats.holder(part)), part))
      } else {
        now.times_handed_over(part) == was.times_handed_over(part)
      })
  })
}

// A plate that keeps its printer keeps its place too, or it could be swapped for their other one.
pub fn stand_in_starts_blank(before: State, after: State) -> Bool {
  after.rounds.all_changes(before.rounds, (key, old_round, new_round) => {
    (some(was), some(now)) = (old_round, new_round) else return true
    Ink.all.all(ink => if changes_hands(was, now, :printer(ink)) {
      not after.plates.has(was.seats.plate_key(key.0, key.1, ink))
        and not after.plates.has(now.seats.plate_key(key.0, key.1, ink))
    } else {
      now.seats.second.has(ink) == was.seats.second.has(ink)
    })
  })
}

// Whether a plate was handed over from this place, or to it.
fn is_handed_over(before: State, after: State, key: PlateKey) -> Bool {
  was = before.rounds.get((key.0, key.1)) else return false
  now = after.rounds.get((key.0, key.1)) else return false
  Ink.all.any(ink => {
    changes_hands(was, now, :printer(ink))
      and (key == was.seats.plate_key(key.0, key.1, ink)
        or key == now.seats.plate_key(key.0, key.1, ink))
  })
}

// ## Printing

pub fn inks_own_plate(before: State, after: State, user_id: Str) -> Bool {
  after.plates.all_changes(before.plates, (key, _, now) => {
    if is_deleted(before, after, key.0) { return true }
    if now is none { return is_handed_over(before, after, key) }
    key.2 == user_id
      and now?.owner == user_id
      and before.rounds.get((key.0, key.1)) is some(round)
      and Ink.all.any(ink => {
        round.seats.plate_key(key.0, key.1, ink) == key and not round.locked.has(ink)
      })
      and not round.is_scrapped
  })
}

pub fn locks_own_plate(before: State, after: State, user_id: Str) -> Bool {
  all_moves(before, after, (was, now) => Ink.all.all(ink => {
    now.locked.has(ink) == was.locked.has(ink)
      or (was.seats.printer(ink) == user_id and not was.locked.is_full())
  }))
}

// ## Guessing

pub fn guesser_moves(before: State, after: State, user_id: Str) -> Bool {
  all_moves(before, after, (was, now) => {
    was.seats.guesser == user_id
      or (now.revealed == was.revealed and now.guesses.size == was.guesses.size)
  })
}

// Round's own `where` keeps the guesses from outnumbering the plates.
pub fn takes_turns(before: State, after: State) -> Bool {
  all_moves(before, after, (was, now) => {
    if was.is_over() { return now.guesses.size == was.guesses.size }
    now.revealed.size == was.revealed.size
      or (now.revealed.size == was.guesses.size + 1 and now.guesses.size == was.guesses.size)
  })
}

pub fn keeps_history(before: State, after: State, user_id: Str) -> Bool {
  all_moves(before, after, (was, now) => {
    is_printer = was.seats.is_printer(user_id)
    now.revealed.size >= was.revealed.size
      and now.revealed[..was.revealed.size] == was.revealed
      and keeps_guesses(was.guesses, now.guesses, may_count: is_printer)
  })
}

fn keeps_guesses(was: [Guess], now: [Guess], may_count: Bool = false) -> Bool {
  claim result == every position, guess in was {
    now.get(position) is some(kept) and is_kept(guess, kept, may_count)
  }

  for position, guess in was {
    if not (now.get(position) is some(kept) and is_kept(guess, kept, may_count)) { return false }
  }

  true
}

// A near miss is a word that was wrong, so neither a pass nor a right guess can be counted.
fn is_kept(was: Guess, now: Guess, may_count: Bool) -> Bool {
  is_near_miss = was.text is not none and was.verdict is :wrong
  now == was or (may_count and is_near_miss and now == Guess { ..was, verdict: :close_enough })
}

// So a guess is never saved as a near miss, which leaves `keeps_history` as the only way to one.
// This opens a private row, so only `State.rules` may call it.
pub fn judges_fairly(before: State, after: State) -> Bool {
  after.rounds.all_changes(before.rounds, (key, old_round, new_round) => {
    (some(was), some(now)) = (old_round, new_round) else return true
    made = now.guesses.get(was.guesses.size) else return true
    is_match = made.text is some(text)
      and before.answers.get(key) is some(stored)
      and stored.read(private_rows.read_as(key.0)) is some(answer)
      and wording.is_same_thing(answer, text)
    now.guesses.size == was.guesses.size + 1
      and made.verdict == if is_match { Verdict.right } else { :wrong }
  })
}

// ## The score

// What a player may see depends on the round, so this keeps its hidden plates hidden for good.
pub fn scrapped_stays_as_it_was(before: State, after: State) -> Bool {
  all_moves(before, after, (was, now) => {
    not (was.is_scrapped or now.is_scrapped) or now == Round { ..was, is_scrapped: true }
  })
}

pub fn score_stands(before: State, after: State) -> Bool {
  all_moves(before, after, (was, now) => {
    was.stage() is not :scored or (now.stage() is :scored and now.points() >= was.points())
  })
}

// A game's score is the points of its rounds that are scored, and how many of those there are.
pub fn final_score_stands(before: State, after: State) -> Bool {
  after.rounds.all_changes(before.rounds, (key, was, now) => {
    if is_deleted(before, after, key.0) { return true }
    before.games.get(key.0)?.is_finished != true
      or (now?.stage() == was?.stage() and now?.points() == was?.points())
  })
}
