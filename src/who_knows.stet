// Who knows a round's subject, and so can't be its guesser. The deal and a hand-over both ask
// `knowledge_of`. What it goes by is saved in three steps.
//
// 1. A host enters a subject. Its row is owned by them, and its id sorts after every earlier one.
// 2. A host passes the game on. `Game.past_hosts` keeps the id of the newest subject on their list,
//    so they've seen each waiting subject up to that one, and none after it.
// 3. A subject is dealt, and its row goes. So the round keeps its owner as `Round.entered_by`, and
//    the hosts who saw it as `Round.seen_by`. A later host never sees it. If it's from the deck,
//    `Round.is_from_deck` says so, and nobody has entered or seen it.
//
// A round from before games could be passed on has neither `entered_by` nor `seen_by`. Unless it's
// from the deck, its subject was the first host's, which is what `Game.first_host_id` is kept for.
import ./access { WaitingSubject }
import ./game { Game }
import ./round { Round }
import ./seats { Seats }

// How a player has come to know a subject.
pub type Knowledge = had_a_plate | entered_it | saw_it_as_host

// This is none if the round's subject would be a surprise to them.
pub fn knowledge_of(game: Game, round: Round, player_id: Str) -> Knowledge? {
  if round.has_had_plate(player_id) { return :had_a_plate }
  if author(game, round) == player_id { return :entered_it }
  if round.seen_by.has(player_id) { return :saw_it_as_host }
  none
}

fn author(game: Game, round: Round) -> Text? {
  if round.is_from_deck { none } else { round.entered_by else game.first_host() }
}

// ## Keeping the record

// What `past_hosts` has for a host whose list was empty. It sorts before every id.
const no_subject = ""

// The host is about to pass the game on, and has seen the subjects with these ids.
pub fn remember_host(edit game: Game, waiting: [Text]) {
  game.first_host_id = game.first_host()
  game.past_hosts[game.host_id] = waiting.max() else no_subject
}

// The round that this subject would make, if it were dealt now.
pub fn round_for(game: Game, seats: Seats, subject: WaitingSubject) -> Round {
  seen_by = hosts_who_saw(game, subject.id)
  Round { seats, is_from_deck: false, entered_by: subject.entered_by, seen_by }
}

// Everyone who has been the host while this subject was waiting.
fn hosts_who_saw(game: Game, subject_id: Str) -> Set<Text> {
  claim every id: Text {
    result.has(id)
      == (id == game.host_id or (game.past_hosts.get(id) is some(newest) and subject_id <= newest))
  }

  var seen_by = Set.of([copy game.host_id])
  for player_id, newest_seen in game.past_hosts {
    invariant every id: Text {
      seen_by.has(id)
        == (id == game.host_id
          or (not _rest.has(id)
            and game.past_hosts.get(id) is some(newest)
            and subject_id <= newest))
    }

    if subject_id <= newest_seen { seen_by.add(player_id) }
  }

  seen_by
}
