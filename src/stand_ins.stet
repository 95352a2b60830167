// The host hands a part in the round that's in play to a stand-in.
import calls
import server/backend { User }
import ../share/inks { Ink }
import ./access
import ./account
import ./game { Game }
import ./round { Round }
import ./seats { Part, PlateKey, all_parts }
import ./state { State }
import ./who_knows { Knowledge }

// `hand_overs_seen` is how often that part had changed hands on the host's screen, so an
// out-of-date one takes nothing from a later stand-in.
export mutation hand_over(
  user: User,
  edit db: State,
  game_id: Text,
  number: Int,
  part: Part,
  hand_overs_seen: Int,
  player_id: Text,
) {
  claim succeeds
    == (old db.games.row(game_id) is some(its_game)
      and its_game.host_id == user.id
      and access.players_round(old db, user, game_id, number) is some(was)
      and hand_overs_seen == was.times_handed_over(part)
      and may_take(its_game, was, part, player_id))
  claim if succeeds {
    moves_just_that_part(db, old db, game_id, number, part, player_id)
  }

  game = access.hosted_game(db, user, game_id)
  var round = access.round(db, user, game_id, number)
  round.check_can_hand_over(part, hand_overs_seen)
  if not game.players.has(player_id) { fail calls.invalid("They've left the game.") }
  if objection(game, round, part, player_id) is some(reason) {
    fail calls.invalid("{account.name_of(db, player_id)} {reason}.")
  }

  old_seats = round.seats
  round.hand_over(part, player_id)

  // The old squares go, and the stand-in's place is blank whatever was there.
  if part is :printer(ink) {
    db.plates.remove(old_seats.plate_key(game_id, number, ink))
    db.plates.remove(round.seats.plate_key(game_id, number, ink))
  }

  db.rounds.put((game_id, number), round)
}

pub data StandIn { key id: Text, name: Text, is_me: Bool }

pub data Offer { key part: Part, stand_ins: List<StandIn> }

// The parts that the host could hand over now, each with everyone who may take it.
pub fn offers(user: User, db: State, game: Game, round: Round) -> List<Offer> {
  if round.is_over() { return [] }
  everyone =
    game.players.map(id => StandIn { id, name: account.name_of(db, id), is_me: id == user.id })
  offers_to(everyone, game, round)
}

fn offers_to(everyone: [StandIn], game: Game, round: Round) -> List<Offer> {
  all_parts
    .filter(part => not round.is_locked(part))
    .map(part => Offer {
      part,
      stand_ins: everyone.filter(it => objection(game, round, part, it.id) is none),
    })
    .filter(offer => not offer.stand_ins.is_empty())
}

// Why one of the game's players can't take this part, in words that follow their name.
fn objection(game: Game, round: Round, part: Part, player_id: Str) -> Literal? {
  if player_id == round.seats.holder(part) { return "has that part already" }
  if game.sitting_out.has(player_id) { return "is sitting out" }
  if part is :guesser {
    return describe(try who_knows.knowledge_of(game, round, player_id))
  }

  if player_id == round.seats.guesser { return "is the guesser" }
  if round.seats.plate_count(player_id) >= 2 { return "has two plates already" }
  none
}

table describe(knowledge: Knowledge) -> Literal {
  :had_a_plate    => "has had a plate, and knows the subject"
  :entered_it     => "entered the subject"
  :saw_it_as_host => "saw the subject while hosting"
}

// `State.rules` would hold if every hand-over were refused, so the claims above say when one is
// taken, and what it does.

spec fn may_take(game: Game, round: Round, part: Part, player_id: Str) -> Bool {
  not round.is_over()
    and game.players.has(player_id)
    and not game.sitting_out.has(player_id)
    and player_id != round.seats.guesser
    and match part {
      :printer(ink) => not round.locked.has(ink)
        and player_id != round.seats.printer(ink)
        and not has_two_plates(round, player_id)
      :guesser => not round.has_had_plate(player_id)
        and not round.seen_by.has(player_id)
        and (round.is_from_deck or player_id != (round.entered_by else game.first_host()))
    }
}

spec fn has_two_plates(round: Round, player_id: Str) -> Bool {
  any first: Ink, second: Ink {
    first != second
      and round.seats.printer(first) == player_id
      and round.seats.printer(second) == player_id
  }
}

// The stand-in has the part. The other parts, their plates, the rest of the round and every other
// round are as they were, and so are the games, so nobody has been sat out.
spec fn moves_just_that_part(
  now: State,
  was: State,
  game_id: Str,
  number: Int,
  part: Part,
  player_id: Str,
) -> Bool {
  before = was.rounds.row((game_id, number)) else return false
  after = now.rounds.row((game_id, number)) else return false
  identical(now, State { ..was, rounds: now.rounds, plates: now.plates })
    and now.rounds.differs_only_at(was.rounds, (game_id, number))
    and identical(after, Round {
      ..before,
      seats: after.seats,
      hand_overs: after.hand_overs,
      relieved: after.relieved,
    })
    and every other: Part {
      after.seats.holder(other)
        == if other == part { player_id } else { before.seats.holder(other) }
    }
    and every key: PlateKey {
      is_cleared = part is :printer(ink)
        and (key == before.seats.plate_key(game_id, number, ink)
          or key == after.seats.plate_key(game_id, number, ink))
      identical(now.plates.row(key), if is_cleared { none } else { was.plates.row(key) })
    }
}
