// The host hands a part in the round that's in play to a stand-in.
import calls
import server/backend { User }
import ./access
import ./account
import ./game { Game }
import ./round { Round }
import ./seats { Part, all_parts }
import ./state { State }

// `hand_overs_seen` is how often that part had changed hands on the host's screen, so an
// out-of-date one takes nothing from a later stand-in.
export mutation hand_over(
  user: User,
  edit db: State,
  game_id: Text,
  number: Int,
  part: Part,
  hand_overs_seen: Int,
  player_id: Text,
) {
  game = access.hosted_game(db, user, game_id)
  var round = access.round(db, user, game_id, number)
  round.check_can_hand_over(part, hand_overs_seen)
  if not game.players.has(player_id) { fail calls.invalid("They've left the game.") }
  if objection(game, round, part, player_id) is some(reason) {
    fail calls.invalid("{account.name_of(db, player_id)} {reason}.")
  }

  old_seats = round.seats
  round.hand_over(part, player_id)

  // The old squares go, and the stand-in's place is blank whatever was there.
  if part is :printer(ink) {
    db.plates.remove(old_seats.plate_key(game_id, number, ink))
    db.plates.remove(round.seats.plate_key(game_id, number, ink))
  }

  db.rounds.put((game_id, number), round)
}

pub data StandIn { key id: Text, name: Text, is_me: Bool }

pub data Offer { key part: Part, stand_ins: List<StandIn> }

// The parts that the host could hand over now, each with everyone who may take it.
pub fn offers(user: User, db: State, game: Game, round: Round) -> List<Offer> {
  if round.is_over() { return [] }
  everyone =
    game.players.map(id => StandIn { id, name: account.name_of(db, id), is_me: id == user.id })
  offers_to(everyone, game, round)
}

fn offers_to(everyone: [StandIn], game: Game, round: Round) -> List<Offer> {
  all_parts
    .filter(part => not round.is_locked(part))
    .map(part => Offer {
      part,
      stand_ins: everyone.filter(it => objection(game, round, part, it.id) is none),
    })
    .filter(offer => not offer.stand_ins.is_empty())
}

// Why one of the game's players can't take this part, in words that follow their name.
fn objection(game: Game, round: Round, part: Part, player_id: Str) -> Literal? {
  if player_id == round.seats.holder(part) { return "has that part already" }
  if game.sitting_out.has(player_id) { return "is sitting out" }
  if part is :guesser {
    if round.has_had_plate(player_id) { return "has had a plate, and knows the subject" }
    if player_id == game.host_id and not round.is_from_deck { return "entered the subject" }
  } else {
    if player_id == round.seats.guesser { return "is the guesser" }
    if round.seats.plate_count(player_id) >= 2 { return "has two plates already" }
  }

  none
}
