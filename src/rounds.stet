// What a player is shown of a round.
import server/backend { User }
import ../share/inks { Ink, Inks }
import ../share/plates { Layer }
import ./access
import ./account
import ./game { Game }
import ./round { Guess, Round, Stage, points_for }
import ./seats { Part, Seats }
import ./stand_ins { Offer }
import ./state { State }

pub data Printer { key ink: Ink, name: Text }

pub data Lineup { printers: List<Printer>, guesser: Text, my_inks: List<Ink>, am_guesser: Bool }

// A round has four turns. `ink` is none until its plate is revealed.
pub data Turn { key position: Int, worth: Int, ink: Ink?, guess: Guess?, may_count: Bool }

pub data ShownRound {
  game_id: Text,
  key number: Int,
  stage: Stage,
  lineup: Lineup,
  subject: Text?,
  locked: Inks,
  hand_overs: Map<Part, Int>,  // how often each part has changed hands, if it has
  lost_parts: List<Part>,      // This player had them, and they were handed over.
  offers: List<Offer>,         // Only the host has any.
  layers: List<Layer>,         // Just the plates that this player may see.
  revealed: List<Ink>,
  turns: List<Turn>,
  awaits_guess: Bool,
  plates_used: Int?,
  points: Int,
}

export query show(user: User, db: State, game_id: Text, number: Int) -> ShownRound {
  game = access.game(db, user, game_id)
  round = access.round(db, user, game_id, number)
  ShownRound {
    game_id,
    number,
    stage: round.stage(),
    lineup: lineup(user, db, round.seats),
    subject: access.subject(db, user, game_id, number),
    locked: round.locked,
    hand_overs: round.hand_overs,
    lost_parts: round.parts_lost_by(user.id),
    offers: if access.is_host(user, game) { stand_ins.offers(user, db, game, round) } else { [] },
    layers: visible_layers(user, db, game_id, number),
    revealed: round.revealed,
    turns: List.filled_by(4, position => turn(user, game, round, position)),
    awaits_guess: round.awaits_guess(),
    plates_used: round.plates_used(),
    points: round.points(),
  }
}

pub data HungPrint {
  key number: Int,
  subject: Text,
  guesser: Text,
  points: Int,
  layers: List<Layer>,
}

// The rounds that have been scored, newest first.
export query gallery(user: User, db: State, game_id: Text) -> List<HungPrint> {
  access.scored_rounds(db, user, game_id).map(((number, round)) => HungPrint {
    number,
    subject: access.subject(db, user, game_id, number) else "",
    guesser: account.name_of(db, round.seats.guesser),
    points: round.points(),
    layers: visible_layers(user, db, game_id, number),
  })
}

pub fn visible_layers(user: User, db: State, game_id: Str, number: Int) -> List<Layer> {
  claim if succeeds {
    every ink: Ink {
      if access.plate(db, user, game_id, number, ink) returns some(plate) {
        any layer in result { layer.ink == ink and identical(layer.plate, plate) }
      }
    }
  }

  seen = Ink.all.map(ink => (ink, access.plate(db, user, game_id, number, ink)))
  seen.filter_map(((ink, plate)) => Layer { ink, plate: try plate })
}

fn turn(user: User, game: Game, round: Round, position: Int) -> Turn {
  Turn {
    position,
    worth: points_for(position + 1),
    ink: round.revealed.get(position),
    guess: round.guesses.get(position),
    may_count: access.may_count(user, game, round, position),
  }
}

pub fn lineup(user: User, db: State, seats: Seats) -> Lineup {
  Lineup {
    printers: Ink.all.map(ink => Printer { ink, name: account.name_of(db, seats.printer(ink)) }),
    guesser: account.name_of(db, seats.guesser),
    my_inks: Ink.all.filter(ink => seats.printer(ink) == user.id),
    am_guesser: seats.guesser == user.id,
  }
}
