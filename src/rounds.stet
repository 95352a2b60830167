// What a player is shown of a round.
import server/backend { User }
import ../share/inks { Ink, Inks }
import ../share/plates { Layer }
import ./access
import ./account
import ./round { Stage }
import ./seats { Part, Seats }
import ./state { State }

pub data Printer { key ink: Ink, name: Text }

pub data Lineup { printers: List<Printer>, guesser: Text, my_part: Part }

pub data ShownRound {
  game_id: Text,
  key number: Int,
  stage: Stage,
  lineup: Lineup,
  subject: Text?,
  locked: Inks,
  layers: List<Layer>,  // Just the plates that this player may see.
}

export query show(user: User, db: State, game_id: Text, number: Int) -> ShownRound {
  round = access.round(db, user, game_id, number)
  ShownRound {
    game_id,
    number,
    stage: round.stage(),
    lineup: lineup(user, db, round.seats),
    subject: access.subject(db, user, game_id, number),
    locked: round.locked,
    layers: Ink.all.filter_map(ink => Layer {
      ink,
      plate: try access.plate(db, user, game_id, number, ink),
    }),
  }
}

pub fn lineup(user: User, db: State, seats: Seats) -> Lineup {
  Lineup {
    printers: Ink.all.map(ink => Printer { ink, name: account.name_of(db, seats.printer(ink)) }),
    guesser: account.name_of(db, seats.guesser),
    my_part: seats.part_of(user.id),
  }
}
