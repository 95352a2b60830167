// What a player is shown of a round.
import server/backend { User }
import ../share/inks { Ink }
import ./access
import ./account
import ./round { Stage }
import ./seats { Part, Seats }
import ./state { State }

pub data Printer { key ink: Ink, name: Text }

pub data Lineup { printers: List<Printer>, guesser: Text, my_part: Part }

pub data ShownRound { game_id: Text, key number: Int, stage: Stage, lineup: Lineup, subject: Text? }

export query show(user: User, db: State, game_id: Text, number: Int) -> ShownRound {
  round = access.round(db, user, game_id, number)
  ShownRound {
    game_id,
    number,
    stage: round.stage(),
    lineup: lineup(user, db, round.seats),
    subject: access.subject(db, user, game_id, number),
  }
}

pub fn lineup(user: User, db: State, seats: Seats) -> Lineup {
  Lineup {
    printers: Ink.all.map(ink => Printer { ink, name: account.name_of(db, seats.printer(ink)) }),
    guesser: account.name_of(db, seats.guesser),
    my_part: seats.part_of(user.id),
  }
}
