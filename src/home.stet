// The list of games on a player's first screen.
import server/backend { User }
import ../share/plates { Layer }
import ./access
import ./account
import ./game { Game }
import ./rounds
import ./state { State }
import ./tally { Tally }

pub type Status = my_move | playing | between_rounds | finished

pub data ListedGame {
  key id: Text,
  title: Text,
  players: List<Text>,
  status: Status,
  points: Int,
  cover: List<Layer>,  // The latest print that was scored, if there is one.
}

// `next` is what to pass as `before` for the following page, if there is one.
pub data GamePage { games: List<ListedGame>, next: Text? }

export query my_games(user: User, db: State, before: Text?) -> GamePage {
  page = access.own_games(db, user, before else "")
  bare = page.items.map(((id, game)) => (listed(user, db, id, game), latest_scored(user, db, id)))

  // The plates are fetched in a pass of their own, which the proof in secrets.stet can follow.
  games = bare.map(((game, latest)) => ListedGame {
    ..game,
    cover: if latest is some(number) {
      rounds.visible_layers(user, db, game.id, number)
    } else {
      []
    },
  })

  GamePage { games, next: page.next }
}

fn listed(user: User, db: State, id: Str, game: Game) -> ListedGame {
  ListedGame {
    id,
    title: game.title,
    players: game.players.map(player_id => account.name_of(db, player_id)),
    status: status(user, db, id, game),
    points: Tally.of_rounds(db.rounds_of(id)).points,
    cover: [],
  }
}

fn latest_scored(user: User, db: State, id: Str) -> Int? {
  access.scored_rounds(db, user, id).first()?.0
}

fn status(user: User, db: State, id: Str, game: Game) -> Status {
  if game.is_finished { return :finished }
  round = db.round_in_play(id) else return :between_rounds
  is_my_move = round.seats.parts_of(user.id).any(part => match part {
    :printer(ink) => not round.locked.has(ink)
    :guesser => round.stage() is :guessing
  })

  if is_my_move { :my_move } else { :playing }
}
