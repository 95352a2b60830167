// Starting a game, and listing a player's games.
import server/backend { Tx, User }
import ./access
import ./account
import ./game { Game, Title }
import ./state { State }

pub data ListedGame { key id: Text, title: Text, players: List<Text> }

export query list(user: User, db: State) -> List<ListedGame> {
  access.own_games(db, user).map(((id, game)) => ListedGame {
    id,
    title: game.title,
    players: game.players.map(player_id => account.name_of(db, player_id)),
  })
}

// Returns the new game's id.
export mutation create(user: User, edit db: State, edit tx: Tx, title: Title) -> Text {
  id = tx.new_id()
  db.games.insert(id, Game { title, host_id: user.id, players: [user.id] })
  id
}
