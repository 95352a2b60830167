// The rules for how a game's own row may change.
import server/saved_state { Tx }
import ./game { Game }
import ./state { State }

pub fn check(before: State, after: State, edit tx: Tx) {
  games = after.games

  keeps_host = games.all_changes(before.games, (_, old_game, new_game) => {
    new_game?.host_id == (old_game?.host_id else tx.user_id)
  })

  kept_host = tx.keeps_rule("whoever starts a game is its host for good", keeps_host)
  proved require kept_host

  joins_alone = games.all_changes(before.games, (_, old_game, new_game) => {
    players = new_game?.players else []
    players.all(id => id == tx.user_id or (old_game is some(game) and game.players.has(id)))
  })

  kept_joining = tx.keeps_rule("nobody is put in a game by someone else", joins_alone)
  proved require kept_joining

  host_decides = games.all_changes(before.games, (_, old_game, new_game) => {
    (some(was), some(now)) = (old_game, new_game) else return true
    was.host_id == tx.user_id or changes_only_player(was, now, tx.user_id)
  })

  kept_deciding = tx.keeps_rule("all that a guest can change is their own place", host_decides)
  proved require kept_deciding
}

fn changes_only_player(was: Game, now: Game, player_id: Str) -> Bool {
  now.title == was.title and now.code == was.code and was.players.all(id => {
    id == player_id or (now.players.has(id) and now.sitting_out.has(id) == was.sitting_out.has(id))
  })
}
