// How a game, and its list of subjects, may change. `State.rules` holds every change to these.
import ./game { Game, max_hosted, max_players }
import ./state { State }

pub fn keeps_host(before: State, after: State, user_id: Str) -> Bool {
  after.games.all_changes(before.games, (_, old_game, new_game) => {
    new_game is none or new_game?.host_id == (old_game?.host_id else user_id)
  })
}

// An earlier release had no limit, so this only tests the host of a game that's new.
pub fn starts_within_limit(before: State, after: State) -> Bool {
  after.games.all_changes(before.games, (_, was, now) => {
    (none, some(started)) = (was, now) else return true
    after.hosted_count(started.host_id) <= max_hosted
  })
}

// A proof starts from any rows at all, so this skips a game that had lost its host already.
pub fn host_plays(before: State, after: State) -> Bool {
  after.games.all_changes(before.games, (_, was, now) => {
    was.map(has_its_host) == false or now.map(has_its_host) != false
  })
}

fn has_its_host(game: Game) -> Bool { game.players.has(game.host_id) }

pub fn joins_alone(before: State, after: State, user_id: Str) -> Bool {
  after.games.all_changes(before.games, (_, old_game, new_game) => {
    players = new_game?.players else []
    players.all(id => id == user_id or (old_game is some(game) and game.players.has(id)))
  })
}

pub fn guest_changes_own_place(before: State, after: State, user_id: Str) -> Bool {
  after.games.all_changes(before.games, (_, old_game, new_game) => {
    (some(was), some(now)) = (old_game, new_game) else return true
    was.host_id == user_id or changes_only_player(was, now, user_id)
  })
}

fn changes_only_player(was: Game, now: Game, player_id: Str) -> Bool {
  now.title == was.title
    and now.code == was.code
    and now.is_finished == was.is_finished
    and was.players.all(id => {
      id == player_id
        or (now.players.has(id) and now.sitting_out.has(id) == was.sitting_out.has(id))
    })
}

pub fn joins_only_open_games(before: State, after: State) -> Bool {
  after.games.all_changes(before.games, (_, old_game, new_game) => {
    (some(was), some(now)) = (old_game, new_game) else return true
    now.players.all(id => was.players.has(id))
      or (not was.is_finished and now.players.size <= max_players)
  })
}

pub fn finishes_between_rounds(before: State, after: State) -> Bool {
  after.games.all_changes(before.games, (game_id, was, now) => {
    was?.is_finished == true or now?.is_finished != true or after.round_in_play(game_id) is none
  })
}

pub fn host_enters_subjects(before: State, after: State, user_id: Str) -> Bool {
  after.subjects.all_changes(before.subjects, (key, _, _) => {
    before.games.get(key.0)?.host_id == user_id
  })
}

// ## Deleting

pub fn is_deleted(before: State, after: State, game_id: Str) -> Bool {
  before.games.has(game_id) and not after.games.has(game_id)
}

pub fn host_deletes_finished_games(before: State, after: State, user_id: Str) -> Bool {
  after.games.all_changes(before.games, (_, was, now) => {
    (some(deleted), none) = (was, now) else return true
    deleted.host_id == user_id and deleted.is_finished
  })
}

// The rules about rounds let a deleted game off, which is safe because none of it is left.
pub fn deletes_whole_games(before: State, after: State) -> Bool {
  // A new table won't compile until it's listed here.
  State { names: _, games, subjects, rounds, answers, plates } = after

  games.all_changes(before.games, (game_id, _, now) => {
    now is not none
      or (subjects.count_under(game_id) == 0
        and rounds.count_under(game_id) == 0
        and answers.count_under(game_id) == 0
        and plates.count_under(game_id) == 0)
  })
}
