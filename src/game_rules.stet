// How a game, and its list of subjects, may change. `State.rules` holds every change to these.
import server/private_rows
import ../share/visibility { is_visible }
import ./game { Game, max_hosted, max_players }
import ./state { State }

// Tests each game that was started earlier and has now changed. It's given the game's id too.
pub fn all_edits(before: State, after: State, is_allowed: fn(Str, Game, Game) -> Bool) -> Bool {
  after.games.all_changes(before.games, (game_id, old_game, new_game) => {
    (some(was), some(now)) = (old_game, new_game) else return true
    is_allowed(game_id, was, now)
  })
}

// ## Games and players

pub fn starter_hosts(before: State, after: State, user_id: Str) -> Bool {
  after.games.all_changes(before.games, (_, was, now) => {
    (none, some(started)) = (was, now) else return true
    started.host_id == user_id
  })
}

// An earlier release had no limit, so this only tests a host who has just started or been passed a
// game.
pub fn hosts_within_limit(before: State, after: State) -> Bool {
  after.games.all_changes(before.games, (_, was, now) => {
    game = now else return true
    was?.host_id == game.host_id or after.hosted_count(game.host_id) <= max_hosted
  })
}

// A proof starts from any rows at all, so this skips a game that had lost its host already.
pub fn host_plays(before: State, after: State) -> Bool {
  after.games.all_changes(before.games, (_, was, now) => {
    was.map(has_its_host) == false or now.map(has_its_host) != false
  })
}

fn has_its_host(game: Game) -> Bool { game.players.has(game.host_id) }

pub fn joins_alone(before: State, after: State, user_id: Str) -> Bool {
  after.games.all_changes(before.games, (_, old_game, new_game) => {
    players = new_game?.players else []
    players.all(id => id == user_id or (old_game is some(game) and game.players.has(id)))
  })
}

pub fn guest_changes_own_place(before: State, after: State, user_id: Str) -> Bool {
  all_edits(before, after, (_, was, now) => {
    was.host_id == user_id or changes_only_player(was, now, user_id)
  })
}

fn changes_only_player(was: Game, now: Game, player_id: Str) -> Bool {
  now.title == was.title
    and now.code == was.code
    and now.is_finished == was.is_finished
    and was.players.all(id => {
      id == player_id
        or (now.players.has(id) and now.sitting_out.has(id) == was.sitting_out.has(id))
    })
}

pub fn joins_only_open_games(before: State, after: State) -> Bool {
  all_edits(before, after, (_, was, now) => {
    now.players.all(id => was.players.has(id))
      or (not was.is_finished and now.players.size <= max_players)
  })
}

pub fn finishes_between_rounds(before: State, after: State) -> Bool {
  after.games.all_changes(before.games, (game_id, was, now) => {
    was?.is_finished == true or now?.is_finished != true or after.round_in_play(game_id) is none
  })
}

pub fn host_changes_subjects(before: State, after: State, user_id: Str) -> Bool {
  after.subjects.all_changes(before.subjects, (key, _, _) => {
    before.games.get(key.0)?.host_id == user_id
  })
}

// An earlier release took invisible text, so this only tests what has just been entered. It opens a
// private row, so only `State.rules` may call it.
pub fn enters_visible_text(before: State, after: State) -> Bool {
  after.games.all_changes(before.games, (_, was, now) => {
    game = now else return true
    was?.title == game.title or is_visible(game.title)
  })
    and after.subjects.all_changes(before.subjects, (_, _, now) => {
      stored = now else return true
      stored.read(private_rows.read_as(stored.owner)) is some(subject) and is_visible(subject)
    })
}

// ## Passing a game on

pub fn host_passes_open_games(before: State, after: State, user_id: Str) -> Bool {
  all_edits(before, after, (_, was, now) => {
    now.host_id == was.host_id or (was.host_id == user_id and not was.is_finished)
  })
}

pub fn passes_whole_games(before: State, after: State) -> Bool {
  // A new table won't compile until it's listed here.
  State { names: _, games: _, subjects, rounds, answers, plates } = after

  all_edits(before, after, (_, was, now) => {
    now.host_id == was.host_id
      or now == Game {
        ..was,
        host_id: now.host_id,
        first_host_id: now.first_host_id,
        past_hosts: now.past_hosts,
      }
  })
    and subjects.all_changes(before.subjects, (key, _, _) => not is_passed_on(before, after, key.0))
    and rounds.all_changes(before.rounds, (key, _, _) => not is_passed_on(before, after, key.0))
    and answers.all_changes(before.answers, (key, _, _) => not is_passed_on(before, after, key.0))
    and plates.all_changes(before.plates, (key, _, _) => not is_passed_on(before, after, key.0))
}

fn is_passed_on(before: State, after: State, game_id: Str) -> Bool {
  before.games.get(game_id) is some(was)
    and after.games.get(game_id) is some(now)
    and now.host_id != was.host_id
}

// A deal goes by this record, to keep a past host from guessing a subject that they know.
pub fn remembers_past_hosts(before: State, after: State) -> Bool {
  all_edits(before, after, (game_id, was, now) => {
    is_passed = now.host_id != was.host_id
    now.first_host() == was.first_host()
      and was.past_hosts.all((id, newest_seen) => {
        now.past_hosts.get(id) == newest_seen or (is_passed and id == was.host_id)
      })
      and (not is_passed
        or (now.past_hosts.get(was.host_id) is some(newest_seen)
          and before.subjects_of(game_id).all(((key, _)) => key.1 <= newest_seen)))
  })
}

// ## Deleting a game

pub fn is_deleted(before: State, after: State, game_id: Str) -> Bool {
  before.games.has(game_id) and not after.games.has(game_id)
}

pub fn host_deletes_finished_games(before: State, after: State, user_id: Str) -> Bool {
  after.games.all_changes(before.games, (_, was, now) => {
    (some(deleted), none) = (was, now) else return true
    deleted.host_id == user_id and deleted.is_finished
  })
}

// The rules about rounds let a deleted game off, which is safe because none of it is left.
pub fn deletes_whole_games(before: State, after: State) -> Bool {
  // A new table won't compile until it's listed here.
  State { names: _, games, subjects, rounds, answers, plates } = after

  games.all_changes(before.games, (game_id, _, now) => {
    now is not none
      or (subjects.count_under(game_id) == 0
        and rounds.count_under(game_id) == 0
        and answers.count_under(game_id) == 0
        and plates.count_under(game_id) == 0)
  })
}
