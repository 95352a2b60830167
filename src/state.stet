// What the server saves, and the rules that it follows. Rows are held in memory, and each change is
// synced to a log on disk before the reply is sent.
import server/members
import server/private_rows { Private }
import server/saved_state
import server/store
import ./game { Game }
import ./game_rules
import ./roles { Role }
import ./wording { Subject }

// A form shows the message that follows each `where`.
pub type UserName = Text
  where not it.is_blank() and it.char_count() <= 100, "Enter a name of up to 100 characters."

pub data GameIndexes { code: store.Index<Text>, player: store.Index<Text> }

pub GameIndexes is store.Indexes<Text, Game> {
  fn add_keys(edit self, _id: Text, game: Game) {
    @code.add_unique(game.code)
    for player_id in game.players { @player.add(player_id) }
  }
}

pub type State {
  // By user id. Show these to others, and not email addresses.
  pub names: store.Table<Text, UserName> = store.Table(),
  pub games: store.Table<Text, Game, store.InMemory, GameIndexes> = store.Table(),  // by id

  // The subjects that are waiting to be dealt, by game and id. The host owns them.
  pub subjects: store.Table<(Text, Text), Private<Subject>> = store.Table(),
}

pub State is store.Tables

pub const database = saved_state.Database<State>.new()

// Users sign in with an email address that they've shown is theirs. Their session is in a cookie.
pub const store_options: saved_state.Options = saved_state.Options {
  members: members.Options {
    token_transport: :cookie,
    names: :confirmed_emails,
    // So that an admin who leaves can be removed by another. Any admin can then demote or disable
    // the rest, so say that in your README.
    top_role: Role.admin.rank(),
  },
}

pub State is saved_state.Stored {
  keeps_members = true
  keeps_jobs = true
  staff_role = Role.staff.rank()  // The lowest rank for an export that takes `Staff`.

  // This runs after every change, whichever mutation, job or sign-up made it. If a rule is broken,
  // nothing is saved.
  fn rules(before: State, after: State, edit tx: saved_state.Tx) {
    // A new table won't compile until it's listed here. Give it a rule, or write `name: _`.
    State { names, games: _, subjects: _ } = after

    only_own_name = names.all_changes(before.names, (member_id, _, _) => member_id == tx.user_id)
    tx.guard_rule(
      "only staff can set someone else's name",
      only_own_name or tx.role >= Role.staff.rank(),
    )

    keeps_host = game_rules.keeps_host(before, after, tx.user_id)
    kept_host = tx.keeps_rule("whoever starts a game is its host for good", keeps_host)
    proved require kept_host

    joins_alone = game_rules.joins_alone(before, after, tx.user_id)
    kept_joining = tx.keeps_rule("nobody is put in a game by someone else", joins_alone)
    proved require kept_joining

    guest_changes_own_place = game_rules.guest_changes_own_place(before, after, tx.user_id)
    kept_places =
      tx.keeps_rule("all that a guest can change is their own place", guest_changes_own_place)
    proved require kept_places

    host_enters_subjects = game_rules.host_enters_subjects(before, after, tx.user_id)
    kept_subjects = tx.keeps_rule("only the host changes the subjects", host_enters_subjects)
    proved require kept_subjects
  }
}
