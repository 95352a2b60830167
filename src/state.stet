// What the server saves, and the rules that it follows. Rows are held in memory, and each change is
// synced to a log on disk before the reply is sent.
import server/members
import server/private_rows { Private }
import server/saved_state { Tx }
import server/store
import ../share/plates { Plate }
import ./game { Game }
import ./game_rules
import ./roles { Role }
import ./round { Round }
import ./round_rules
import ./seats { PlateKey }
import ./wording { Subject }

// A form shows the message that follows each `where`.
pub type UserName = Text
  where not it.is_blank() and it.char_count() <= 100, "Enter a name of up to 100 characters."

pub data GameIndexes { code: store.Index<Text>, host: store.Index<Text>, player: store.Index<Text> }

pub GameIndexes is store.Indexes<Text, Game> {
  fn add_keys(edit self, _id: Text, game: Game) {
    claim every code: Text {
      @code.has(code) == ((old @code).has(code) or code == game.code)
    }

    claim every id: Text { @host.has(id) == ((old @host).has(id) or id == game.host_id) }

    claim every id: Text {
      @player.has(id) == ((old @player).has(id) or game.players.has(id))
    }

    @code.add_unique(game.code)
    @host.add(game.host_id)
    for player_id in game.players { @player.add(player_id) }
  }
}

pub type State {
  // By user id. Show these to others, and not email addresses.
  pub names: store.Table<Text, UserName> = store.Table(),
  pub games: store.Table<Text, Game, store.InMemory, GameIndexes> = store.Table(),  // by id

  // The subjects that are waiting to be dealt, by game and id. Each is owned by whoever entered it.
  pub subjects: store.Table<(Text, Text), Private<Subject>> = store.Table(),

  // By game and number. A game's rounds are numbered from 1.
  pub rounds: store.Table<(Text, Int), Round> = store.Table(),

  // Each round's subject, under the same key. The game owns them.
  pub answers: store.Table<(Text, Int), Private<Subject>> = store.Table(),

  // Each is owned by its printer. A plate that has no row is blank.
  pub plates: store.Table<PlateKey, Private<Plate>> = store.Table(),
}

pub State is store.Tables { plates as store.key_version(2, by: as_first_plate) }

// In earlier releases, a printer had just one plate.
fn as_first_plate(key: (Text, Int, Text)) -> PlateKey? { (copy key.0, key.1, copy key.2, false) }

pub fn State.hosted_count(self, user_id: Str) -> Int { @games.count_by(it => it.host, user_id) }

pub fn State.round_count(self, game_id: Str) -> Int { @rounds.count_under(game_id) }

pub fn State.rounds_of(self, game_id: Str) -> List<Round> { @rounds.all().under(game_id).values() }

pub fn State.subjects_of(self, game_id: Str) -> List<((Text, Text), Private<Subject>)> {
  @subjects.all().under(game_id).to_list()
}

pub fn State.round_in_play(self, game_id: Str) -> Round? {
  latest = try @rounds.get((game_id, @round_count(game_id)))
  if latest.is_over() { none } else { latest }
}

// A round that isn't over is its game's latest, so there's only one. That game isn't finished, and
// the round's five parts belong to its players. It's never more than one plate ahead of its
// guesses, so a guess's position says how many plates were showing.
spec fn State.is_valid(self) -> Bool {
  every game_id: Text, number: Int {
    if @rounds.row((game_id, number)) is some(round) and not round.is_over() {
      number == @rounds.count_in(:under(game_id))
        and @games.row(game_id) is some(game)
        and not game.is_finished
        and round.seats.all(id => game.players.has(id))
        and round.revealed.size <= round.guesses.size + 1
    }
  }
}

pub proof fn new_state_is_valid() { claim State {}.is_valid() }

pub const database = saved_state.Database<State>.new()

// Users sign in with an email address that they've shown is theirs. Their session is in a cookie.
pub const store_options: saved_state.Options = saved_state.Options {
  members: members.Options {
    token_transport: :cookie,
    names: :confirmed_emails,
    // So that an admin who leaves can be removed by another. Any admin can then demote or disable
    // the rest.
    top_role: Role.admin.rank(),
  },
}

pub State is saved_state.Stored {
  keeps_members = true
  keeps_jobs = true
  staff_role = Role.staff.rank()  // The lowest rank for an export that takes `Staff`.

  // This runs after every change, whichever mutation, job or sign-up made it. If a rule is broken,
  // nothing is saved. The game's rules follow below, under the headings that they have in NOTES.md.
  // Each is checked by `keeps_rule`, and its `proved require` has the prover show that no mutation
  // ever breaks it. Who sees what is in access.stet, since a rule can't see a reply.
  fn rules(before: State, after: State, edit tx: Tx) {
    // A new table won't compile until it's listed here. game_rules and round_rules read the rest.
    State { names, games: _, subjects: _, rounds: _, answers: _, plates: _ } = after

    only_own_name = names.all_changes(before.names, (member_id, _, _) => member_id == tx.user_id)
    tx.guard_rule(
      "only staff can set someone else's name",
      only_own_name or tx.role >= Role.staff.rank(),
    )

    guard_games_and_players(before, after, edit tx)
    guard_passing_on(before, after, edit tx)
    guard_deleting(before, after, edit tx)
    guard_dealing(before, after, edit tx)
    guard_who_may_guess(before, after, edit tx)
    guard_stand_ins(before, after, edit tx)
    guard_printing(before, after, edit tx)
    guard_guessing(before, after, edit tx)
    guard_the_score(before, after, edit tx)

    // Only the tests that break a rule on purpose skip proofs.
    if not tx.skips_proof {
      proved require if before.is_valid() { after.is_valid() }
    }
  }

  // A release also tests these on the rows that it starts with.
  fn invariants(before: State, after: State, edit checks: saved_state.Checks) {
    kept =
      checks.keeps_rule("a game's host is one of its players", game_rules.host_plays(before, after))
    proved require kept
  }
}

// ## Games and players
// That the host is one of the players is in `invariants`, above.

fn guard_games_and_players(before: State, after: State, edit tx: Tx) {
  var kept = tx.keeps_rule(
    "whoever starts a game is its host",
    game_rules.starter_hosts(before, after, tx.user_id),
  )
  proved require kept

  kept = tx.keeps_rule(
    "nobody starts a game, or is passed one, while they host 100",
    game_rules.hosts_within_limit(before, after),
  )
  proved require kept

  kept = tx.keeps_rule(
    "nobody is put in a game by someone else",
    game_rules.joins_alone(before, after, tx.user_id),
  )
  proved require kept

  kept = tx.keeps_rule(
    "nobody joins a game that's full or finished",
    game_rules.joins_only_open_games(before, after),
  )
  proved require kept

  kept = tx.keeps_rule(
    "all that a guest can change is their own place",
    game_rules.guest_changes_own_place(before, after, tx.user_id),
  )
  proved require kept

  kept = tx.keeps_rule(
    "a game is only finished between rounds",
    game_rules.finishes_between_rounds(before, after),
  )
  proved require kept

  kept = tx.keeps_rule(
    "only the host changes the subjects",
    game_rules.host_changes_subjects(before, after, tx.user_id),
  )
  proved require kept

  kept = tx.keeps_rule(
    "a new subject, or a game's new name, can be seen",
    game_rules.enters_visible_text(before, after),
  )
  proved require kept
}

// ## Passing a game on

fn guard_passing_on(before: State, after: State, edit tx: Tx) {
  var kept = tx.keeps_rule(
    "only its host passes a game on, and never a finished one",
    game_rules.host_passes_open_games(before, after, tx.user_id),
  )
  proved require kept

  kept = tx.keeps_rule(
    "passing a game on changes nothing else in it",
    game_rules.passes_whole_games(before, after),
  )
  proved require kept

  kept = tx.keeps_rule(
    "a game remembers what its past hosts have seen",
    game_rules.remembers_past_hosts(before, after),
  )
  proved require kept
}

// ## Deleting a game

fn guard_deleting(before: State, after: State, edit tx: Tx) {
  var kept = tx.keeps_rule(
    "only its host deletes a game, and only a finished one",
    game_rules.host_deletes_finished_games(before, after, tx.user_id),
  )
  proved require kept

  kept = tx.keeps_rule(
    "nothing is left of a game that's deleted",
    game_rules.deletes_whole_games(before, after),
  )
  proved require kept
}

// ## Dealing

fn guard_dealing(before: State, after: State, edit tx: Tx) {
  var kept = tx.keeps_rule(
    "only the host deals or scraps a round",
    round_rules.host_deals_and_scraps(before, after, tx.user_id),
  )
  proved require kept

  kept =
    tx.keeps_rule("a game has one round going at a time", round_rules.one_at_a_time(before, after))
  proved require kept

  kept = tx.keeps_rule(
    "no round is dealt after a game's finish, or its last",
    round_rules.deals_only_in_open_games(before, after),
  )
  proved require kept

  kept =
    tx.keeps_rule("a round starts with nothing locked", round_rules.starts_fresh(before, after))
  proved require kept

  kept = tx.keeps_rule(
    "parts go to players who aren't sitting out",
    round_rules.parts_go_to_players(before, after),
  )
  proved require kept

  kept = tx.keeps_rule(
    "nobody leaves a round that needs them",
    round_rules.keeps_its_players(before, after),
  )
  proved require kept

  kept = tx.keeps_rule(
    "a round's subject is from the host's list or the deck",
    round_rules.deals_a_fair_subject(before, after),
  )
  proved require kept

  kept = tx.keeps_rule(
    "a round's subject never changes, nor who entered or saw it",
    round_rules.keeps_the_subject_and_who_saw_it(before, after),
  )
  proved require kept
}

// ## Who may guess

fn guard_who_may_guess(before: State, after: State, edit tx: Tx) {
  var kept = tx.keeps_rule(
    "nobody guesses who has had a plate in that round",
    round_rules.guesser_has_had_no_plate(before, after),
  )
  proved require kept

  kept = tx.keeps_rule(
    "nobody guesses a subject that they entered, or saw as the host",
    round_rules.guesser_has_not_seen_the_subject(before, after),
  )
  proved require kept

  kept = tx.keeps_rule(
    "a round says who entered its subject, and who saw it",
    round_rules.records_who_knows(before, after),
  )
  proved require kept
}

// ## Stand-ins

fn guard_stand_ins(before: State, after: State, edit tx: Tx) {
  var kept = tx.keeps_rule(
    "only the host hands over a part",
    round_rules.host_hands_over(before, after, tx.user_id),
  )
  proved require kept

  kept = tx.keeps_rule(
    "no plate that's locked, or part in a round that's over, changes hands",
    round_rules.hands_over_open_parts(before, after),
  )
  proved require kept

  kept = tx.keeps_rule(
    "a plate that's handed over starts blank",
    round_rules.stand_in_starts_blank(before, after),
  )
  proved require kept

  kept =
    tx.keeps_rule("a round remembers each hand-over", round_rules.records_hand_overs(before, after))
  proved require kept
}

// ## Printing

fn guard_printing(before: State, after: State, edit tx: Tx) {
  var kept = tx.keeps_rule(
    "only its printer inks a plate, and not while it's locked",
    round_rules.inks_own_plate(before, after, tx.user_id),
  )
  proved require kept

  kept = tx.keeps_rule(
    "only its printer locks or unlocks a plate, until all four are locked",
    round_rules.locks_own_plate(before, after, tx.user_id),
  )
  proved require kept
}

// ## Guessing

fn guard_guessing(before: State, after: State, edit tx: Tx) {
  var kept = tx.keeps_rule(
    "only the guesser reveals and guesses",
    round_rules.guesser_moves(before, after, tx.user_id),
  )
  proved require kept

  kept = tx.keeps_rule(
    "a plate is revealed, and then there's one guess",
    round_rules.takes_turns(before, after),
  )
  proved require kept

  kept = tx.keeps_rule(
    "a new guess is right if it names the subject, or else wrong",
    round_rules.judges_fairly(before, after),
  )
  proved require kept

  kept = tx.keeps_rule(
    "nothing is taken back, and only a printer counts a near miss",
    round_rules.keeps_history(before, after, tx.user_id),
  )
  proved require kept
}

// ## The score

fn guard_the_score(before: State, after: State, edit tx: Tx) {
  var kept = tx.keeps_rule(
    "a scrapped round stays as it was",
    round_rules.scrapped_stays_as_it_was(before, after),
  )
  proved require kept

  kept = tx.keeps_rule(
    "a scored round is never scrapped or marked down",
    round_rules.score_stands(before, after),
  )
  proved require kept

  // This one's proof rests on a finished game having no round in play, which `is_valid` says.
  final_score_stands = round_rules.final_score_stands(before, after)
  tx.guard_rule("a game's score doesn't change while it's finished", final_score_stands)
  if not tx.skips_proof {
    proved require if before.is_valid() { final_score_stands }
  }
}
