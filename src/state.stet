// What the server saves, and the rules that it follows. Rows are held in memory, and each change is
// synced to a log on disk before the reply is sent.
import server/members
import server/private_rows { Private }
import server/saved_state
import server/store
import ../share/plates { Plate }
import ./game { Game }
import ./game_rules
import ./roles { Role }
import ./round { Round }
import ./round_rules
import ./seats { PlateKey }
import ./wording { Subject }

// A form shows the message that follows each `where`.
pub type UserName = Text
  where not it.is_blank() and it.char_count() <= 100, "Enter a name of up to 100 characters."

pub data GameIndexes { code: store.Index<Text>, host: store.Index<Text>, player: store.Index<Text> }

pub GameIndexes is store.Indexes<Text, Game> {
  fn add_keys(edit self, _id: Text, game: Game) {
    claim every code: Text {
      @code.has(code) == ((old @code).has(code) or code == game.code)
    }

    claim every id: Text { @host.has(id) == ((old @host).has(id) or id == game.host_id) }

    claim every id: Text {
      @player.has(id) == ((old @player).has(id) or game.players.has(id))
    }

    @code.add_unique(game.code)
    @host.add(game.host_id)
    for player_id in game.players { @player.add(player_id) }
  }
}

pub type State {
  // By user id. Show these to others, and not email addresses.
  pub names: store.Table<Text, UserName> = store.Table(),
  pub games: store.Table<Text, Game, store.InMemory, GameIndexes> = store.Table(),  // by id

  // The subjects that are waiting to be dealt, by game and id. Each is owned by whoever entered it.
  pub subjects: store.Table<(Text, Text), Private<Subject>> = store.Table(),

  // By game and number. A game's rounds are numbered from 1.
  pub rounds: store.Table<(Text, Int), Round> = store.Table(),

  // Each round's subject, under the same key. The game owns them.
  pub answers: store.Table<(Text, Int), Private<Subject>> = store.Table(),

  // Each is owned by its printer. A plate that has no row is blank.
  pub plates: store.Table<PlateKey, Private<Plate>> = store.Table(),
}

pub State is store.Tables { plates as store.key_version(2, by: as_first_plate) }

// In earlier releases, a printer had just one plate.
fn as_first_plate(key: (Text, Int, Text)) -> PlateKey? { (copy key.0, key.1, copy key.2, false) }

pub fn State.hosted_count(self, user_id: Str) -> Int { @games.count_by(it => it.host, user_id) }

pub fn State.round_count(self, game_id: Str) -> Int { @rounds.count_under(game_id) }

pub fn State.rounds_of(self, game_id: Str) -> List<Round> { @rounds.all().under(game_id).values() }

pub fn State.subjects_of(self, game_id: Str) -> List<((Text, Text), Private<Subject>)> {
  @subjects.all().under(game_id).to_list()
}

pub fn State.round_in_play(self, game_id: Str) -> Round? {
  latest = try @rounds.get((game_id, @round_count(game_id)))
  if latest.is_over() { none } else { latest }
}

// A round that isn't over is its game's latest, so there's only one. That game isn't finished, and
// the round's five parts belong to its players. It's never more than one plate ahead of its
// guesses, so a guess's position says how many plates were showing.
spec fn State.is_valid(self) -> Bool {
  every game_id: Text, number: Int {
    if @rounds.row((game_id, number)) is some(round) and not round.is_over() {
      number == @rounds.count_in(:under(game_id))
        and @games.row(game_id) is some(game)
        and not game.is_finished
        and round.seats.all(id => game.players.has(id))
        and round.revealed.size <= round.guesses.size + 1
    }
  }
}

pub proof fn new_state_is_valid() { claim State {}.is_valid() }

pub const database = saved_state.Database<State>.new()

// Users sign in with an email address that they've shown is theirs. Their session is in a cookie.
pub const store_options: saved_state.Options = saved_state.Options {
  members: members.Options {
    token_transport: :cookie,
    names: :confirmed_emails,
    // So that an admin who leaves can be removed by another. Any admin can then demote or disable
    // the rest.
    top_role: Role.admin.rank(),
  },
}

pub State is saved_state.Stored {
  keeps_members = true
  keeps_jobs = true
  staff_role = Role.staff.rank()  // The lowest rank for an export that takes `Staff`.

  // This runs after every change, whichever mutation, job or sign-up made it. If a rule is broken,
  // nothing is saved. Each `proved require` has the prover show that no mutation ever breaks one.
  fn rules(before: State, after: State, edit tx: saved_state.Tx) {
    // A new table won't compile until it's listed here. game_rules and round_rules read the rest.
    State { names, games: _, subjects: _, rounds: _, answers: _, plates: _ } = after

    only_own_name = names.all_changes(before.names, (member_id, _, _) => member_id == tx.user_id)
    tx.guard_rule(
      "only staff can set someone else's name",
      only_own_name or tx.role >= Role.staff.rank(),
    )

    starter_hosts = game_rules.starter_hosts(before, after, tx.user_id)
    kept_host = tx.keeps_rule("whoever starts a game is its host", starter_hosts)
    proved require kept_host

    has_room = game_rules.hosts_within_limit(before, after)
    kept_limit =
      tx.keeps_rule("nobody starts a game, or is passed one, while they host 100", has_room)
    proved require kept_limit

    may_pass = game_rules.host_passes_open_games(before, after, tx.user_id)
    kept_passing =
      tx.keeps_rule("only its host passes a game on, and never a finished one", may_pass)
    proved require kept_passing

    passes_whole_games = game_rules.passes_whole_games(before, after)
    kept_the_rest =
      tx.keeps_rule("passing a game on changes nothing else in it", passes_whole_games)
    proved require kept_the_rest

    remembers_hosts = game_rules.remembers_past_hosts(before, after)
    kept_past_hosts =
      tx.keeps_rule("a game remembers what its past hosts have seen", remembers_hosts)
    proved require kept_past_hosts

    joins_alone = game_rules.joins_alone(before, after, tx.user_id)
    kept_joining = tx.keeps_rule("nobody is put in a game by someone else", joins_alone)
    proved require kept_joining

    may_join = game_rules.joins_only_open_games(before, after)
    kept_room = tx.keeps_rule("nobody joins a game that's full or finished", may_join)
    proved require kept_room

    may_finish = game_rules.finishes_between_rounds(before, after)
    kept_finish = tx.keeps_rule("a game is only finished between rounds", may_finish)
    proved require kept_finish

    guest_changes_own_place = game_rules.guest_changes_own_place(before, after, tx.user_id)
    kept_places =
      tx.keeps_rule("all that a guest can change is their own place", guest_changes_own_place)
    proved require kept_places

    host_enters_subjects = game_rules.host_changes_subjects(before, after, tx.user_id)
    kept_subjects = tx.keeps_rule("only the host changes the subjects", host_enters_subjects)
    proved require kept_subjects

    is_visible = game_rules.enters_visible_text(before, after)
    kept_visible = tx.keeps_rule("a new subject, or a game's new name, can be seen", is_visible)
    proved require kept_visible

    may_delete = game_rules.host_deletes_finished_games(before, after, tx.user_id)
    kept_games = tx.keeps_rule("only its host deletes a game, and only a finished one", may_delete)
    proved require kept_games

    deletes_whole_games = game_rules.deletes_whole_games(before, after)
    kept_whole = tx.keeps_rule("nothing is left of a game that's deleted", deletes_whole_games)
    proved require kept_whole

    host_deals_and_scraps = round_rules.host_deals_and_scraps(before, after, tx.user_id)
    kept_dealer = tx.keeps_rule("only the host deals or scraps a round", host_deals_and_scraps)
    proved require kept_dealer

    starts_fresh = round_rules.starts_fresh(before, after)
    kept_fresh = tx.keeps_rule("a round starts with nothing locked", starts_fresh)
    proved require kept_fresh

    keeps_the_subject = round_rules.keeps_the_subject_and_who_saw_it(before, after)
    kept_answer = tx.keeps_rule("a round's subject never changes, nor who entered or saw it", keeps_the_subject)
    proved require kept_answer

    is_surprise = round_rules.guesser_has_not_seen_the_subject(before, after)
    kept_surprise =
      tx.keeps_rule("nobody guesses a subject that they entered, or saw as the host", is_surprise)
    proved require kept_surprise

    records_who_knows = round_rules.records_who_knows(before, after)
    kept_knowers =
      tx.keeps_rule("a round says who entered its subject, and who saw it", records_who_knows)
    proved require kept_knowers

    is_fair = round_rules.deals_a_fair_subject(before, after)
    kept_fair = tx.keeps_rule("a round's subject is from the host's list or the deck", is_fair)
    proved require kept_fair

    one_at_a_time = round_rules.one_at_a_time(before, after)
    kept_one_round = tx.keeps_rule("a game has one round going at a time", one_at_a_time)
    proved require kept_one_round

    go_to_players = round_rules.parts_go_to_players(before, after)
    kept_parts = tx.keeps_rule("parts go to players who aren't sitting out", go_to_players)
    proved require kept_parts

    may_deal = round_rules.deals_only_in_open_games(before, after)
    kept_end = tx.keeps_rule("no round is dealt after a game's finish, or its last", may_deal)
    proved require kept_end

    keeps_its_players = round_rules.keeps_its_players(before, after)
    kept_players = tx.keeps_rule("nobody leaves a round that needs them", keeps_its_players)
    proved require kept_players

    host_hands_over = round_rules.host_hands_over(before, after, tx.user_id)
    kept_seats = tx.keeps_rule("only the host hands over a part", host_hands_over)
    proved require kept_seats

    is_open = round_rules.hands_over_open_parts(before, after)
    kept_open = tx.keeps_rule(
      "no plate that's locked, or part in a round that's over, changes hands",
      is_open,
    )
    proved require kept_open

    is_recorded = round_rules.records_hand_overs(before, after)
    kept_record = tx.keeps_rule("a round remembers each hand-over", is_recorded)
    proved require kept_record

    had_no_plate = round_rules.guesser_has_had_no_plate(before, after)
    kept_apart = tx.keeps_rule("nobody guesses who has had a plate in that round", had_no_plate)
    proved require kept_apart

    starts_blank = round_rules.stand_in_starts_blank(before, after)
    kept_blank = tx.keeps_rule("a plate that's handed over starts blank", starts_blank)
    proved require kept_blank

    inks_own_plate = round_rules.inks_own_plate(before, after, tx.user_id)
    kept_plates =
      tx.keeps_rule("only its printer inks a plate, and not while it's locked", inks_own_plate)
    proved require kept_plates

    locks_own_plate = round_rules.locks_own_plate(before, after, tx.user_id)
    kept_locks = tx.keeps_rule(
      "only its printer locks or unlocks a plate, until all four are locked",
      locks_own_plate,
    )
    proved require kept_locks

    guesser_moves = round_rules.guesser_moves(before, after, tx.user_id)
    kept_guesser = tx.keeps_rule("only the guesser reveals and guesses", guesser_moves)
    proved require kept_guesser

    takes_turns = round_rules.takes_turns(before, after)
    kept_turns = tx.keeps_rule("a plate is revealed, and then there's one guess", takes_turns)
    proved require kept_turns

    keeps_history = round_rules.keeps_history(before, after, tx.user_id)
    kept_history =
      tx.keeps_rule("nothing is taken back, and only a printer counts a near miss", keeps_history)
    proved require kept_history

    judges_fairly = round_rules.judges_fairly(before, after)
    kept_verdicts =
      tx.keeps_rule("a new guess is right if it names the subject, or else wrong", judges_fairly)
    proved require kept_verdicts

    stays_as_it_was = round_rules.scrapped_stays_as_it_was(before, after)
    kept_scrapped = tx.keeps_rule("a scrapped round stays as it was", stays_as_it_was)
    proved require kept_scrapped

    score_stands = round_rules.score_stands(before, after)
    kept_score = tx.keeps_rule("a scored round is never scrapped or marked down", score_stands)
    proved require kept_score

    // Its proof, below, rests on a finished game having no round in play.
    final_score_stands = round_rules.final_score_stands(before, after)
    tx.guard_rule("a game's score doesn't change while it's finished", final_score_stands)

    // Only the tests that break a rule on purpose skip proofs.
    if not tx.skips_proof {
      proved require if before.is_valid() { after.is_valid() }
      proved require if before.is_valid() { final_score_stands }
    }
  }

  // A release also tests these on the rows that it starts with.
  fn invariants(before: State, after: State, edit checks: saved_state.Checks) {
    host_plays = game_rules.host_plays(before, after)
    kept_host = checks.keeps_rule("a game's host is one of its players", host_plays)
    proved require kept_host
  }
}
