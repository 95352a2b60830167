// A game is one group of friends, and the rounds that they play together.
import calls
import ../share/visibility { is_visible }
import ./round { Round }
import ./seats { Seats }
import ./who_knows

pub const max_players = 12
pub const max_rounds = 50
pub const max_hosted = 100  // for each account

pub type Title = Text
  where not it.is_blank() and it.char_count() <= 60, "Give the game a name of up to 60 characters."

// What a host may enter. A saved Title may be invisible, since an earlier release took those.
pub type NewTitle = Title where is_visible(it), "Give the game a name of up to 60 characters."

pub data Game {
  title: Title,
  code: Text,  // Whoever has this may join.
  host_id: Text,
  players: List<Text>,  // Their account ids in the order that they joined.
  sitting_out: Set<Text> = Set(),
  is_finished: Bool = false,

  // who_knows.stet says what these are for.
  first_host_id: Text? = none,          // This is none until the game is passed on.
  past_hosts: Map<Text, Text> = Map(),  // the id of the newest subject that each of them saw
}

pub fn Game.first_host(self) -> Text { @first_host_id else @host_id }

pub fn Game.add_player(edit self, player_id: Str) {
  spec is_in = (old @players).has(player_id)
  claim succeeds == (is_in or (not old @is_finished and old @players.size < 12))
  claim if succeeds {
    @players == if is_in { old @players } else { old @players + [player_id] }
  }

  if @players.has(player_id) { return }
  if @is_finished { fail calls.invalid("That game has finished.") }
  if @players.size >= max_players {
    fail calls.invalid("That game is full. It has room for {max_players} players.")
  }

  @players.push(player_id)
}

pub fn Game.remove_player(edit self, player_id: Str) {
  claim succeeds == (player_id != old @host_id)
  claim if succeeds {
    every id: Text {
      @players.has(id) == ((old @players).has(id) and id != player_id)
    }
  }

  claim if succeeds { not @sitting_out.has(player_id) }

  if player_id == @host_id { fail calls.invalid("The host can't leave their own game.") }
  @players.retain(id => id != player_id)
  @sitting_out.swap_remove(player_id)
}

// `waiting` has the ids of the subjects that the old host has seen, and the new one is about to.
pub fn Game.pass_to(edit self, player_id: Str, waiting: [Text]) {
  if @is_finished { fail calls.invalid("This game has finished.") }
  if not @players.has(player_id) { fail calls.invalid("They've left the game.") }
  if player_id == @host_id { fail calls.invalid("You're the host already.") }
  who_knows.remember_host(edit self, waiting)
  @host_id = player_id
}

pub fn Game.set_sitting_out(edit self, player_id: Str, is_sitting_out: Bool) {
  if not @players.has(player_id) { fail calls.invalid("They've left the game.") }
  if is_sitting_out { @sitting_out.add(player_id) } else { @sitting_out.swap_remove(player_id) }
}

// This is none if fewer than three are ready. The host guesses last, so that the game opens with
// their own subjects, and a scrapped round doesn't use up a turn.
pub fn Game.next_seats(self, past_rounds: [Round]) -> Seats? {
  claim if result is some(dealt) {
    dealt.all(id => @players.has(id) and not @sitting_out.has(id))
  }

  ready = @players.filter(id => not @sitting_out.has(id)).sorted_by(id => id == @host_id)
  played = past_rounds.filter(round => not round.is_scrapped)
  seats.next_seats(ready, played.map(round => round.seats.guesser))
}
