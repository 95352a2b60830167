// Who will play the next round, and the host's button to deal it.
import ../../share/plates { min_players }
import ../../src/dealing
import ../../src/games { NextRound, ShownGame }
import ./lineup { LineupList }

pub view NextRoundCard(game: ShownGame, next: NextRound) {
  live missing = min_players - game.players.count(player => not player.is_sitting_out)

  <div class="card stack next-round">
    if next.lineup is some(lineup) {
      <h2>"Up next: round {next.number}"</h2>
      <LineupList lineup={lineup}/>
      if game.am_host {
        <button class="primary" on.click={await Server.dealing.deal(game.id, next.number)}>
          "Deal round {next.number}"
        </button>
      } else {
        <p class="muted">"The host will deal it when everyone's ready."</p>
      }
    } else {
      <h2>"Waiting for {@missing.with_noun("more player", "more players")}"</h2>
      <p class="muted">"A round takes three: a guesser and at least two printers."</p>
    }
  </div>
}
