// A round that's over.
import icons { Icon }
import ../../src/guessing
import ../../src/rounds { ShownRound }
import ./lineup { LineupList }
import ./plate_viewer { PlateViewer }
import ./turn_list { TurnList }

pub view Outcome(round: ShownRound) {
  <div class="press">
    <PlateViewer layers={round.layers} label="The print of {round.subject else ""}"/>
    <div class="stack outcome">
      if round.stage is :scored {
        <Score round={round}/>
        <TurnList round={round}/>
        if round.lineup.am_guesser and round.revealed.size < 4 {
          <button on.click={await Server.guessing.show_the_rest(round.game_id, round.number)}>
            <Icon name={icons.eye}/>"Reveal the rest"
          </button>
        }
      } else {
        <p class="muted">
          "This round doesn't count, and the plates that were hidden stay hidden."
        </p>
      }
      <LineupList lineup={round.lineup}/>
    </div>
  </div>
}

view Score(round: ShownRound) {
  <div class="round-score" role="status">
    <p class="points">{round.points.with_noun("point", "points")}</p>
    <p class="muted">
      if round.plates_used is some(used) {
        "{round.lineup.guesser} got it from {used.with_noun("plate", "plates")}."
      } else {
        "It got away, even with all four plates."
      }
    </p>
  </div>
}
