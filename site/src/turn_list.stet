// A round's four turns: what each is worth, the plate that was revealed, and the guess.
import widgets/dialog
import ../../src/guessing
import ../../src/round { Guess }
import ../../src/rounds { ShownRound, Turn }

pub view TurnList(round: ShownRound) {
  <ol class="turns">
    for turn in round.turns {
      <li class.scoring={round.plates_used == turn.position + 1} class.unplayed={turn.ink is none}>
        <span class="worth ink-{turn.ink?.name else "none"}" title={turn.ink?.label}>
          {turn.worth}
          <span class="sr-only">
            if turn.worth == 1 { " point" } else { " points" }
          </span>
        </span>
        <p>
          if turn.guess is some(guess) {
            <GuessWords guess={guess}/>
          } else {
            <span class="muted">"from {(turn.position + 1).with_noun("plate", "plates")}"</span>
          }
        </p>
        if turn.may_count {
          <button
            class="small"
            aria-label="Count “{turn.guess?.text else ""}” for {turn.worth}"
            on.click={await count(round, turn)}
          >
            "Count it"
          </button>
        }
      </li>
    }
  </ol>
}

// This can end the round and can't be undone, so it asks first.
fn count(round: ShownRound, turn: Turn) {
  question = "Is “{turn.guess?.text else ""}” close enough?"
  detail = "The round will score {turn.worth.with_noun("point", "points")}."
  if await dialog.confirm(question, detail: detail, accept: "Yes, count it") {
    await Server.guessing.count_guess(round.game_id, round.number, turn.position)
  }
}

view GuessWords(guess: Guess) {
  match (guess.text, guess.verdict) {
    (none, _) => <em class="muted">"Passed"</em>
    (some(text), :wrong) => <s>{text}</s>
    (some(text), verdict) => {
      <strong>"{text} "</strong>
      <span class="badge success">
        if verdict is :right { "Right" } else { "Close enough" }
      </span>
    }
  }
}
