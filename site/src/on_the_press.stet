// The second half of a round, while the guesser reveals plates.
import icons { Icon }
import widgets/tabs
import ../../share/inks { Ink }
import ../../src/guessing
import ../../src/rounds { ShownRound }
import ./print { Print, Sheet }
import ./turn_list { TurnList }

type Side = revealed | whole

pub view OnThePress(round: ShownRound) {
  live is_guesser = round.lineup.am_guesser

  <div class="press">
    <div class="stack">
      if not round.lineup.my_inks.is_empty() {
        <PrintersView round={round}/>
      } else {
        <RevealedPrint round={round}/>
      }
    </div>
    <div class="stack">
      <div class="rack">
        for ink in Ink.all {
          <RackedPlate round={round} ink={ink} may_reveal={@is_guesser and not round.awaits_guess}/>
        }
      </div>
      <p class="prompt" role="status">{prompt(round)}</p>
      if @is_guesser and round.awaits_guess { <GuessForm key={round.revealed.size} round={round}/> }
      <TurnList round={round}/>
    </div>
  </div>
}

fn prompt(round: ShownRound) -> Text {
  match (round.lineup.am_guesser, round.awaits_guess) {
    (true, true) => "What do you see?"
    (true, false) if round.revealed.is_empty() => "Pick a plate to reveal."
    (true, false) => "Not yet. Pick another plate."
    (false, true) => "{round.lineup.guesser} is thinking…"
    (false, false) => "{round.lineup.guesser} is picking a plate…"
  }
}

view RevealedPrint(round: ShownRound) {
  <Sheet>
    <Print
      layers={round.layers.filter(layer => round.revealed.has(layer.ink))}
      label="The print so far, from {round.revealed.size.with_noun("plate", "plates")}"
    />
  </Sheet>
}

// A printer can see the whole print by now, and can also look over the guesser's shoulder.
view PrintersView(round: ShownRound) {
  var side = Side.whole

  <tabs.Tabs
    id="sides"
    aria-label="Which print"
    items={[Side.whole, Side.revealed]}
    selected={@side}
    on.select={@side = value}
  >
    view label(choice) {
      if choice is :whole { "The whole print" } else { "What {round.lineup.guesser} sees" }
    }
  </tabs.Tabs>
  <tabs.Panel id="sides">
    if @side is :whole {
      <Sheet><Print layers={round.layers} label="The whole print"/></Sheet>
    } else {
      <RevealedPrint round={round}/>
    }
  </tabs.Panel>
}

view RackedPlate(round: ShownRound, ink: Ink, may_reveal: Bool) {
  live is_revealed = round.revealed.has(ink)
  live printer = round.lineup.printers[Int(ink)].name

  if may_reveal and not @is_revealed {
    <button
      class="plain plate ink-{ink.name}"
      aria-label="Reveal {ink.name}"
      on.click={await Server.guessing.show_plate(round.game_id, round.number, ink)}
    >
      <span class="face-down"><Icon name={icons.eye}/>"Reveal"</span>
      <span class="caption">{@printer}</span>
    </button>
  } else {
    <div class="plate ink-{ink.name}" class.unrevealed={not @is_revealed}>
      if round.layers.first_where(layer => layer.ink == ink) is some(layer) {
        <Print layers={[layer]} label="{ink.label} alone"/>
      } else {
        <span class="face-down" role="img" aria-label="{ink.label}, face down">
          <Icon name={icons.eye_off}/>
        </span>
      }
      <span class="caption">{@printer}</span>
    </div>
  }
}

view GuessForm(round: ShownRound) {
  live plates_seen = round.revealed.size

  <form on.submit={await Server.guessing.guess(round.game_id, round.number, @plates_seen, form)}>
    <div>
      <input
        name="text"
        aria-label="Your guess"
        placeholder="Your guess"
        autocomplete="off"
        required
        autofocus
      />
    </div>
    <div class="row">
      <button class="primary">"Guess"</button>
      <button
        type="button"
        class="ghost"
        on.click={await Server.guessing.pass(round.game_id, round.number, @plates_seen)}
      >
        "Pass"
      </button>
    </div>
  </form>
}
