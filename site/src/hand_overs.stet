// The host's menus for handing over a part, and the notice for whoever had it.
import icons { Icon }
import widgets/dialog
import widgets/menus
import ../../src/rounds { Lineup, ShownRound }
import ../../src/seats { Part }
import ../../src/stand_ins { StandIn }

pub view HandOverMenus(round: ShownRound) {
  <div class="hand-overs">
    <p class="eyebrow">"Hand over a part"</p>
    <div class="row">
      for offer in round.offers {
        <menus.Menu class="small" aria-label="Hand over {part_name(offer.part)}">
          view label() {
            <span class="offer">
              if offer.part is :printer(ink) {
                <span class="dot ink-{ink.name}"></span>{ink.label}
              } else {
                <Icon name={icons.eye}/>"Guessing"
              }
            </span>
          }
          for stand_in in offer.stand_ins {
            <menus.MenuItem on.click={await hand_over(round, offer.part, stand_in)}>
              if stand_in.is_me { "Take it myself" } else { "To {stand_in.name}" }
            </menus.MenuItem>
          }
        </menus.Menu>
      }
      if round.offers.is_empty() {
        <p class="muted">"Nobody is free to stand in. A friend who joins now could."</p>
      }
    </div>
  </div>
}

// `round` is as the host saw it when they chose, however long they take to confirm.
fn hand_over(round: ShownRound, part: Part, stand_in: StandIn) {
  (holder, seen) = (holder_of(round.lineup, part), round.hand_overs.get(part) else 0)
  question = if stand_in.is_me {
    "Take {part_name(part)} from {holder}?"
  } else {
    "Hand {part_name(part)} from {holder} to {stand_in.name}?"
  }

  detail = if part is :guesser {
    "What's been revealed and guessed stands."
  } else {
    "The plate starts blank, and the squares that are on it are gone for good."
  }

  if await dialog.confirm(question, detail: detail, accept: "Hand it over") {
    await Server.stand_ins.hand_over(round.game_id, round.number, part, seen, stand_in.id)
  }
}

pub view HandedOverNotice(round: ShownRound) {
  for part in round.lost_parts key part_name(part) {
    <p class="alert" role="alert">
      "Your part was handed over. {holder_of(round.lineup, part)} has {part_name(part)} now."
    </p>
  }
}

fn part_name(part: Part) -> Str {
  if part is :printer(ink) { ink.name } else { "the guessing" }
}

fn holder_of(lineup: Lineup, part: Part) -> Text {
  if part is :printer(ink) { lineup.printers[Int(ink)].name } else { lineup.guesser }
}
