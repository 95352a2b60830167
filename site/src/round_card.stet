// One round, as it looks from this player's part in it.
import widgets/dialog
import ../../src/dealing
import ../../src/rounds { ShownRound }
import ./hand_overs { HandOverMenus, HandedOverNotice }
import ./inking { Inking }
import ./on_the_press { OnThePress }
import ./outcome { Outcome }

pub view RoundCard(round: ShownRound, am_host: Bool) {
  live may_step_in = am_host and round.stage is :inking | :guessing

  <article class="card round">
    <header>
      <hgroup aria-live="polite">
        <p class="eyebrow">"Round {round.number} · {my_role(round)}"</p>
        <h2>{headline(round)}</h2>
      </hgroup>
      if @may_step_in {
        <button class="ghost small" on.click={await scrap(round)}>"Scrap the round"</button>
      }
    </header>
    <HandedOverNotice round={round}/>
    match round.stage {
      :inking => <Inking round={round}/>
      :guessing => <OnThePress round={round}/>
      :scored | :scrapped => <Outcome round={round}/>
    }
    if @may_step_in { <HandOverMenus round={round}/> }
  </article>
}

fn my_role(round: ShownRound) -> Text {
  match round.lineup.my_inks {
    [ink] => "{ink.label} printer"
    [first, second] => "{first.label} and {second.name} printer"
    else => if round.lineup.am_guesser { "Guesser" } else { "Watching" }
  }
}

fn headline(round: ShownRound) -> Text {
  match (round.stage, round.subject) {
    (:inking, some(subject)) => "Print “{subject}”"
    (:inking, none) => "The printers are inking their plates"
    (:guessing, some(subject)) => "Will {round.lineup.guesser} see “{subject}”?"
    (:guessing, none) => "What have they printed?"
    (:scored, subject) => "It was “{subject else ""}”"
    (:scrapped, subject) => "“{subject else ""}” was scrapped"
  }
}

fn scrap(round: ShownRound) {
  detail = "It won't be scored, and its subject is given away. To go on, hand over a part instead."
  question = "Scrap round {round.number}?"
  if await dialog.confirm(question, detail: detail, accept: "Scrap it", is_destructive: true) {
    await Server.dealing.scrap(round.game_id, round.number)
  }
}
