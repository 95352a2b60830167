// The first half of a round, while the printers ink their plates.
import icons { Icon }
import widgets/dialog
import widgets/tabs
import ../../share/inks { Ink, Inks }
import ../../share/plates { Layer, Plate }
import ../../src/printing
import ../../src/rounds { ShownRound }
import ./lineup { LineupList }
import ./plate_editor { PlateEditor }
import ./print { Print, Sheet }

pub view Inking(round: ShownRound) {
  if not round.lineup.my_inks.is_empty() {
    <Workbench round={round}/>
  } else {
    <div class="press">
      <Sheet>
        <div class="blank-sheet">
          <Icon name={icons.eye_off}/>
          <p class="locked-count">
            "{Ink.all.count(ink => round.locked.has(ink))} of 4 plates locked"
          </p>
        </div>
      </Sheet>
      <div class="stack">
        <p class="muted">"No peeking. The press opens when all four plates are locked."</p>
        <Progress round={round}/>
      </div>
    </div>
  }
}

// A printer has one plate or two, and inks one at a time.
view Workbench(round: ShownRound) {
  var chosen = round.lineup.my_inks.first_where(ink => not round.locked.has(ink))
  live inks = round.lineup.my_inks
  live ink = @inks.first_where(it => it == @chosen) else @inks[0]

  // A stroke shows at once, and goes back if the server refuses it.
  live strokes = Server.printing.save.pending.filter(it => {
    is_current(round, it.args.game_id, it.args.number, it.args.ink, it.args.hand_overs_seen)
  })

  live layers = round.layers.map(saved => Layer {
    ink: saved.ink,
    plate: @strokes.last_where(it => it.args.ink == saved.ink)?.args.plate else saved.plate,
  })

  live plate: Plate = @layers.first_where(layer => layer.ink == @ink)?.plate else Set()
  live is_locked = round.locked.has(@ink)
  live is_locking = Server.printing.lock.pending.any(it => {
    it.args.ink == @ink
      and is_current(round, it.args.game_id, it.args.number, @ink, it.args.hand_overs_seen)
  })

  fn save(inked: Plate) {
    @chosen = @ink  // so that a plate that's handed back doesn't take this one's place
    Server.printing.save(round.game_id, round.number, @ink, inked, hand_overs(round, @ink))
  }

  <div class="press">
    <PlateTabs round={round} ink={@ink} on.select={@chosen = value}>
      <PlateEditor
        key={(@ink, hand_overs(round, @ink))}
        ink={@ink}
        plate={@plate}
        under={@layers.first_where(layer => layer.ink != @ink)}
        is_locked={@is_locked or @is_locking}
        on.change={save(value)}
      />
    </PlateTabs>
    <div class="stack">
      <div class="row" key={@ink}>
        if @is_locked {
          <button on.click={await Server.printing.unlock(round.game_id, round.number, @ink)}>
            <Icon name={icons.lock_open}/>
            if @inks.size == 1 { "Unlock" } else { "Unlock {@ink.name}" }
          </button>
        } else {
          <button class="primary" on.click={await lock(round, @ink, @plate)}>
            <Icon name={icons.lock}/>
            if @inks.size == 1 { "Lock my plate" } else { "Lock {@ink.name}" }
          </button>
          <button class="ghost" disabled={@plate.is_empty()} on.click={save(Set())}>"Clear"</button>
        }
      </div>
      if @inks.size > 1 { <BothPlates layers={@layers}/> }
      <Progress round={round}/>
      <Mixes ink={@ink}/>
    </div>
  </div>
}

fn hand_overs(round: ShownRound, ink: Ink) -> Int { round.hand_overs.get(:printer(ink)) else 0 }

// A call may still be on its way from an earlier round, or from before its plate was handed over.
fn is_current(
  round: ShownRound,
  game_id: Str,
  number: Int,
  ink: Ink,
  hand_overs_seen: Int,
) -> Bool {
  game_id == round.game_id and number == round.number and hand_overs_seen == hand_overs(round, ink)
}

fn lock(round: ShownRound, ink: Ink, plate: Plate) {
  if plate.is_empty() and not await dialog.confirm("Lock a blank plate?", accept: "Lock it") {
    return
  }

  await Server.printing.lock(round.game_id, round.number, ink, plate, hand_overs(round, ink))
}

// With just one plate, there's nothing to choose.
view PlateTabs(round: ShownRound, ink: Ink, on.select: Ink, children: view()) {
  if round.lineup.my_inks.size == 1 {
    children()
  } else {
    <div class="stack two-plates ink-{ink.name}">
      <tabs.Tabs
        id="my-plates"
        aria-label="Your plates"
        items={round.lineup.my_inks}
        selected={ink}
        on.select={on.select(value)}
      >
        view label(choice) {
          <span class="plate-tab ink-{choice.name}">
            <Icon name={if round.locked.has(choice) { icons.lock } else { icons.droplet }}/>
            {choice.label}
          </span>
        }
      </tabs.Tabs>
      <tabs.Panel id="my-plates">
        <p class="inking-now" role="status">{progress_of(round, ink)}</p>
        children()
      </tabs.Panel>
    </div>
  }
}

fn progress_of(round: ShownRound, ink: Ink) -> Text {
  if not round.locked.has(ink) { return "You're inking {ink.name}" }
  other = round.lineup.my_inks.first_where(it => not round.locked.has(it))
    else return "Both of your plates are locked"
  "{ink.label} is locked. You still have {other.name}."
}

view BothPlates(layers: List<Layer>) {
  <div class="rack both-plates">
    for layer in layers key layer.ink {
      <div class="plate ink-{layer.ink.name}">
        <Print layers={[layer]} label="{layer.ink.label} alone"/>
        <span class="caption">{layer.ink.label}</span>
      </div>
    }
    <div class="plate together">
      <Print layers={layers} label="Your two plates together"/>
      <span class="caption">"Together"</span>
    </div>
  </div>
}

view Progress(round: ShownRound) {
  <LineupList lineup={round.lineup}>
    view status(printer) {
      if round.locked.has(printer.ink) {
        <span class="badge success">"Locked"</span>
      } else {
        <span class="badge">"Inking"</span>
      }
    }
  </LineupList>
}

// What this ink makes with each of the others.
pub view Mixes(ink: Ink) {
  <div class="mixes">
    <p class="eyebrow">"Where {ink.name} overlaps"</p>
    <ul>
      for other in Ink.all if other != ink {
        mixed = Inks.where_true(it => it == ink or it == other).color()
        <li>
          <span class="overlap" aria-hidden="true">
            <span class="ink-{ink.name}"></span>
            <span style.background-color={mixed.hex}></span>
            <span class="ink-{other.name}"></span>
          </span>
          "{other.label} makes {mixed.label}"
        </li>
      }
    </ul>
  </div>
}
