// The first half of a round, while the printers ink their plates.
import icons { Icon }
import widgets/dialog
import ../../share/inks { Ink, Inks }
import ../../share/plates { Plate }
import ../../src/printing
import ../../src/rounds { ShownRound }
import ./lineup { LineupList }
import ./plate_editor { PlateEditor }
import ./print { Sheet }

pub view Inking(round: ShownRound) {
  if round.lineup.my_inks.first() is some(ink) {
    <Workbench round={round} ink={ink}/>
  } else {
    <div class="press">
      <Sheet>
        <div class="blank-sheet">
          <Icon name={icons.eye_off}/>
          <p class="locked-count">
            "{Ink.all.count(ink => round.locked.has(ink))} of 4 plates locked"
          </p>
        </div>
      </Sheet>
      <div class="stack">
        <p class="muted">"No peeking. The press opens when all four plates are locked."</p>
        <Progress round={round}/>
      </div>
    </div>
  }
}

view Workbench(round: ShownRound, ink: Ink) {
  live saved: Plate = round.layers.first_where(layer => layer.ink == ink)?.plate else Set()

  // A call for an earlier round may still be on its way, so each is checked for being this one's.
  live this_round = (round.game_id, round.number)
  live stroke =
    Server.printing.save.pending.last_where(it => (it.args.game_id, it.args.number) == @this_round)
  live is_locking =
    Server.printing.lock.pending.any(it => (it.args.game_id, it.args.number) == @this_round)

  // A stroke shows at once, and goes back if the server refuses it.
  live plate = @stroke?.args.plate else @saved
  live is_locked = round.locked.has(ink)

  fn lock() {
    if @plate.is_empty() and not await dialog.confirm("Lock a blank plate?", accept: "Lock it") {
      return
    }

    await Server.printing.lock(round.game_id, round.number, ink, @plate)
  }

  <div class="press">
    <PlateEditor
      ink={ink}
      plate={@plate}
      is_locked={@is_locked or @is_locking}
      on.change={Server.printing.save(round.game_id, round.number, ink, value)}
    />
    <div class="stack">
      <div class="row">
        if @is_locked {
          <button on.click={await Server.printing.unlock(round.game_id, round.number, ink)}>
            <Icon name={icons.lock_open}/>"Unlock"
          </button>
        } else {
          <button class="primary" on.click={await lock()}>
            <Icon name={icons.lock}/>"Lock my plate"
          </button>
          <button
            class="ghost"
            disabled={@plate.is_empty()}
            on.click={Server.printing.save(round.game_id, round.number, ink, Set())}
          >
            "Clear"
          </button>
        }
      </div>
      <Progress round={round}/>
      <Mixes ink={ink}/>
    </div>
  </div>
}

view Progress(round: ShownRound) {
  <LineupList lineup={round.lineup}>
    view status(printer) {
      if round.locked.has(printer.ink) {
        <span class="badge success">"Locked"</span>
      } else {
        <span class="badge">"Inking"</span>
      }
    }
  </LineupList>
}

// What this ink makes with each of the others.
pub view Mixes(ink: Ink) {
  <div class="mixes">
    <p class="eyebrow">"Where {ink.name} overlaps"</p>
    <ul>
      for other in Ink.all if other != ink {
        mixed = Inks.where_true(it => it == ink or it == other).color()
        <li>
          <span class="overlap" aria-hidden="true">
            <span class="ink-{ink.name}"></span>
            <span style.background-color={mixed.hex}></span>
            <span class="ink-{other.name}"></span>
          </span>
          "{other.label} makes {mixed.label}"
        </li>
      }
    </ul>
  </div>
}
