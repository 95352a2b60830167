// The five parts in a round, and who has each.
import icons { Icon }
import ../../src/rounds { Lineup, Printer }

// `status` draws what goes beside each printer.
pub view LineupList(lineup: Lineup, status: view(Printer) = view(_printer) {}) {
  <ul class="lineup">
    for printer in lineup.printers {
      <li class="ink-{printer.ink.name}">
        <span class="swatch"><Icon name={icons.droplet}/></span>
        <Seat part={printer.ink.label} name={printer.name} is_me={lineup.my_inks.has(printer.ink)}/>
        status(printer)
      </li>
    }
    <li>
      <span class="swatch eye"><Icon name={icons.eye}/></span>
      <Seat part="Guesser" name={lineup.guesser} is_me={lineup.am_guesser}/>
    </li>
  </ul>
}

view Seat(part: Str, name: Str, is_me: Bool) {
  <p class="seat">
    <small>"{part} "</small>
    <span class.me={is_me}>
      if is_me { "You" } else { {name} }
    </span>
  </p>
}
