// Who is in a game, and how to bring in more.
import avatar { Avatar }
import browser
import icons { Icon }
import router
import widgets/dialog
import widgets/menus
import widgets/toasts
import ../../src/games { Player, ShownGame }
import ../../src/players

pub view InviteCard(game: ShownGame) {
  fn copy_link() {
    if await Clipboard.write("{window.origin}/join/{game.code}") {
      toasts.show("The link is copied. Send it to your friends.", kind: :success)
    } else {
      toasts.show("Your browser wouldn't copy it. Give them the code instead.", kind: :warning)
    }
  }

  <div class="card invite">
    <div>
      <p class="eyebrow">"Invitation code"</p>
      <p class="code" aria-live="polite">{game.code}</p>
    </div>
    <div class="row">
      <button on.click={await copy_link()}><Icon name={icons.link}/>"Copy the link"</button>
      if game.am_host {
        <button class="ghost" on.click={await Server.players.replace_code(game.id)}>
          "New code"
        </button>
      }
    </div>
  </div>
}

pub view PlayerList(game: ShownGame) {
  <div class="card stack">
    <h2>"Players"</h2>
    <ul class="list players" tabindex="-1">
      for player in game.players {
        <li class.away={player.is_sitting_out}>
          <Avatar name={player.name}/>
          <div>
            <span class="name">{player.name}</span>
            if player.is_me { <span class="muted">" (you)"</span> }
            if player.is_sitting_out { <small>"Sitting out"</small> }
          </div>
          if player.is_host { <span class="badge primary">"Host"</span> }
          if player.is_me or game.am_host {
            <PlayerMenu game_id={game.id} player={player} is_finished={game.is_finished}/>
          }
        </li>
      }
    </ul>
  </div>
}

table way_back(is_finished: Bool) -> Literal {
  false => "You can come back with its invitation code."
  true  => "This game has finished, so you can't come back unless the host takes it up again."
}

view PlayerMenu(game_id: Text, player: Player, is_finished: Bool) {
  // This asks again if the host has finished the game, or taken it up, since it was shown.
  fn leave() {
    var was_finished = is_finished
    loop {
      detail = way_back(was_finished)
      if not await dialog.confirm("Leave this game?", detail: detail, accept: "Leave") { return }
      latest = await Server.games.show(game_id)
      if latest.is_finished == was_finished { break }
      was_finished = latest.is_finished
    }

    await Server.players.leave(game_id)
    router.push("/")
  }

  fn make_host() {
    detail = "They'll run the game and see the waiting subjects. You'll be an ordinary player, and can't take it back yourself."
    if await dialog.confirm("Make {player.name} the host?", detail: detail, accept: "Pass it on") {
      await Server.players.make_host(game_id, player.id)
    }
  }

  fn remove() {
    detail = "The game gets a new invitation code, so the old one stops working."
    question = "Remove {player.name}?"
    if await dialog.confirm(question, detail: detail, accept: "Remove", is_destructive: true) {
      await Server.players.remove(game_id, player.id)
    }
  }

  <menus.Menu class="ghost icon small" aria-label="Options for {player.name}">
    view label() { <Icon name={icons.ellipsis}/> }
    <menus.MenuItem
      on.click={await Server.players.set_sitting_out(game_id, player.id, not player.is_sitting_out)}
    >
      if player.is_sitting_out { "Deal in again" } else { "Sit out" }
    </menus.MenuItem>
    if not player.is_me {
      if not is_finished {
        <menus.MenuItem on.click={await make_host()}>"Make host"</menus.MenuItem>
      }
      <menus.MenuItem on.click={await remove()}>"Remove from the game"</menus.MenuItem>
    } else if not player.is_host {
      <menus.MenuItem on.click={await leave()}>"Leave the game"</menus.MenuItem>
    }
  </menus.Menu>
}
