// The first screen has the player's games, and a form to start another.
import ../../src/games { ListedGame }
import ./layout { Field, Shell }

view HomeScreen() at "/" in Shell {
  live my_games = await Server.games.list()

  <main class="flow">
    <h1>"Your games"</h1>
    <HostForm/>
    if @my_games.is_empty() {
      <p class="empty">"You aren't in a game yet. Host one, or ask a friend for their code."</p>
    }
    <ul class="games">
      for game in @my_games { <GameCard game={game}/> }
    </ul>
  </main>
}

view HostForm() {
  <form class="card" on.submit={_ = await Server.games.create(form)}>
    <Field label="Name your game" name="title" placeholder="Friday night press" required/>
    <button class="primary">"Host a game"</button>
  </form>
}

view GameCard(game: ListedGame) {
  <li class="card">
    <h3>{game.title}</h3>
    <p class="muted">{game.players.join(", ")}</p>
  </li>
}
