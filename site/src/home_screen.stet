// The first screen has the player's games, and forms to host or join another.
import router
import ../../src/games { ListedGame }
import ./join_screen
import ./layout { Field, Shell }

view HomeScreen() at "/" in Shell {
  live my_games = await Server.games.list()

  <main class="flow">
    <h1>"Your games"</h1>
    <div class="columns"><HostForm/><CodeForm/></div>
    if @my_games.is_empty() {
      <p class="empty">"You aren't in a game yet. Host one, or ask a friend for their code."</p>
    }
    <ul class="games">
      for game in @my_games { <GameCard game={game}/> }
    </ul>
  </main>
}

view HostForm() {
  <form
    class="card"
    on.submit={
      id = await Server.games.create(form)
      router.push("/games/{id}")
    }
  >
    <Field label="Name your game" name="title" placeholder="Friday night press" required/>
    <button class="primary">"Host a game"</button>
  </form>
}

view CodeForm() {
  <form class="card" on.submit={await join_screen.join(form)}>
    <Field
      label="Invitation code"
      name="code"
      placeholder="ABCD-2345"
      autocomplete="off"
      autocapitalize="characters"
      required
    />
    <button>"Join a game"</button>
  </form>
}

view GameCard(game: ListedGame) {
  <li class="card">
    <h3><a href="/games/{game.id}">{game.title}</a></h3>
    <p class="muted">{game.players.join(", ")}</p>
  </li>
}
