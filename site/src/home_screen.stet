// The first screen has the player's games, and forms to host or join another.
import router
import ../../src/games
import ../../src/home { ListedGame }
import ./join_screen
import ./layout { Field, Shell }
import ./print { Print, Sheet }
import ./welcome { HowToPlay }

view HomeScreen(before: Text? = none) at "/" in Shell {
  live page = await Server.home.my_games(before)

  <main class="flow">
    <header>
      <h1>"Your games"</h1>
      <a class="button" href="/practice">"Practice press"</a>
    </header>
    if @page.games.is_empty() {
      <p class="empty">"You aren't in a game yet. Host one, or ask a friend for their code."</p>
    } else {
      <ul class="games">
        for game in @page.games { <GameCard game={game}/> }
      </ul>
    }
    if before is not none or @page.next is not none {
      <nav class="row">
        if before is not none { <a href="/">"Newest games"</a> }
        if @page.next is some(next) { <a href="/?before={next}" class="end">"Older games"</a> }
      </nav>
    }
    <section>
      <h2>"Get a game going"</h2>
      <div class="columns"><HostForm/><CodeForm/></div>
    </section>
    <HowToPlay/>
  </main>
}

view HostForm() {
  <form
    class="card"
    on.submit={
      id = await Server.games.create(form)
      router.push("/games/{id}")
    }
  >
    <Field label="Name your game" name="title" placeholder="Friday night press" required/>
    <button class="primary">"Host a game"</button>
  </form>
}

view CodeForm() {
  <form class="card" on.submit={await join_screen.join(form)}>
    <Field
      label="Invitation code"
      name="code"
      placeholder="ABCD-2345-WXYZ"
      autocomplete="off"
      autocapitalize="characters"
      required
    />
    <button>"Join a game"</button>
  </form>
}

view GameCard(game: ListedGame) {
  <li class="card">
    <Sheet><Print layers={game.cover} label="The latest print"/></Sheet>
    <div class="stack about">
      <h3><a href="/games/{game.id}">{game.title}</a></h3>
      <p class="muted">{game.players.join(", ")}</p>
      <div class="row">
        match game.status {
          :my_move => <span class="badge primary">"Your move"</span>
          :playing => <span class="badge success">"In play"</span>
          :between_rounds => <span class="badge">"Waiting to deal"</span>
          :finished => <span class="badge">"Finished"</span>
        }
        if game.points > 0 {
          <span class="badge">{game.points.with_noun("point", "points")}</span>
        }
      </div>
    </div>
  </li>
}
