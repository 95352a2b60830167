// A game, as one of its players sees it.
import ../../src/games
import ./layout { Shell }
import ./player_list { InviteCard, PlayerList }

view GameScreen(game_id: Text) at "/games/{game_id}" in Shell {
  live game = await Server.games.show(game_id)

  <title>{@game.title}</title>
  <main class="flow">
    <h1>{@game.title}</h1>
    <InviteCard code={@game.code}/>
    <PlayerList game={@game}/>
  </main>
}
