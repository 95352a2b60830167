// A game, as one of its players sees it.
import ../../src/games
import ./layout { Shell }
import ./player_list { InviteCard, PlayerList }
import ./subject_list { SubjectList }

view GameScreen(game_id: Text) at "/games/{game_id}" in Shell {
  live game = await Server.games.show(game_id)

  <title>{@game.title}</title>
  <main class="flow">
    <h1>{@game.title}</h1>
    <InviteCard code={@game.code}/>
    <PlayerList game={@game}/>
    if @game.am_host { <SubjectList game_id={game_id}/> }
  </main>
}
