// A game, as one of its players sees it.
import ../../src/games { ShownGame }
import ../../src/rounds
import ./gallery { Gallery }
import ./layout { Shell }
import ./next_round { NextRoundCard }
import ./player_list { InviteCard, PlayerList }
import ./round_card { RoundCard }
import ./scoreboard { FinalScore, RunningScore }
import ./subject_list { SubjectList }
import ./welcome { HowToPlay }

view GameScreen(game_id: Text) at "/games/{game_id}" in Shell {
  live game = await Server.games.show(game_id)
  live prints = await Server.rounds.gallery(game_id)

  <title>{@game.title}</title>
  <main class="flow">
    <header>
      <h1>{@game.title}</h1>
      if @game.score.rounds > 0 and not @game.is_finished { <RunningScore score={@game.score}/> }
    </header>
    <div class="table">
      <div class="stack"><CenterStage game={@game}/></div>
      <Sidebar game={@game}/>
      if not @prints.is_empty() { <Gallery game_id={game_id} prints={@prints}/> }
    </div>
  </main>
}

view CenterStage(game: ShownGame) {
  if game.is_finished {
    <FinalScore game={game}/>
  } else if game.latest is some(round) {
    <RoundCard key={round.number} round={round} am_host={game.am_host}/>
  } else {
    <InviteCard game={game}/>
    if game.next is some(next) { <NextRoundCard game={game} next={next}/> }
    <HowToPlay/>
  }
}

view Sidebar(game: ShownGame) {
  live is_under_way = game.latest is not none and not game.is_finished
  live is_running_it = game.am_host and not game.is_finished

  <aside class="stack">
    if @is_under_way and game.next is some(next) { <NextRoundCard game={game} next={next}/> }
    if @is_running_it { <SubjectList game_id={game.id}/> }
    <PlayerList game={game}/>
    // Nobody can join a finished game, but its host may still want to replace the code.
    if @is_under_way or (game.is_finished and game.am_host) { <InviteCard game={game}/> }
    if @is_running_it and game.latest?.stage is not some(:inking | :guessing) {
      <button on.click={await Server.games.set_finished(game.id, true)}>"Finish the game"</button>
    }
  </aside>
}
