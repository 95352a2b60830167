// A game, as one of its players sees it.
import ../../src/games { ShownGame }
import ./layout { Shell }
import ./next_round { NextRoundCard }
import ./player_list { InviteCard, PlayerList }
import ./round_card { RoundCard }
import ./subject_list { SubjectList }
import ./welcome { HowToPlay }

view GameScreen(game_id: Text) at "/games/{game_id}" in Shell {
  live game = await Server.games.show(game_id)

  <title>{@game.title}</title>
  <main class="flow">
    <header><h1>{@game.title}</h1></header>
    <div class="table">
      <div class="stack">
        if @game.latest is some(round) {
          <RoundCard key={round.number} round={round} may_scrap={@game.am_host}/>
        } else {
          <InviteCard code={@game.code}/>
          if @game.next is some(next) { <NextRoundCard game={@game} next={next}/> }
          <HowToPlay/>
        }
      </div>
      <Sidebar game={@game}/>
    </div>
  </main>
}

view Sidebar(game: ShownGame) {
  live has_begun = game.latest is not none

  <aside class="stack">
    if @has_begun and game.next is some(next) { <NextRoundCard game={game} next={next}/> }
    if game.am_host { <SubjectList game_id={game.id}/> }
    <PlayerList game={game}/>
    if @has_begun { <InviteCard code={game.code}/> }
  </aside>
}
