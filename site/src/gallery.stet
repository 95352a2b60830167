// The prints that a group has made, and a screen for looking back at one.
import icons { Icon }
import ../../src/games
import ../../src/rounds { HungPrint }
import ./layout { Shell }
import ./print { Print, Sheet }
import ./round_card { RoundCard }

pub view Gallery(game_id: Text, prints: List<HungPrint>) {
  <section class="drying-line">
    <h2>"On the drying line"</h2>
    <ul class="gallery">
      for hung in prints {
        <li>
          <a href="/games/{game_id}/rounds/{hung.number}">
            <Sheet><Print layers={hung.layers} label="Round {hung.number}"/></Sheet>
            <strong>{hung.subject}</strong>
            <small>"{hung.points.with_noun("point", "points")} · {hung.guesser} guessing"</small>
          </a>
        </li>
      }
    </ul>
  </section>
}

view RoundScreen(game_id: Text, number: Int) at "/games/{game_id}/rounds/{number}" in Shell {
  live game = await Server.games.show(game_id)
  live round = await Server.rounds.show(game_id, number)

  <title>"Round {number} of {@game.title}"</title>
  <main class="flow looking-back">
    <p>
      <a class="button ghost" href="/games/{game_id}">
        <Icon name={icons.arrow_left}/>"Back to the game"
      </a>
    </p>
    <RoundCard key={@round.number} round={@round} am_host={@game.am_host}/>
  </main>
}
