// The group's score, while they play and when they've finished.
import ../../src/games { Score, ShownGame }

pub view RunningScore(score: Score) {
  <p class="running-score">
    <strong>{score.points}</strong>
    " of {score.most_possible} points in {score.rounds.with_noun("round", "rounds")}"
  </p>
}

pub view FinalScore(game: ShownGame) {
  <div class="card final-score">
    <p class="eyebrow">"The game is finished"</p>
    if game.score.rounds > 0 {
      <h2>{game.score.rank}</h2>
      <RunningScore score={game.score}/>
    } else {
      <h2>"Nothing was printed"</h2>
    }
    if game.am_host {
      <button on.click={await Server.games.set_finished(game.id, false)}>"Keep playing"</button>
    }
  </div>
}
