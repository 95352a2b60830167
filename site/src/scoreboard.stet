// The group's score, while they play and when they've finished.
import router
import widgets/dialog
import ../../src/games { Score, ShownGame }

pub view RunningScore(score: Score) {
  <p class="running-score">
    <strong>{score.points}</strong>
    " of {score.most_possible} points in {score.rounds.with_noun("round", "rounds")}"
  </p>
}

pub view FinalScore(game: ShownGame) {
  <div class="card final-score">
    <p class="eyebrow">"The game is finished"</p>
    if game.score.rounds > 0 {
      <h2>{game.score.rank}</h2>
      <RunningScore score={game.score}/>
    } else {
      <h2>"Nothing was printed"</h2>
    }
    if game.am_host {
      <div class="row">
        <button on.click={await Server.games.set_finished(game.id, false)}>"Keep playing"</button>
        <button class="ghost" on.click={await delete(game)}>"Delete the game"</button>
      </div>
    }
  </div>
}

fn delete(game: ShownGame) {
  detail = "It goes for all of its players, with its prints and its score. This can't be undone."
  question = "Delete “{game.title}”?"
  if await dialog.confirm(question, detail: detail, accept: "Delete", is_destructive: true) {
    await Server.games.delete(game.id)
    router.replace("/")
  }
}
