// Where an invitation's link leads.
import router
import ../../src/players
import ./layout { Shell }
import ./welcome { HowToPlay }

view JoinScreen(code: Text) at "/join/{code}" in Shell {
  live invitation = await Server.players.invitation(code)

  <title>"Join {@invitation.title}"</title>
  <main class="flow">
    <div class="card stack invitation">
      <p class="eyebrow">"You're invited to"</p>
      <h1>{@invitation.title}</h1>
      <p class="muted">
        "{@invitation.host} is hosting, and {@invitation.player_count.with_noun("player has", "players have")} joined."
      </p>
      if @invitation.game_id is some(id) {
        <a class="button primary" href="/games/{id}">"Go to the game"</a>
      } else {
        <button class="primary" on.click={await join(code)}>"Join the game"</button>
      }
    </div>
    <HowToPlay/>
  </main>
}

pub fn join(code: Text) {
  id = await Server.players.join(code)
  router.push("/games/{id}")
}
