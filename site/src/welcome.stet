// What a visitor sees: how the game goes, and the form to sign in.
import ./layout { Logo }
import ./plate_viewer { PlateViewer }
import ./sample
import ./sign_in { SignInForm }

pub view Welcome() {
  <main class="flow welcome">
    <hgroup>
      <h1><Logo/>"Four Printing Plates"</h1>
      <p>"Friends draw one picture, and none of them can see it. Three or more can play."</p>
    </hgroup>
    <div class="sides">
      <figure>
        <PlateViewer layers={sample.parrot()} label="A parrot, printed from four plates"/>
        <figcaption class="muted">
          "Tap a plate to lift it. Would you still guess “parrot”?"
        </figcaption>
      </figure>
      <SignInForm/>
    </div>
    <HowToPlay/>
  </main>
}

pub view HowToPlay() {
  <section>
    <h2>"How to play"</h2>
    <ol class="steps">
      <li class="ink-cyan">
        <h3>"Get a subject"</h3>
        <p>
          "Three or more can play. One guesses, and the printers share four inks and a secret subject."
        </p>
      </li>
      <li class="ink-magenta">
        <h3>"Ink your plate"</h3>
        <p>
          "Tick up to fifteen squares, imagining what the other inks will cover. With three or four players, you may have two plates."
        </p>
      </li>
      <li class="ink-yellow">
        <h3>"Pull the print"</h3>
        <p>"The guesser reveals one plate at a time, and guesses after each."</p>
      </li>
      <li class="ink-black">
        <h3>"Score together"</h3>
        <p>"One plate is worth 4 points, two are worth 3, and so on down."</p>
      </li>
    </ol>
  </section>
}
