# Notes

## Open questions about the spec
There are none.

## Rules that must always hold
Who may see what:
- Someone who isn't in a game sees nothing of it. With its invitation code they see its name, its
  host and how many players it has. Staff and admins look after accounts, and see no more of a game
  than anyone else.
- A printer sees their own plates, and nobody else's until all four are locked.
- A plate that's handed over starts blank, and nobody is shown what was on it again.
- The guesser sees only the plates that they've revealed, even once the round is over. They see the
  whole print only by revealing the rest.
- A player who has no part in a round sees the plates that the guesser has revealed, and all four
  once the round has been scored. A scrapped round is never scored. That goes for someone whose last
  part was handed over too.
- A round's printers are all given the same subject. Nobody else is shown it until the round is over.
- Only the host sees the subjects that are waiting to be dealt, whoever entered them.

Who may do what:
- Anyone with an account can host a game, or join one with its code.
- Nobody starts a game, or is passed one, while they host 100.
- Only the host enters subjects, deals or scraps a round, removes a player, changes the code or
  finishes the game.
- Only its host deletes a game, and only a finished one. All of it goes, and nothing of any other
  game. That's the only way that a round ever goes.
- Nobody is put in a game by someone else.
- A game has exactly one host, who is one of its players. Only its host passes it on, and never while
  it's finished.
- Passing a game on loses no square, point or waiting subject. The rounds, the code, the order of the
  players and who is sitting out don't change.
- A round has five parts: a plate for each ink, and the guessing. Each goes to a player in its game
  who isn't sitting out. Nobody has more than two plates.
- Nobody is a round's guesser who has had a plate in it, or who entered its subject, or who was the
  host while that was waiting. That goes by its entry on the list, and not by the word. So a host who
  is dealt the guessing gets a subject from the deck.
- Only the host hands over a part, and never a locked plate, or a part in a round that's over.
- A new subject, or a new game's name, has something in it besides spaces, control characters and
  those that Unicode calls default ignorable. One that was saved without stays, and can be played.
- A round's subject never changes.
- A game has one round going at a time.
- Only its printer inks, locks or unlocks a plate. A hand-over is the one way that anyone else clears
  one.
- A plate has at most fifteen squares.
- A locked plate doesn't change, and once all four are locked they stay locked.
- Only the guesser reveals and guesses, and only once all four plates are locked.
- Plates are revealed one at a time, with one guess after each. Neither can be taken back.
- A guess costs the guesser their turn, and there's no other way to try a word.
- A guess is saved as right or wrong. Any one of the round's printers can then count it as a near
  miss, such as "macaw" for "parrot". Nobody else can, and nobody can count a pass.
- A saved guess is never judged again, even if the rule for matching has changed since.
- A scrapped round never changes again, and a round's score never goes down.
- A game's score doesn't change while it's finished.

What comes out:
- A square's color depends only on which inks cover it, whatever order the plates were shown in.
- Fewer plates always means a better score.

## Other rules that a player would notice
- The grid is 8 by 8. A plate may be left blank.
- A right guess scores 4 points after one plate, then 3, 2 and 1. A miss scores 0. Points belong to
  the whole group.
- A drag inks or clears every square that it crosses, with a mouse or a finger alike. It lasts until
  it's let go, even off the grid. If a second finger lands, it takes over, and what the first had
  drawn is kept.
- A press that stays in one square is one tap, however far it slides there. A finger taps nothing if
  another is on the grid at any time while it's down. A press that starts off the grid does nothing.
- The guesser picks which plate to reveal, and may pass in place of a guess. Once the round is
  scored they can reveal the rest, even in a finished game, and that doesn't change the score.
- A printer can unlock their plate until the fourth is locked.
- A plate is saved after every stroke. If a printer has it open on two devices, the last stroke or
  lock saves the plate as that device showed it.
- After 30 seconds offline, the strokes that haven't been saved are undone, with a notice.
- Black is a little sheer, so over other inks it makes a dark shade of their color.
- Inks, mixes and paper keep their colors in a dark or a high-contrast theme, wherever they're shown.
- README.md says which guesses match a subject. Subjects and guesses have up to 40 characters.
- A near miss can be counted during the round or later, if that improves the score and the game
  isn't finished. It scores by the plates that were showing when it was made, and ends the round.
- A round takes three players who aren't sitting out.
- Turns go round the players in the order of joining, with the present host moved to the end. The
  guesser is whoever has waited longest for a turn, so among those who've had none the host goes last.
  Cyan, magenta, yellow and black go round the others, from the one after the guesser, and start again
  if those run out. Anyone who's left watches.
- A printer with two plates inks, locks and unlocks each by itself. They see both, and how they mix.
- A player who is sitting out isn't dealt in, or handed a part, even if they're the host. They or the
  host can change that at any time, and they keep any part that they have.
- The host can hand a part to another player, even one who joined after the deal, or take it
  themselves. The page offers only those who may take it, and asks first. It sits nobody out.
- A stand-in for the guesser goes on from what's been revealed and guessed. Someone who has handed
  on the guessing may be given a plate.
- A round names whoever has each part now, and uses up the turn of its last guesser only. Someone
  whose part was handed over is told so on that round's screen.
- A hand-over, a stroke or a lock is refused if that part has changed hands since the screen that it
  came from was drawn, even if the part has come back.
- The host's subjects are dealt in the order they were entered. Up to 20 can wait, and a new one
  mustn't match any of them. When there are none, or the guesser has seen the next one as a host, the
  deck deals one. It skips the subjects that the game has had, and those that the host has waiting.
  The list keeps its order, even if there's a subject further down that the guesser hasn't seen.
- A new host may go on guessing, or take over the guessing of, a subject that was dealt before they
  saw the list.
- The host can scrap any round that isn't scored, even after three wrong guesses. It then doesn't
  count, or use up the guesser's turn. Its subject is shown to everyone, but plates that were hidden
  stay hidden.
- The host can make any other player the host, even one who is sitting out, and even during a round.
  The page asks first. The new host can at once do all that a host does, and has the waiting subjects.
  The old one is an ordinary player, and a host's move from their out-of-date screen is refused.
- Nobody with a part in the round that's in play can leave or be removed, and the host never can.
  Removing a player changes the invitation code.
- An invitation code has twelve letters and digits. A game that was saved with a code of eight keeps
  it until it's given a new one.
- The host can give the game a new code at any time, even while it's finished. The old one stops
  working at once, and nothing else changes.
- Any player can pass on the code. Someone who joins late sees the earlier rounds too.
- Finished games count toward a host's 100, and games that they only joined, or have passed on, don't.
  An account that had more before there was a limit keeps them.
- A game has up to 12 players and 50 rounds. Rounds have no time limit.
- The host can finish a game between rounds, and take it up again. Meanwhile it gets no new rounds or
  players, so anyone who leaves is first warned that they can't come back until then. If the game is
  finished or taken up while that question is open, it's asked again.
- A game that's been deleted, and its code, are answered as ones that never existed.
- A finished game's rank goes by its average score: Printer's devils below 1, Apprentices below 2,
  Press hands below 3, and otherwise Master printers.
