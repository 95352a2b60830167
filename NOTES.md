# Notes

## Rules that must always hold

### Who sees what
- Someone who isn't in a game sees nothing of it. With its invitation code they see its name, its
  host and how many players it has. Staff and admins see no more of a game than anyone else.
- Only the host sees the subjects that are waiting to be dealt, whoever entered them.
- A round's printers are all given the same subject. Nobody else is shown it until the round is over.
- A printer sees their own plates, and nobody else's until all four are locked.
- The guesser sees only the plates that they've revealed, even once the round is over.
- A player who has no part in a round, or no longer has one, sees the plates that the guesser has
  revealed, and all four once the round has been scored. A scrapped round is never scored.
- A square's color depends only on which inks cover it, whatever order the plates were shown in.

### Games and players
- Anyone with an account can host a game, or join one with its code. Nobody is put in a game by
  someone else, and a game that's full or finished gets no new players.
- A game has exactly one host, who is one of its players, and so can't leave.
- Nobody starts a game, or is passed one, while they host 100, counting those that are finished.
- Only the host changes the subjects or the code, removes a player, sits someone else out or finishes
  the game, which is only done between rounds.
- A new subject, or a new game's name, has something in it besides spaces, control characters and
  those that Unicode calls default ignorable.

### Passing a game on
- Only its host passes a game on, and never while it's finished. It can go to any other player, even
  during a round or to one who is sitting out. The new host at once has all of a host's powers and the
  waiting subjects, the old one is an ordinary player, and nothing else in the game changes.

### Deleting a game
- Only its host deletes a game, and only a finished one. All of it goes, and nothing of any other
  game. That's the only way that a round ever goes.

### Dealing
- Only the host deals or scraps a round. A game has one round going at a time, and gets no new one
  while it's finished.
- A round has five parts: a plate for each ink, and the guessing. Each goes to a player in its game
  who isn't sitting out, and nobody has more than two plates. Nobody leaves or is removed while they
  have a part in the round that's in play.
- A round's subject comes off the host's list or from the deck, and never changes.

### Who may guess
- Nobody is a round's guesser who has had a plate in it, or who entered its subject, or who was the
  host while that was waiting. That goes by its entry on the list, and not by the word. So a host who
  is dealt the guessing gets a subject from the deck, and a new host may guess one that was dealt
  before they saw the list.

### Stand-ins
- Only the host hands over a part, and never a locked plate, or a part in a round that's over. It can
  go to the host, or to someone who joined after the deal, and it sits nobody out.
- A plate that's handed over starts blank, and nobody is shown what was on it again. A stand-in for
  the guesser goes on from what's been revealed and guessed, and the old guesser may be given a plate.
- A hand-over, a stroke or a lock is refused if that part has changed hands since the screen that it
  came from was drawn, even if the part has come back.

### Printing
- Only its printer inks, locks or unlocks a plate. A hand-over is the one way that anyone else clears
  one.
- A plate has at most fifteen squares.
- A locked plate doesn't change. It can be unlocked until all four are locked, and then never.

### Guessing
- Only the guesser reveals and guesses, and only once all four plates are locked.
- Plates are revealed one at a time, with one guess after each. Neither can be taken back, and there's
  no other way to try a word.
- A guess is saved as right or wrong, and is never judged again, even if the rule for matching changes.
- Any one of the round's printers, and nobody else, can count a wrong word as a near miss, such as
  "macaw" for "parrot", but never a pass. They can do so during the round or later, if that improves
  the score. It scores by the plates that were showing when it was made, and ends the round.

### The score
- Fewer plates always means a better score.
- A scrapped round never changes again. A scored one is never scrapped, and its score never goes down.
- A game's score doesn't change while it's finished.

## Other rules that a player would notice

### On the grid
- A plate may be left blank.
- A drag inks or clears every square that it crosses, with a finger or a mouse's main button. It lasts
  until it's let go, even off the grid. If a second finger lands, it takes over, and what the first had
  drawn is kept.
- A press that stays in one square is one tap, however far it slides there. A finger taps nothing if
  another is on the grid at any time while it's down. A press that starts off the grid does nothing.
- A plate is saved after every stroke. If a printer has it open on two devices, the last stroke or
  lock saves the plate as that device showed it. After 30 seconds offline, the strokes that haven't
  been saved are undone, with a notice.
- A printer with two plates inks, locks and unlocks each by itself. They see both, and how they mix.
- Black is a little sheer, so over other inks it makes a dark shade of their color. Inks, mixes and
  paper keep their colors in a dark or a high-contrast theme, wherever they're shown.

### In a round
- A round takes three players who aren't sitting out. A player, or the host for them, can sit out or
  come back at any time, and keeps any part that they have. The host can sit out too.
- Turns go round the players in the order of joining, with the present host moved to the end. The
  guesser is whoever has waited longest for a turn, so among those who've had none the host goes last.
  Cyan, magenta, yellow and black go round the others, from the one after the guesser, and start again
  if those run out. Anyone who's left watches.
- The host's subjects are dealt in the order they were entered, and a new one mustn't match any that's
  waiting. When there are none, or the guesser knows the next one, the deck deals one. It skips the
  subjects that the game has had, and those that the host has waiting. The list keeps its order, even
  if there's a subject further down that the guesser hasn't seen.
- The guesser picks which plate to reveal, and may pass in place of a guess. Once the round is
  scored they can reveal the rest, even in a finished game, and that doesn't change the score.
- The host can scrap any round that isn't scored, even after three wrong guesses. It then doesn't
  count, or use up the guesser's turn. Its subject is shown to everyone, but no hidden plate is.
- The page offers a part only to those who may take it, and asks before a part is handed over or the
  game is passed on. A round then names whoever has each part now, tells whoever lost one, and uses up
  the turn of its last guesser only.

### In a game
- An invitation code has twelve letters and digits, and any player can pass it on. Someone who joins
  late sees the earlier rounds too.
- The host can give the game a new code at any time, even while it's finished, and removing a player
  gives it one too. The old one stops working at once.
- The host can take a finished game up again. Anyone who leaves one is first warned that they can't
  come back until then. If the game is finished or taken up while that question is open, it's asked
  again.
- A finished game's rank goes by its average score: Printer's devils below 1, Apprentices below 2,
  Press hands below 3, and otherwise Master printers.
- A game that's been deleted, and its code, are answered as ones that never existed.
- The rules for new things don't reach back. A saved game can still have a code of eight, or a name or
  a subject that can't be seen, and an account can still host more than 100.
