# Reviews

## 2027-01-09, after "Let the host pass the game on" (14ed0fd)
Three small bugs, two of them on the inking grid. I found no leak of a plate or a subject, no saved
data lost, and no panic.

Unless it says otherwise, Ann hosts, and Bo, Cy, Di and Ed join in that order. So in round 1 Bo
guesses, Cy has cyan, Di magenta, Ed yellow and Ann black.

### Bugs, worst first
1. **A drag is lost, with no notice, if its printer gains or loses a second plate during it.**
   - Input: in round 1, Di presses on A1 and drags to H1, and her grid shows those eight squares
     inked. Before she lets go, Ann hands cyan to her. Di lets go.
   - Right answer: magenta has the eight squares. NOTES.md says "A drag inks or clears every square
     that it crosses" and "A plate is saved after every stroke", and README.md says that a hand-over
     leaves the other plates as they were. Magenta never changed hands.
   - What it did: the eight squares vanished from her grid, and were never saved. Her earlier strokes
     stayed. The same happens if she has magenta and yellow, and yellow is handed to Ed as she drags
     on magenta. The drag is kept if a plate moves between two other players, or she's made the host.
2. **A finger that slides within one square doesn't ink it.**
   - Input: in Chromium with touch, at 390 by 800, where a square is 35 pixels wide. Cy puts a finger
     on an empty square, slides it 20 pixels without leaving that square, and lifts it. That's a short
     dab, or a sloppy tap.
   - Right answer: the square is inked, since both a tap on it and a drag over it ink it (NOTES.md).
   - What it did: nothing was inked or saved. Slides of up to 14 pixels inked the square, and every
     slide from 16 pixels to nearly its whole width did nothing. A tablet's size was the same.
3. **A plain plural is marked wrong if the noun isn't the last word.**
   - Input: the subject is "cup of tea", and after one plate Bo guesses "cups of tea".
   - Right answer: it's right, for 4 points. NOTES.md says that a guess matches whatever its "plain
     English plural", and leaves only irregular ones, such as "mice", to the printers.
   - What it did: the guess was saved as wrong. "bunches of grapes" doesn't match "bunch of grapes"
     either. A printer can still count it as a near miss.

### For the owner to decide
I saw each of these, and each could be what you want.
- **A past host can be dealt her own word, if the new host enters it again.** Ann enters "okapi" and
  "newt", and makes Cy the host. Cy wants "newt" first, so he removes both and adds them the other way
  round, as there's no other way to reorder them. He deals, and Ann is the guesser of "newt". Nobody
  is warned. NOTES.md says that nobody guesses a subject that they entered. Should that go by the word?
- **One waiting subject can hold up the whole list for good.** Among three, Ann enters "okapi", and the
  game goes to Bo and then to Cy, who adds "newt". The next six rounds all came from the deck, though
  Ann and Bo had never seen "newt". That lasts until Cy removes "okapi", and the page doesn't say who
  has seen which. This is the worst case of the first open question in NOTES.md.
- **A game can be passed to a disabled account, and is then stuck.** An admin disables a player, and
  Ann makes them the host. It's taken. Nobody can then deal, finish the game or take it back, until
  that account is enabled again. Should that be refused?
- **A deleted game's words stay on the disk for a while,** as README.md says. Just after a delete, its
  waiting subject could still be read in the store's file.

### What I tried
All on the built server, by HTTP and in Chromium.
- 11,250 random moves by six players in 25 games, with 370 changes of host and 87 hand-overs. After each
  one that was taken, I checked the plates that each player was sent while inking or as the guesser,
  who could read the waiting subjects, and that the guesser had never been shown the subject.
- The ticket's two races, 30 times each. Both came out both ways, and always with one host.
- Killing the server, also with strokes and a lock unsent, a slow network, and 34 seconds offline.
- Double clicks, fast typing, drags off the grid and on a full plate, and a question left open while
  its player left, its round was scrapped or the host changed.
- Plates that are too big, off the grid or have repeats, extreme round numbers, blank and odd text, and
  guesses with accents and in other scripts.
- 12 players and 50 rounds, with long subjects waiting. A deal took 12 ms.
- Going back to the previous release once a game has been passed on. It refuses to start, as README.md
  says, and this one then opens the data again.
