# Reviews

## 2027-01-09, after "Let the host pass the game on" (14ed0fd)
Three small bugs, two of them on the inking grid. I found no leak of a plate or a subject, no saved
data lost, and no panic.

Unless it says otherwise, Ann hosts, and Bo, Cy, Di and Ed join in that order. So in round 1 Bo
guesses, Cy has cyan, Di magenta, Ed yellow and Ann black.

### Bugs, worst first
1. **A drag is lost, with no notice, if its printer gains or loses a second plate during it.**
   - Input: in round 1, Di presses on A1 and drags to H1, and her grid shows those eight squares
     inked. Before she lets go, Ann hands cyan to her. Di lets go.
   - Right answer: magenta has the eight squares. NOTES.md says "A drag inks or clears every square
     that it crosses" and "A plate is saved after every stroke", and README.md says that a hand-over
     leaves the other plates as they were. Magenta never changed hands.
   - What it did: the eight squares vanished from her grid, and were never saved. Her earlier strokes
     stayed. The same happens if she has magenta and yellow, and yellow is handed to Ed as she drags
     on magenta. The drag is kept if a plate moves between two other players, or she's made the host.
2. **A finger that slides within one square doesn't ink it.**
   - Input: in Chromium with touch, at 390 by 800, where a square is 35 pixels wide. Cy puts a finger
     on an empty square, slides it 20 pixels without leaving that square, and lifts it. That's a short
     dab, or a sloppy tap.
   - Right answer: the square is inked, since both a tap on it and a drag over it ink it (NOTES.md).
   - What it did: nothing was inked or saved. Slides of up to 14 pixels inked the square, and every
     slide from 16 pixels to nearly its whole width did nothing. A tablet's size was the same.
3. **A plain plural is marked wrong if the noun isn't the last word.**
   - Input: the subject is "cup of tea", and after one plate Bo guesses "cups of tea".
   - Right answer: it's right, for 4 points. NOTES.md says that a guess matches whatever its "plain
     English plural", and leaves only irregular ones, such as "mice", to the printers.
   - What it did: the guess was saved as wrong. "bunches of grapes" doesn't match "bunch of grapes"
     either. A printer can still count it as a near miss.

### For the owner to decide
I saw each of these, and each could be what you want.
- **A past host can be dealt her own word, if the new host enters it again.** Ann enters "okapi" and
  "newt", and makes Cy the host. Cy wants "newt" first, so he removes both and adds them the other way
  round, as there's no other way to reorder them. He deals, and Ann is the guesser of "newt". Nobody
  is warned. NOTES.md says that nobody guesses a subject that they entered. Should that go by the word?
- **One waiting subject can hold up the whole list for good.** Among three, Ann enters "okapi", and the
  game goes to Bo and then to Cy, who adds "newt". The next six rounds all came from the deck, though
  Ann and Bo had never seen "newt". That lasts until Cy removes "okapi", and the page doesn't say who
  has seen which. This is the worst case of the first open question in NOTES.md.
- **A game can be passed to a disabled account, and is then stuck.** An admin disables a player, and
  Ann makes them the host. It's taken. Nobody can then deal, finish the game or take it back, until
  that account is enabled again. Should that be refused?
- **A deleted game's words stay on the disk for a while,** as README.md says. Just after a delete, its
  waiting subject could still be read in the store's file.

### What I tried
All on the built server, by HTTP and in Chromium.
- 11,250 random moves by six players in 25 games, with 370 changes of host and 87 hand-overs. After each
  one that was taken, I checked the plates that each player was sent while inking or as the guesser,
  who could read the waiting subjects, and that the guesser had never been shown the subject.
- The ticket's two races, 30 times each. Both came out both ways, and always with one host.
- Killing the server, also with strokes and a lock unsent, a slow network, and 34 seconds offline.
- Double clicks, fast typing, drags off the grid and on a full plate, and a question left open while
  its player left, its round was scrapped or the host changed.
- Plates that are too big, off the grid or have repeats, extreme round numbers, blank and odd text, and
  guesses with accents and in other scripts.
- 12 players and 50 rounds, with long subjects waiting. A deal took 12 ms.
- Going back to the previous release once a game has been passed on. It refuses to start, as README.md
  says, and this one then opens the data again.

## 2027-01-09, a second look at the same code (466f2a4)
Five more small bugs, all in the page. I found no leak, no wrong score and no panic. The players and
their parts are as above. The program hasn't changed, so that review's three bugs are still open.

### Bugs, worst first
1. **A mouse drag stops inking if it slips off the grid and comes back.**
   - Input: Cy presses on A1 and drags along the top row to H1, with the button held all the way. Above
     C1 the pointer strays 2 pixels over the grid's edge, and it's back inside before D1.
   - Right answer: A1 to H1 are inked. NOTES.md says "A drag inks or clears every square that it
     crosses", and a finger on the same path inks all eight.
   - What it did: it inked and saved only A1, B1 and C1.
2. **In a high-contrast theme, a printer can't see which squares they've inked.**
   - Input: in Chromium with `forced-colors: active` emulated, which is what Windows' contrast themes
     turn on. Cy clicks A1, B2, C3 and D4.
   - Right answer: those four look different from the other sixty, as they do in a print in that theme.
   - What it did: it took the squares and said "11 squares left", but the whole grid looked blank, in
     both a light and a dark theme. A printer with one plate has no other picture of it.
3. **Someone who leaves a finished game is told that they can come back, and can't.**
   - Input: Ann finishes a game with one scored round. Di picks "Leave the game", and is asked "Leave
     this game? You can come back with its invitation code." She leaves, opens the invitation's link,
     and presses "Join the game".
   - Right answer: the question warns her that she can't come back while it's finished, since NOTES.md
     gives a finished game no new players.
   - What it did: it made the promise, and then refused her with "That game has finished." She has lost
     the gallery and the score, unless the host takes the game up again.
4. **On a phone, a printer who is made the host during a drag inks the wrong row.**
   - Input: with touch, at 390 by 800 or 360 by 740. Di drags in a straight line from A4 to H4. As she
     reaches D4, Ann makes her the host.
   - Right answer: magenta has A4 to H4, as it does on a wide screen. The ticket lets a game be passed
     on during a round, which "loses no square".
   - What it did: the grid jumped down 40 pixels under her finger. It saved A4 to D4, and D3 to H3.
5. **An empty page of older games says that the player has no games.**
   - Input: a player hosts 13 games, follows "Older games", and opens the one that's there. They finish
     it, delete it, and press Back.
   - Right answer: the page says that there are no older games, or shows the twelve that are left.
   - What it did: it said "You aren't in a game yet. Host one, or ask a friend for their code."

### For the owner to decide
I saw each of these, and each could be what you want.
- **Two players with one name can't be told apart.** Two Sams get the same avatar, and the hand-over
  menu offers "To Sam" twice. So the host could remove the wrong one, or pass the game to them, which
  she can't take back. Nobody can change their name.
- **Two taps that overlap ink nothing.** One thumb taps A4, and the other lands on H4 20 ms before the
  first lifts. Neither square is inked. A test does ask that a resting finger inks nothing.
- **The link that "Copy the link" gives is refused in the "Invitation code" box,** with "No game has
  that code. Check it with the host."
- **After round 50 the Deal button is just missing.** The page doesn't say that the game has had its
  last round.

### What I tried
All on the built server, by HTTP and in Chromium.
- The saved data: a file cut short, emptied, removed or with a bit flipped, a folder reached by a link
  or replaced while in use, a second server on it, and a file that can't grow. Each worked or was
  refused with a reason. A cut in the last write after a kill lost that write, and the log said so.
- Accounts: joining from an invitation's link on plain http under a local name, a mail relay that was
  down at first, a reset, a session that ends with strokes unsent, and staff who invite or withdraw
  someone else's account.
- A printer signing out and the guesser signing in on one browser, eight tabs of one game, Back and
  Forward between two games, and whether the HTML that the server draws for the guesser has the subject.
- All sixteen mixes on the guesser's page, after each plate, in all 24 orders.
- 64 pairs of a subject and a guess, including words that differ by one mark in Hindi, Thai, Japanese
  and Russian. Markup as a title, a subject and a guess. Odd addresses and page cursors.
- A pen, long presses, the keyboard, typing subjects on a slow network, and inking on a slowed phone
  with 49 prints hanging. Six screens at 320 pixels, with the longest name, title and subject.
