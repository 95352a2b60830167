# Four Printing Plates

A cooperative drawing game for three to twelve friends, each on their own device. The printers get the same secret subject and share out four inks, one or two each. They tick up to fifteen squares on a plate without seeing anyone else's. The guesser reveals the plates one at a time and guesses after each. The inks mix where they overlap, and the fewer plates it takes, the more the group scores. The parts rotate, and the prints hang in a gallery. If someone has to go, the host hands their part to a stand-in, and a host who has to go makes someone else the host.

    stet run --watch    # serves it at http://127.0.0.1:8081
    stet test           # checks the code and runs its tests
    stet prove          # proves its claims

It needs Node 22.15 or later, and no settings. Create an account, host a game, and send your friends its link. Joining takes a code that's mailed to you, which `stet run` prints instead. To try it alone, use the practice press, or sign in from three browser profiles.

NOTES.md has the rules in full. Start reading at src/round.stet, which is how a round goes, and src/access.stet, which says who may see and do what. src/state.stet has the saved data and its rules, share/ mixes the inks, and site/ is the page.

## Which guesses are right
A guess matches its subject whatever its case, accents, spaces, punctuation, leading "a", "an" or "the", or plain English plural at the end. So "icecreams" is right for "ice cream". Two phrases also match if they agree word for word, where any word may be the plain plural of its partner, as in "cups of tea" for "cup of tea", or "mothers in law" for "mother-in-law". Spaces and hyphens separate words, and any dash counts as a hyphen.

The limit is that it goes by spelling, which can't tell which word is the noun. So "new paper" is right for "news paper". An irregular plural, as in "men in the moon", is wrong, and so is one before the last word if the words don't line up, as in "cups of icecream" for "cup of ice cream". The printers can count those as near misses.

## What's proved
The proofs are about the server, and about how the inks mix. What the page draws, and what it sends for a tap or a drag, are only tested. A query is what a screen asks the server, and a mutation is a change that a player asks for.

Secrets, in src/secrets.stet and src/secret_moves.stet:
- **What's hidden.** A plate is hidden from all but its printer until all four are locked. After that, the guesser sees only the plates that they've revealed, and so does a watcher until the round is scored, which a scrapped one never is. A round's subject is hidden from all but its printers until it's over, and the waiting subjects from all but the host. All of that goes by who has each part now, and who is the host now. A watcher is any player who has no part, even if they had one earlier.
- **No screen shows it.** The queries for a game, a round, the gallery, the first screen, an invitation and the host's list each give the same reply or refusal, whatever is hidden from the asker.
- **No move gives it away.** Every move in a game is taken or refused alike whatever is hidden from the player who makes it, and copies no secret into the game or its rounds. A guess that's taken tells only whether it was right, and nothing but a guess can ask that.
- **The rest is shown.** The query for a round gives a player each plate that isn't hidden from them, as it was saved, and gives all the printers the one saved subject.
- **Strangers.** Someone who isn't in a game is refused its screen, rounds, gallery and subjects just as if it didn't exist. The list that their first screen is made from has only games that they're in.
- **No other way in.** Only four functions in src/access.stet, and `State.rules`, can open a saved plate or subject. Given the saved data, the four give one only to a player in that game who may see it. No code can make up a plate or a subject to compare with a saved one, apart from the moves that save them, and no export outside src/guessing.stet can make a guess.

Rules for every mutation, including any that's added later, in src/state.stet:
- **The game.** Nobody starts a game, or is passed one, while they host 100. Only the host changes the subjects or the code, deals, scraps, removes a player or finishes the game, and the host stays among its players. Nobody is put in a game by someone else. A full or finished game gets no new players, and a finished one no new rounds.
- **Something to see.** No new subject on the host's list, and no new name for a game, is saved unless it has a character that can be seen. That this leaves out just spaces, control characters and Unicode's default ignorables is only tested, on every character.
- **Passing it on.** A game has one host, who is one of its players. Only that host passes it on, and never while it's finished. Its rounds, plates, subjects, code and players, and who is sitting out, are then just as they were.
- **The deal.** A game has one round going at a time. Its five parts go to players in that game who aren't sitting out, and nobody leaves while they have one. Its subject comes off the host's list or from the deck, and never changes.
- **Stand-ins.** Only the host hands over a part, only to a player who isn't sitting out, and never a locked plate or a part in a round that's over. When a plate is handed over, its squares are deleted and the stand-in's is blank.
- **Who may guess.** The guessing never goes to someone who has had a plate in that round. Nor does it go to whoever entered the subject, or was the host while it waited. That goes by the entry on the list, and not by the word. If a new host removes a subject and enters it again, as they would to reorder the list, a past host who knows it can be its guesser.
- **The plates.** Only its printer inks or locks a plate, and only a hand-over clears it for them. A locked plate doesn't change, and once all four are locked they stay so.
- **The guesses.** Only the guesser reveals and guesses, one plate and then one guess, and neither is taken back. A new guess is saved as right if it matches the subject, and otherwise as wrong. Only a printer can then count a wrong word as a near miss. Which words match is only tested.
- **Afterwards.** A scrapped round never changes again, so nobody can reveal the rest of it. A scored round is never scrapped, and its score never goes down. No round's points or stage change while its game is finished. Adding those up is only tested.
- **Deleting.** Only its host deletes a game, and only a finished one. None of its rounds, plates or subjects is left. That's the only way that a round or its subject ever goes, and the rules above hold for every game that remains.

And also:
- **Fair moves are taken.** These succeed exactly when NOTES.md allows them: saving, locking or unlocking a plate; revealing, guessing or passing on a guess; counting a near miss; handing over a part; scrapping a round; and starting a game, making someone its host, giving it a new code or deleting it. The plate or the word that's saved is the one that was sent. A hand-over, a stroke or a lock is refused if its part has changed hands since the screen that sent it was drawn. That the page reports this truly is only tested.
- **Four moves change nothing else.** Deleting a game leaves every other game as it was. Asking for a new code changes only that game's code. A hand-over gives that one part to the player who was named, and leaves the other parts and their plates, the locks, the guesses and who is sitting out as they were. Passing a game on makes the player who was named its host, and gives them the very list of subjects that the old host had.
- **Joining.** Joining a game needs that game's code. How a typed code is read, and that a new one is fresh and too long to find by trying, are only tested.
- **Color.** A square's color depends only on which inks cover it, in any order of the plates, and each of the sixteen mixes has a different color.
- **The score.** The first guess that counts scores 4, 3, 2 or 1 by the plates that were showing, so fewer plates always score better.

## Where the proofs stop
- They take Stet's store and sign-in on trust, and say nothing of a call that panics, or of how long a reply takes.
- The proofs about secrets cover today's queries and mutations. A new one could leak a secret unless it's given a proof of its own, and nothing forces that. It could tell whether a hidden plate or subject is there, or equals another, or read one from an altered copy of the data. A test does fail until it's added to src/rehearsal.tests, and src/secrets.tests then tries it for leaks, but only at the moments and with the arguments in those scenes.
- Needing a code is proved only for today's way of joining. A new mutation could let its caller in without one.
- The rules cover the changes that this release makes, and take what an earlier one saved on trust. For example, they assume that no finished game was saved with a round in play. The one rule that's checked again at the start is that each game's host is one of its players. An earlier release's round doesn't say who entered its subject, so that's taken to be the game's first host, which is only tested.
- The deck skips the subjects that the host has waiting. So once a round from the deck is over, everyone knows that its subject wasn't on the host's list at the deal.

## What's checked on every call
The limit of fifteen squares, that nobody has more than two plates, and that no plate goes to the guesser, are part of the types. That only staff can set someone else's name is checked at each change, as the proved rules also are.

## What's only tested
- Who is dealt which part, and which subject is next. That a past host may guess a subject that was entered after their time. That the deck's order varies, and that it doesn't repeat itself, or deal a subject that the host has waiting.
- That a fair deal, a change to the subjects, joining, leaving, sitting out and finishing are taken, and that removing a player changes the code.
- Who is offered as a stand-in, and who is told that their part was handed over. That inking or locking one of a printer's two plates leaves the other alone.
- That games which an earlier release saved open as they were. src/store_before_stand_ins.tests, src/store_before_passing.tests and src/store_before_plurals.tests start on such releases' files.
- That someone who leaves is told truly whether they can come back. A game could still be finished in the moment between the page's last check and their leaving.
- That a near miss isn't offered in a finished game, and that a deleted game and its code are answered as ones that never existed.
- The scores, names, statuses and prints that the queries list, the game's total and its rank. src/model.tests plays generated evenings against a plain model of these.
- Which color each mix makes, and the name, host and number of players that an invitation shows.
- That the running server keeps the secrets on every route, the ones for accounts too, and keeps strangers and admins out of a game.
- Moves made at the same moment, from an out-of-date screen, after a lost reply and after a restart. Each race is only tried in a few orders.
- The page. Tests read back its prints, scores and lists, and try it with a mouse, one or two fingers and the keyboard. src/grid.tests holds a mouse and a finger to one plain model, on random paths along rows and columns. test/contrast.py reads the colors in Chromium's emulation of a high-contrast theme, and needs Python 3.10 or later.

Nothing stops friends from showing each other their screens, or one person from taking two parts with two accounts. A print can't be read with a screen reader. A deleted game, or the old squares of a plate that was handed over, can stay in the store's files for up to a day, and in any backup.

## Parts of the page
It uses Stet's look, dialog, toasts, menus, tabs, avatar and icons. It leaves out extra/data_table, since the players, subjects and guesses are short lists with nothing to sort or filter, and widgets/list_keys, which moves along one axis where the grid needs two.

## Accounts
Anyone can join, unless share/joining.stet says otherwise. Each game is run by its own host, so the app needs no admin. If you add one (below), they can give roles and disable accounts at /people, and admins can demote or disable each other. Staff can invite members and disable them.

## Putting it online
Stet's pages are experimental, and `stet doc KNOWN.pages` lists their known bugs.

For a hosting service, run `stet release --verify --target x86_64-linux-gnu` and then `stet deploy docker`, which adds a Dockerfile and out/backup. Ship everything in out/, and give it these settings. `stet doc DEPLOY BACKUPS` has the rest.
- HOST=0.0.0.0 serves other machines, and PORT is 8080 by default. HOSTS lists the names that people call it by, separated by commas, such as notes.example.com or a router's nas.lan or nas.fritz.box. The server refuses any other, apart from an address or a local name such as localhost.
- STET_BEHIND_PROXY=https says that a proxy in front of it handles TLS. With no proxy, as on a local network, set it to `none`. Passwords and cookies then travel unencrypted.
- DATA is the folder that it saves in, which has to be on a disk that lasts. After the first start, set DATA_THERE=1, so that it won't start empty if that disk is missing. Back it up with `out/backup --from FOLDER --to NEW_FOLDER`, and never with cp.
- Take a backup before you deploy over an earlier release. One that took five players can't open the data again after the first start, and one in which a game kept its host can't once a game has been passed on, or a host's subject dealt.
- ADMIN_EMAIL and ADMIN_PASSWORD add an admin. Use an address that's yours, since its mail can reset the password. If no admin can sign in, a new address adds another.
- SMTP is the mail relay's HOST:PORT, and SMTP_LOGIN is user:password@HOST if it needs a login. MAIL_FROM is the sender's address, and SITE_URL is where a mail's links lead.
