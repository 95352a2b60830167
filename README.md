# Four Printing Plates

This is a drawing game for three to twelve friends, who play as one team, each on their own device. The printers are given a secret subject, such as a parrot, and share out four inks: cyan, magenta, yellow and black. Each ink has a plate of 8 by 8 squares, and its printer inks up to fifteen of them without seeing anyone else's. The guesser then reveals the plates one at a time, and guesses after each, as the inks mix into a picture. A right guess scores 4 points after one plate, then 3, 2 and 1, and a miss scores nothing. The parts change each round, and the prints hang in a gallery.

## Play a first round
You need Stet, and Node 22.15 or later. To play all three friends on one machine, you also need three browser profiles, or three different browsers, since the tabs of one profile share a sign-in.

1. In this folder, run `stet run`, and wait until it prints `ready 8080`. Then open http://127.0.0.1:8080 in each profile.
2. In the first, press **Create an account**. Enter `ann@example.com`, the name `Ann` and the password `four-inks`, and press **Join**.
3. No mail is really sent. The server prints it in your terminal, among its other lines:

       mail: not sent, to "ann@example.com": "Your code to join"
       mail:   ba8s-y4v6-sbai

   Your code will differ. Enter it, and press **Join** again. Then make accounts for Bo and Cy in the other two profiles, with `bo@example.com` and `cy@example.com`.
4. As Ann, name your game `Friday`, and press **Host a game**. The page shows its invitation code.
5. As Bo, and then as Cy, enter that code and press **Join a game**.
6. As Ann, enter `parrot` under Subjects, press **Add**, and then press **Deal round 1**. Bo is the guesser. Cy has cyan and yellow, and Ann has magenta and black.
7. As Cy, click or drag over a few squares, and press **Lock cyan**. Choose the **Yellow** tab, ink that too, and press **Lock yellow**. Do the same for Ann's two plates.
8. As Bo, press **Reveal** on the cyan plate, type `fish` and press **Guess**. That's wrong, so reveal the yellow plate and guess `parrot`. It took two plates, so all three screens show **3 points**.

Ctrl+C stops the server, which keeps its accounts and games in data/. To see how the inks mix with no friends at all, try **Practice press** on the first screen. NOTES.md has the rest of the rules, such as what to do when someone has to leave.

## Which guesses are right
A guess matches its subject whatever its case, accents, spaces, punctuation, leading "a", "an" or "the", or plain English plural at the end. So "icecreams" is right for "ice cream". Two phrases also match if they agree word for word, where any word may be the plain plural of its partner, as in "cups of tea" for "cup of tea", or "mothers in law" for "mother-in-law". Spaces and hyphens separate words, and any dash counts as a hyphen.

The limit is that it goes by spelling, which can't tell which word is the noun. So "new paper" is right for "news paper". An irregular plural, as in "men in the moon", is wrong, and so is one before the last word if the words don't line up, as in "cups of icecream" for "cup of ice cream". The printers can count those as near misses.

## What's proved, and what's only tested
`stet prove` proves these things about the server, for every input.
- **Secrets stay secret.** What a player is told about a game is the same whatever the plates and subjects that NOTES.md hides from them, except that a guess tells whether it was right, and a deal from the deck tells a little (see Limits). They're sent the plates and the subject that they may see. Someone who isn't in a game is refused its screens as if it didn't exist.
- **No move breaks the rules in src/state.stet,** even a move that's added later. For example, only the host deals, only its printer inks a plate, a locked plate doesn't change, no guess is taken back, and only its host deletes a game. The guessing never goes to someone who has had a plate in that round, made its subject's entry on the list, or was the host while that entry waited.
- **Fair moves are taken.** Inking, locking, revealing, guessing, counting a near miss, scrapping, handing over a part, and starting, passing on or deleting a game each succeed exactly when the rules allow. Joining needs the game's code.
- **Colors and points are right.** A square's color depends only on which inks cover it, and no two mixes are alike. A round scores 4, 3, 2 or 1 by the plates that were showing.

The proofs take Stet's store and sign-in on trust, along with what earlier releases saved. They say nothing of a call that panics, or of how long a reply takes. Those about secrets and joining cover today's queries and moves, so a new one needs its own.

A plate's fifteen squares, a printer's limit of two plates, and that only staff can set someone else's name are checked on every call.

Everything else is only tested, by `stet test --scripts`, which needs Chromium and Python 3.10 or later.
- The whole page is only tested, including what a tap or a drag sends. Touch and high contrast were tried in Chromium's emulation, and on no real device.
- So are which guesses match, which text counts as invisible, who is dealt which part and subject, which color each mix makes, the scores and names that the screens list, and a game's total and rank.
- So is that the other fair moves, such as dealing and leaving, are taken, and that a new code is hard to guess.
- Tests also make moves at the same moment, in a few orders, lose replies, restart the server, and open games that three earlier releases saved.

## Limits
A game has up to 12 players, 50 rounds and 20 waiting subjects, and an account hosts up to 100 games. A subject or a guess has up to 40 characters, and a game's name up to 60. Rounds have no time limit.

- Nothing stops friends from showing each other their screens, or one person from playing with two accounts.
- If a new host removes a subject and enters it again, a past host who knows it can be its guesser.
- The deck skips the host's waiting subjects, so a subject from the deck tells everyone that it wasn't on that list.
- If a game's host has their account disabled, nobody can run that game until it's enabled again.
- A print can't be read with a screen reader, and two players with the same name look alike.
- A deleted game, or the old squares of a plate that was handed over, can stay in the store's files for up to a day, and in any backup.

Three known bugs stay for now.
- A drag is lost if its printer gains or loses a second plate during it.
- On a phone, being made the host during a drag moves the grid.
- An empty page of older games says "You aren't in a game yet".

## Accounts
Anyone can join, unless share/joining.stet says otherwise. Each game is run by its own host, so the app needs no admin. If you add one (below), they can give roles and disable accounts at /people, and admins can demote or disable each other. Staff can invite members and disable them.

## Putting it online
Stet's pages are experimental, and `stet doc KNOWN.pages` lists their known bugs.

For a hosting service, run `stet release --verify --target x86_64-linux-gnu` and then `stet deploy docker`, which adds a Dockerfile and out/backup. Ship everything in out/, and give it these settings. `stet doc DEPLOY BACKUPS` has the rest.
- HOST=0.0.0.0 serves other machines, and PORT is 8080 by default. HOSTS lists the names that people call it by, separated by commas, such as notes.example.com or a router's nas.lan or nas.fritz.box. The server refuses any other, apart from an address or a local name such as localhost.
- STET_BEHIND_PROXY=https says that a proxy in front of it handles TLS. With no proxy, as on a local network, set it to `none`. Passwords and cookies then travel unencrypted.
- DATA is the folder that it saves in, which has to be on a disk that lasts. After the first start, set DATA_THERE=1, so that it won't start empty if that disk is missing. Back it up with `out/backup --from FOLDER --to NEW_FOLDER`, and never with cp.
- Take a backup before you deploy over an earlier release. One that took five players can't open the data again after the first start, and one in which a game kept its host can't once a game has been passed on, or a host's subject dealt.
- ADMIN_EMAIL and ADMIN_PASSWORD add an admin. Use an address that's yours, since its mail can reset the password. If no admin can sign in, a new address adds another.
- SMTP is the mail relay's HOST:PORT, and SMTP_LOGIN is user:password@HOST if it needs a login. MAIL_FROM is the sender's address, and SITE_URL is where a mail's links lead.

## Working on it
AGENTS.md says where things are in the code. `stet run --watch` serves the game at http://127.0.0.1:8081, and follows your edits.

The page uses Stet's look, dialog, toasts, menus, tabs, avatar and icons. It leaves out extra/data_table, since the players, subjects and guesses are short lists with nothing to sort or filter, and widgets/list_keys, which moves along one axis where the grid needs two.
