# Four Printing Plates

A cooperative drawing game for five to twelve friends, each on their own device. Four printers get the same secret subject and one ink each, and tick up to fifteen squares without seeing the other plates. A fifth player reveals the plates one at a time and guesses after each. The inks mix where they overlap, and the fewer plates it takes, the more the group scores. The parts rotate, and the prints hang in a gallery.

    stet run --watch    # serves it at http://127.0.0.1:8081
    stet test           # checks the code and runs its tests
    stet prove          # proves its claims

It needs Node 22.15 or later, and no settings. Create an account, host a game, and send your friends its link. Joining takes a code that's mailed to you, which `stet run` prints instead. To try it alone, use the practice press, or sign in from five browser profiles.

NOTES.md has the rules in full. Start reading at src/round.stet, which is how a round goes, and src/access.stet, which says who may see and do what. src/state.stet has the saved data and its rules, share/ mixes the inks, and site/ is the page.

## What's proved
- **Hidden plates.** The query that shows a round gives a player the same reply whatever is on a plate that's hidden from them. That's anyone else's until all four are locked, and for the guesser any that they haven't revealed.
- **The hidden subject.** The same goes for the subject, for everyone but the four printers, until the round is over.
- **No other way in.** Only four functions in src/access.stet can open a saved plate or subject, and they give a plate or a subject only to a player in that game who may see it.
- **Color.** A square's color depends only on which inks cover it, in any order of the plates, and each of the sixteen mixes has a different color.
- **The score.** The first guess that counts scores 4, 3, 2 or 1 by the plates that were showing, so fewer plates always score better. Whether a guess matches the subject is only tested.
- **Who moves, for every mutation.** Only the host changes the subjects, deals, scraps, removes a player or finishes the game, and nobody is put in a game by someone else. Only its printer changes or locks a plate. A locked plate doesn't change, and once all four are locked they stay so. Only the guesser reveals and guesses, one plate and then one guess, and neither is taken back. Only a printer counts a near miss. A round's parts and subject never change, and a game has one round going at a time.
- **The host's turn.** The host only guesses in a round that's marked as dealt from the deck. That its subject really came from there is only tested.

The proofs take Stet's store and sign-in on trust. The limit of fifteen squares, and that a round has five different players, are part of the types, and are checked on every call.

## What's only tested
- That the other queries, which use that one or the same four functions, and the refusals of mutations give no secret away, and that strangers and admins can't reach a game.
- Which color each mix makes, the rotation of parts, which subject is dealt, the game's total and its rank.
- That each player can make the moves that they should be able to, also at the same moment, from an out-of-date screen, after a lost reply and after a restart.
- The page. Tests read back its prints, scores and lists, and try it with a mouse, a finger and the keyboard.

Nothing stops friends from showing each other their screens, or one person from taking two parts with two accounts. A print can't be read with a screen reader.

## Parts of the page
It uses Stet's look, dialog, toasts, menus, tabs, avatar and icons. It leaves out extra/data_table, since the players, subjects and guesses are short lists with nothing to sort or filter, and widgets/list_keys, which moves along one axis where the grid needs two.

## Accounts
Anyone can join, unless share/joining.stet says otherwise. Each game is run by its own host, so the app needs no admin. If you add one (below), they can give roles and disable accounts at /people, and admins can demote or disable each other. Staff can invite members and disable them.

## Putting it online
Stet's pages are experimental, and `stet doc KNOWN.pages` lists their known bugs.

For a hosting service, run `stet release --verify --target x86_64-linux-gnu` and then `stet deploy docker`, which adds a Dockerfile and out/backup. Ship everything in out/, and give it these settings. `stet doc DEPLOY BACKUPS` has the rest.
- HOST=0.0.0.0 serves other machines, and PORT is 8080 by default. HOSTS lists the names that people call it by, separated by commas, such as notes.example.com or a router's nas.lan or nas.fritz.box. The server refuses any other, apart from an address or a local name such as localhost.
- STET_BEHIND_PROXY=https says that a proxy in front of it handles TLS. With no proxy, as on a local network, set it to `none`. Passwords and cookies then travel unencrypted.
- DATA is the folder that it saves in, which has to be on a disk that lasts. After the first start, set DATA_THERE=1, so that it won't start empty if that disk is missing. Back it up with `out/backup --from FOLDER --to NEW_FOLDER`, and never with cp.
- ADMIN_EMAIL and ADMIN_PASSWORD add an admin. Use an address that's yours, since its mail can reset the password. If no admin can sign in, a new address adds another.
- SMTP is the mail relay's HOST:PORT, and SMTP_LOGIN is user:password@HOST if it needs a login. MAIL_FROM is the sender's address, and SITE_URL is where a mail's links lead.
