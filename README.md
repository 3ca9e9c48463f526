# Spelled Twice Before Firing

Lettering can't be corrected once a plate is fired. So for each birth or wedding plate, a pottery painter asks two relatives to type the names and the date separately. The app compares their answers character by character, both retype whatever differs, and the painter locks and prints one agreed inscription. NOTES.md has the rules, and who may see and do what.

    ADMIN_EMAIL=you@example.com ADMIN_PASSWORD=choose-a-password stet run --watch

Open http://127.0.0.1:8081, sign in with those, and start a plate. The relatives' invitations are printed rather than mailed, so open each link in a private window of its own. The server also starts with no settings, but then nobody can sign in. `stet test` runs the tests, and `stet prove` checks the proofs. They need Node 22.15 or later.

## What's proved
These hold for every change that the server can save, including any that's added later:
- A line only becomes agreed or disputed when one of its two relatives answers and the other's sealed answer is there. That answer is then used up, so both have to retype. Nobody can seal an answer in another's name.
- Only a painter starts, locks, fires or cancels a plate, or changes who spells it. When a newcomer takes over, every line is blank.
- A plate is only locked with every line agreed. After that its lines, its date style and its relatives never change.
- Any change to those raises the plate's revision, and a plate's history is only added to.

These are proved of the functions that do the job:
- Two answers are agreed just if they're the same apart from surrounding spaces, and the line then says what both typed.
- Locking only succeeds for the revision that the painter's page names. That the page names the one she opened is only tested.
- What someone else has sealed makes no difference to a relative's view of a plate, the painter's view of it, or her sheet. For the lists, the history and the other calls, that's only tested.
- The sheet has all four lines or none, and its names and place are the agreed ones. How the date is written out is only tested.

## What's only tested
Everything on the page, marking and naming the differences, what may be typed, the emails, what the history says, and that strangers are kept out of each call. The tests include several people acting at once, screens that are out of date, lost replies and crashes.

The app can't tell whether two addresses belong to one person, or whether two relatives conferred. Whoever runs the server can read its files, which include sealed answers.

## Finding your way
- src/ is the server. Start with plate.stet and sealing.stet. state.stet and rules.stet hold the rules, access.stet says who gets which rows, and promises.stet has the proofs that compare two calls.
- site/src/ is the page, and share/ is what both sides use.
- The page uses Stet's look, data table, dialogs, menus, tabs and toasts. It leaves out extra/diff_view, which marks whole words as added or removed. Here single characters matter, and neither answer is the older one.

Admins give roles, and can demote or disable each other. Painters can invite relatives and disable them. Invitations and forgotten passwords go by mail, so nobody learns another's password.

## Putting it online
Stet's pages are experimental.

For a hosting service, run `stet release --verify --target x86_64-linux-gnu` and then `stet deploy docker`, which adds a Dockerfile and out/backup. Ship everything in out/, and give it these settings. `stet doc DEPLOY BACKUPS` has the rest.
- HOST=0.0.0.0 serves other machines, and PORT is 8080 by default. HOSTS lists the names that people call it by, separated by commas, such as notes.example.com or a router's nas.lan or nas.fritz.box. The server refuses any other, apart from an address or a local name such as localhost.
- STET_BEHIND_PROXY=https says that a proxy in front of it handles TLS. With no proxy, as on a local network, set it to `none`. Passwords and cookies then travel unencrypted.
- DATA is the folder that it saves in, which has to be on a disk that lasts. After the first start, set DATA_THERE=1, so that it won't start empty if that disk is missing. Back it up with `out/backup --from FOLDER --to NEW_FOLDER`, and never with cp.
- ADMIN_EMAIL and ADMIN_PASSWORD add an admin. Use an address that's yours, since its mail can reset the password. If no admin can sign in, a new address adds another.
- SMTP is the mail relay's HOST:PORT, and SMTP_LOGIN is user:password@HOST if it needs a login. MAIL_FROM is the sender's address, and SITE_URL is where a mail's links lead.
