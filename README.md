# Spelled Twice Before Firing

Lettering can't be corrected once a plate is fired. So for each birth or wedding plate, a pottery painter asks two relatives to type the names and the date separately, along with up to eight extra lines that she chooses, such as a weight or a twin's name. The app compares their answers character by character, both retype whatever differs, and the painter locks and prints one agreed inscription. She can find a plate by its order, its relatives or its lettering. NOTES.md has the rules, and who may see and do what.

    ADMIN_EMAIL=you@example.com ADMIN_PASSWORD=choose-a-password stet run --watch

Open http://127.0.0.1:8081, sign in with those, and start a plate. The relatives' invitations are printed rather than mailed, so open each link in a private window of its own. The server also starts with no settings, but then nobody can sign in. `stet test` runs the tests, and `stet prove` checks the proofs. They need Node 22.15 or later, and a few tests need Chromium.

## What's proved
These hold for every change that the server can save, including any that's added later, and for extra lines as for the original four:
- A line only becomes agreed or disputed when one of its two relatives answers and the other's sealed answer is there. That answer is then used up, so both have to retype. Nobody can seal an answer in another's name, or for a line that the plate doesn't have.
- A sealed answer only goes when its author takes it back, it's compared, its line is removed, the plate is canceled or a relative is replaced. None outlasts canceling, or the removal of its line. A replacement keeps the answers of the relative who stays if every line was still blank, and no others.
- Only a painter starts, locks, fires or cancels a plate, or changes which lines it has, their order or who spells it, and never on a plate that she spells herself. Nobody is a painter when they're asked to spell. When a newcomer takes over, every line is blank, with the same labels, kinds and order.
- The original four lines stay. A line that's added is blank, and has a number that its plate has never given out. Answers go by that number with the label and the kind, so none can pass to another line, even one with the same label.
- A plate is only locked with every line agreed. After that its lines, their order, its date style and its relatives never change.
- Any change to those raises the plate's revision, and a plate's history is only added to. Its occasion never changes.

These are proved of the calls that do the job:
- **Sending.** Answers are accepted just if they come from a relative of an open plate who has seen its latest revision, and there's a fit one for each line that waits for them and for no other. What's sealed, agreed or disputed is what they typed, apart from surrounding spaces, and a line is agreed just if the two answers are then the same.
- **Fit answers.** A date has to exist, and the date of birth can't be in the future. A time runs from 00:00 to 23:59, a weight from 200 to 7000, and a length from 20 to 70½, the last two with no leading zero. Words have up to 60 characters, with a letter or digit and nothing invisible. Only the place and the extra lines may be empty. Which characters count as invisible is only tested, and so is how the page joins a line's boxes into one answer.
- **Choosing lines.** Adding, removing and ordering only succeed for the revision that the painter's page names. Adding puts the lines last, with the labels and kinds that she gave, and leaves at most eight extra ones. Removing takes just the named line and its sealed answer. Ordering gives just the order that she sent, with the same lines, and queues no email. None of them changes another line or another sealed answer. The rules on labels are only tested.
- **Second thoughts.** Taking back discards all of one's own sealed answers, and reopening changes just the line that was named.
- **Who spoke.** A line that has just been reopened is marked as a painter's doing just if a painter reopened it, whatever anyone is called. The history's entry for a comparison is saved with each relative's own name and address. That the mark lasts, the other entries, and how the page shows them are only tested.
- **Locking** only succeeds for the revision that the painter's page names. That the page names the one she opened is only tested. This is proved of the one call that locks, and wouldn't bind another.
- **The sheet** has exactly the plate's present lines, in the painter's order, if they're all agreed and the plate isn't canceled, and otherwise none. It gives their revision, and says whether they're still to be locked. Its words are the agreed ones. Each date, time, weight and length is the agreed one in the chosen style, compared with a second description of the styles, and an empty answer gets no unit. The large letters spell each line exactly. How the page draws them, and the notes on their accents, are only tested.
- **Searching.** The list that a painter searches has no plate that she spells. The names that are gathered for a plate are just its two present relatives', and the answers just those that were last compared for its present lines of words. Joining them into one text, and the matching on the page, are only tested.
- **Secrecy.** What someone else has sealed makes no difference to a relative's form or list, to a painter's view, list, sheet or history, to the text that she searches, to the words of an email about a plate, or to whether and how a send is refused. Sending puts a sealed answer in its envelope, and in no line or name of the plate or its history. It queues no email unless it also compares a line. Then whom it asks to be told, and of what, follows from the plate as both relatives see it, and a queued notice holds just that and the plate's id. For the code that takes a notice from the queue and mails it, and for every other call, secrecy is only tested.

The compiler also checks that an envelope is only opened by the two queries that show it to its signed-in author, by sending, and by the rules. Only sending can make one, so other code can't test a guess by comparing two. It could still tell whether someone has sealed the same text twice.

The proofs stop at the server's replies. They trust sign-in, the store and Stet's Unicode tables, and say nothing of timing, of a call that panics, or of rows that another release saved.

## What's checked as it runs
A change is refused if it gives a plate the same relative twice, or if someone who isn't a painter sets another person's name.

## What's only tested
Everything on the page, marking and naming the differences, which keys are offered, who gets which email, the history's words, opening earlier releases' data, and that strangers are kept out of each call. So is hiding the order's name and people's addresses from relatives, and earlier answers from a newcomer. That a valid call is accepted is only tested too, apart from sending and taking back. The tests include several people acting at once, screens that are out of date, lost replies and crashes. That the sketch keeps twelve lines inside its rim is measured in Chromium. That printing splits no line was only looked at, in a PDF from Chromium.

That the search ignores capitals is tested for every letter that has one, and that it ignores accents for every Latin, Greek and Cyrillic letter. Three rare letters have a capital that's written as two, and aren't found by that: ŉ is found as n, և as ԵՎ but not ԵՒ, and a Greek vowel with an iota below it as the vowel alone. NOTES.md says what isn't an accent.

A key is offered where two keyboards made an apostrophe, a hyphen, a space or an accented Latin letter differently (NOTES.md). Other look-alikes get no key, such as ĳ against ij, one dash against another, or a Cyrillic й that's stored in two pieces.

Anyone may take any name, so go by the heading on a reopened line, and by the addresses in the history. Entries from before it had addresses have only names.

Two addresses count as two people, even if they reach one mailbox, as ann@ and ann+2@ may. So one person can spell a plate twice, and a painter who asks an alias of her own can read the other relative's entry by answering. Nor can the app tell whether two relatives conferred. Whoever runs the server can read its files, which include sealed answers.

## Finding your way
- src/ is the server. Start with plate.stet and sealing.stet. state.stet and rules.stet hold the rules, access.stet says who gets which rows, and promises.stet has the proofs that compare two calls. choosing.stet adds, removes and orders lines. sending_spec.stet, date_spec.stet and measure_spec.stet say what the claims expect of an answer, a date and the other numbers. differences.stet explains a dispute, with alignment.stet and keyboards.stet.
- site/src/ is the page, and share/ is what both sides use. The search is the data table's own, over the text that src/studio.stet gathers. share/rare_letters.stet takes out the capitals and accents that the table would miss.
- The page uses Stet's look, data table, sortable list, dialogs, menus, tabs and toasts. It leaves out extra/diff_view, which marks whole words as added or removed. Here single characters matter, and neither answer is the older one.

Admins give roles, and can demote or disable each other. Painters can invite relatives and disable them. Invitations and forgotten passwords go by mail, so nobody learns another's password.

## Putting it online
Stet's pages are experimental.

For a hosting service, run `stet release --verify --target x86_64-linux-gnu` and then `stet deploy docker`, which adds a Dockerfile and out/backup. Ship everything in out/, and give it these settings. `stet doc DEPLOY BACKUPS` has the rest.
- HOST=0.0.0.0 serves other machines, and PORT is 8080 by default. HOSTS lists the names that people call it by, separated by commas, such as notes.example.com or a router's nas.lan or nas.fritz.box. The server refuses any other, apart from an address or a local name such as localhost.
- STET_BEHIND_PROXY=https says that a proxy in front of it handles TLS. With no proxy, as on a local network, set it to `none`. Passwords and cookies then travel unencrypted.
- DATA is the folder that it saves in, which has to be on a disk that lasts. After the first start, set DATA_THERE=1, so that it won't start empty if that disk is missing. Back it up with `out/backup --from FOLDER --to NEW_FOLDER`, and never with cp. Going back to a release from before extra lines takes such a backup.
- ADMIN_EMAIL and ADMIN_PASSWORD add an admin. Use an address that's yours, since its mail can reset the password. If no admin can sign in, a new address adds another.
- SMTP is the mail relay's HOST:PORT, and SMTP_LOGIN is user:password@HOST if it needs a login. MAIL_FROM is the sender's address, and SITE_URL is where a mail's links lead.
