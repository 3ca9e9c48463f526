# Spelled Twice Before Firing

Lettering can't be corrected once a plate is fired. So for each birth or wedding plate, a pottery painter asks two relatives to type the names and the date separately, along with up to eight extra lines that she chooses, such as a weight or a twin's name. The app compares their answers character by character, both retype whatever differs, and the painter locks and prints one agreed inscription. She can find a plate by its order, its relatives or its lettering. NOTES.md has the rules, and who may see and do what.

    ADMIN_EMAIL=you@example.com ADMIN_PASSWORD=choose-a-password stet run --watch

Open http://127.0.0.1:8081, sign in with those, and start a plate. The relatives' invitations are printed rather than mailed, so open each link in a private window of its own. The server also starts with no settings, but then nobody can sign in. `stet test` runs the tests, and `stet prove` checks the proofs. They need Node 22.15 or later, and a few tests need Chromium.

## What's proved
A relative's answer is *sealed*, so that only they can see it, until the other relative answers the same line. A plate's *revision* is a number that tells each version of its inscription from the last.

These hold for every change that the server can save, including any that's added later, and for extra lines as for the original four:
- A line only becomes agreed or disputed when one of its two relatives answers and the other's sealed answer is there. That answer is then used up, so after a dispute both have to retype. Nobody can seal an answer in another's name, or for a line that the plate doesn't have.
- A sealed answer only goes when its author takes it back, it's compared, its line is removed, the plate is canceled or a relative is replaced. Canceling the plate or removing the line always discards it.
- When a relative is replaced, every line is blank afterward, with the same labels, kinds and order. The one who stays keeps their sealed answers if every line was still blank. All other sealed answers go.
- Only a painter starts, locks, fires or cancels a plate, or changes which lines it has, their order or who spells it. A painter can't be asked to spell. A relative who later becomes a painter can't manage a plate that they still spell.
- The original four lines stay. A line that's added starts blank, and gets no answer from an earlier line, even one with the same label.
- A plate is only locked with every line agreed. After that its lines, their order, its date style and its relatives never change. Before that, any change to them raises its revision.
- A plate's history is only added to, and its occasion never changes.

These are proved of today's calls to the server, and wouldn't bind a new call:
- **Sending.** Answers are accepted just if they come from a relative of an open plate who has seen its latest revision, and there's a fit one for each line that waits for them and for no other. What's sealed, agreed or disputed is what they typed, apart from surrounding spaces, and a line is agreed just if the two answers are then the same.
- **Fit answers.** A date has to exist, and a date of birth can't be in the future, going by the world's earliest time zone. A time runs from 00:00 to 23:59, a weight from 200 to 7000, and a length from 20 to 70½, the last two with no leading zero. Words have up to 60 characters, with a letter or digit, and nothing invisible apart from the joiners and variation selectors that some scripts need. Only the place and the extra lines may be empty. Which characters count as invisible is only tested.
- **Choosing lines.** Adding, removing and ordering only succeed for the revision that the painter's page names. Adding puts the lines last, with the labels and kinds that she gave, and leaves at most eight extra ones. Removing takes just the named line and its sealed answer. Ordering gives just the order that she sent, with the same lines, and emails nobody. None of them changes another line or another sealed answer. The rules on labels are only tested.
- **Second thoughts.** Taking back discards all of one's own sealed answers, and reopening changes just the line that was named.
- **Who spoke.** A line that has just been reopened is marked as a painter's doing just if a painter reopened it, whatever anyone is called. That the mark lasts is only tested. Any entry that sending adds to the history has each relative's own name and address. That every comparison gets an entry, with all its lines, is only tested, and so are the other entries.
- **Locking** only succeeds for the revision that the painter's page names. That the page names the one she opened is only tested.
- **The sheet** has exactly the plate's present lines, in the painter's order, if they're all agreed and the plate isn't canceled, and otherwise none. It gives their revision, and says whether they're still to be locked. Its words are the agreed ones, and its large letters spell them exactly. Each date, time, weight and length is the agreed one in the plate's style, and an empty answer gets no unit. The notes on accents are only tested.
- **Searching.** The list that a painter searches has no plate that she spells. The step that collects a plate's names and lettering takes just its two present relatives' names, and the answers that were last compared for its present lines of words. That the list has all her other plates, and that a search then finds the right ones, is only tested.
- **Secrecy.** People can see that a relative has answered, but the words that were sealed make no difference to:
  - the other relative's form or list, or whether and how their own answers are refused;
  - a painter's view, list, sheet or history, or the text that she searches;
  - the words of an email about a plate.

  Sending saves a sealed answer in no line or name of the plate or its history. It only queues emails if it also compares a line, and which ones depends only on what both relatives can see. For the code that then mails them, and for every other call, secrecy is only tested.

The compiler also checks that a sealed answer is only opened to show it to its signed-in author, to compare it as the other relative sends, and to check the rules above. No other code can test a guess at one, though it could tell that someone has sealed the same text twice.

The proofs stop at the server's replies, so they say nothing of how the page reads its boxes or draws an answer. They trust sign-in, the store and Stet's Unicode tables. They leave out timing, a call that panics, and data that another release saved. They go by accounts, and can't tell that two accounts are two people (see the end of "What's only tested").

## What's checked as it runs
A change is refused if it gives a plate the same relative twice, or if someone who isn't a painter sets another person's name.

## What's only tested
Everything on the page, marking and naming the differences, which keys are offered, who gets which email, the history's words, opening earlier releases' data, and that strangers are kept out of each call. So is hiding the order's name and people's addresses from relatives, and earlier answers from a newcomer. It's also only tested that only an admin gives out roles, and that starting a plate, editing its order and replacing a relative save what the painter entered. That a valid call is accepted is only tested too, apart from sending and taking back. The tests include several people acting at once, screens that are out of date, lost replies and crashes. That the sketch keeps twelve lines inside its rim is measured in Chromium. That printing splits no line was only looked at, in a PDF from Chromium.

That a dispute's tiles read as the sheet does is measured in Chromium, for mixes of Hebrew, Arabic and Latin words, numbers and signs. The page works out the tiles' directions by Unicode's rules, with a shortened table of characters. So in an answer that mixes directions, a rare sign, such as a Hindi danda or a circled number, may stand on the other side of its word than on the sheet.

That the search ignores capitals is tested for every letter that has one, and that it ignores accents for every Latin, Greek and Cyrillic letter. Three rare letters have a capital that's written as two, and aren't found by that: ŉ is found as n, և as ԵՎ but not ԵՒ, and a Greek vowel with an iota below it as the vowel alone. NOTES.md says what isn't an accent.

To tell that names are the other way round, or words in another order, a dispute has to guess which are the same. Its rule is that they have the same letters, whatever their capitals, accents, spaces and signs. So with `Sofia Anna` against `Anna Sophia`, or `Zoë` and `Daan` against `Daan` and `Zoey`, the letters are named and the order isn't. Nor is a word that's two in the other answer seen to have moved. Equal words count as staying where they are if they can, unless both answers have exactly the same words. If they can't, those that are spelled most alike go together, and then the first with the first. That can name a hyphen that only went along with one of them.

A key is offered where two keyboards made an apostrophe, a hyphen, a space or an accented Latin letter differently (NOTES.md). Other look-alikes get no key, such as ĳ against ij, one dash against another, or a Cyrillic й that's stored in two pieces.

Anyone may take any name, so go by the heading on a reopened line, and by the addresses in the history. Entries from before it had addresses have only names.

Two addresses count as two people, even if they reach one mailbox, as ann@ and ann+2@ may. So one person can spell a plate twice, and a painter who asks an alias of her own can read the other relative's entry by answering. Nor can the app tell whether two relatives conferred. Whoever runs the server can read its files, which include sealed answers.

## Finding your way
- src/ is the server. Start with plate.stet and sealing.stet. state.stet and rules.stet hold the rules, access.stet says who gets which rows, and promises.stet has the proofs that compare two calls. choosing.stet adds, removes and orders lines. sending_spec.stet, date_spec.stet and measure_spec.stet say what the claims expect of an answer, a date and the other numbers. differences.stet explains a dispute, with alignment.stet, keyboards.stet and word_order.stet.
- site/src/ is the page, and share/ is what both sides use. strips.stet and directions.stet put a dispute's tiles in reading order. The search is the data table's own, over the text that src/studio.stet gathers. share/rare_letters.stet takes out the capitals and accents that the table would miss.
- The page uses Stet's look, data table, sortable list, dialogs, menus, tabs and toasts. It leaves out extra/diff_view, which marks whole words as added or removed. Here single characters matter, and neither answer is the older one.

Admins give roles, and can demote or disable each other. Painters can invite relatives and disable them. Invitations and forgotten passwords go by mail, so nobody learns another's password.

## Putting it online
Stet's pages are experimental.

For a hosting service, run `stet release --verify --target x86_64-linux-gnu` and then `stet deploy docker`, which adds a Dockerfile and out/backup. Ship everything in out/, and give it these settings. `stet doc DEPLOY BACKUPS` has the rest.
- HOST=0.0.0.0 serves other machines, and PORT is 8080 by default. HOSTS lists the names that people call it by, separated by commas, such as notes.example.com or a router's nas.lan or nas.fritz.box. The server refuses any other, apart from an address or a local name such as localhost.
- STET_BEHIND_PROXY=https says that a proxy in front of it handles TLS. With no proxy, as on a local network, set it to `none`. Passwords and cookies then travel unencrypted.
- DATA is the folder that it saves in, which has to be on a disk that lasts. After the first start, set DATA_THERE=1, so that it won't start empty if that disk is missing. Back it up with `out/backup --from FOLDER --to NEW_FOLDER`, and never with cp. Going back to a release from before extra lines takes such a backup.
- ADMIN_EMAIL and ADMIN_PASSWORD add an admin. Use an address that's yours, since its mail can reset the password. If no admin can sign in, a new address adds another.
- SMTP is the mail relay's HOST:PORT, and SMTP_LOGIN is user:password@HOST if it needs a login. MAIL_FROM is the sender's address, and SITE_URL is where a mail's links lead.
