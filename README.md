# Spelled Twice Before Firing

This is a web app for a pottery painter who makes birth and wedding plates. Lettering can't be corrected once a plate is fired, so she asks two relatives to type the names and the date separately. The app compares their answers character by character, and both retype whatever differs. The painter then locks and prints one agreed inscription.

Each thing that they're asked for is a *line* of the plate. A relative's answer is *sealed*, so that only they can see it, until the other relative answers the same line. The line is then *agreed* if the two match, and *disputed* if they don't.

## One plate, from start to sheet
You need Stet, and Node 22.15 or later. Start the server from this folder:

    ADMIN_EMAIL=you@example.com ADMIN_PASSWORD=choose-a-password stet run

It saves its data in data/, and prints each email in the terminal instead of sending it. You'll play the painter and both relatives in turn, in one browser.

1. **Start a plate.** Open http://127.0.0.1:8080, sign in with that address and password, and press "New plate". Give it the order name `De Vries` and the message `For the new baby`. Name `Ann` at `ann@example.com` and `Bo` at `bo@example.com` as the relatives, and press "Ask them both". The terminal prints an invitation for each of them.
2. **Answer as Ann.** Open the link in her invitation, and set a password of at least eight characters. Press "Sign in with it", sign in as `ann@example.com`, and open "For the new baby". Type the given names `Zoë`, the family name `de Vries`, the date `3` `4` `2026` and the place `Delft`, and press "Send my answers". They're now sealed, and the form says "Waiting for Bo".
3. **Answer as Bo, with a slip.** Do the same with his invitation and his address, but type `Zoe`. Three lines are agreed, and the given names are disputed. The form shows both spellings as rows of tiles, marks the ë and the e, and says "An accent differs."
4. **Settle the dispute.** Both have to retype, even though Ann was right. Type `Zoë` as Bo, and send it. Sign out, sign in as Ann, open the plate and do the same. Her form says "You agree on every line".
5. **Lock it.** Sign out, sign in as `you@example.com`, and open "De Vries". Press "Read and lock", then "Lock the inscription", and then "Lock it". The sheet is now ready to print, and has these lines, with a note that the ë has two dots above it:

       Zoë
       de Vries
       3 april 2026
       Delft

## Who does what
- **A painter** sees every plate in the studio, with its history and who has answered, and can find one by its order, its relatives or its lettering. She can give a plate up to eight extra lines, such as a weight or a twin's name, remove those again, and put all the lines in any order. She can reopen an agreed line, remind or replace a relative, and invite or disable relatives.
- **A relative** sees only the plates that they're asked to spell. They see the painter's message and labels, the firing day, the other relative's name, their own answers, and the lines that both have sent. They don't see the order's name, the history or anyone's email address, and they have no search. They can send answers, take back those that are still sealed, and reopen an agreed line until it's locked.
- **An admin** is a painter who also gives out roles. Admins can demote or disable each other.
- **A visitor** can sign in, or ask for a link to choose a password. Nobody gets an account without being invited. Invitations and forgotten passwords go by email, so nobody learns another's password.

NOTES.md has the rules that must always hold, and the smaller ones that aren't given here.

## What's proved
A proof covers every input, while a test only covers those that it tries. A plate's *revision* is a number that tells each version of its inscription from the last.

These hold for every change that the server can save, including any that's added later, and for extra lines as for the original four:
- A line only becomes agreed or disputed when one of its two relatives answers and the other's sealed answer is there. That answer is then used up, so after a dispute both have to retype. Nobody can seal an answer in another's name, or for a line that the plate doesn't have.
- A sealed answer only goes when its author takes it back, it's compared, its line is removed, the plate is canceled or a relative is replaced. Canceling the plate or removing the line always discards it.
- When a relative is replaced, every line is blank afterward, with the same labels, kinds and order. The one who stays keeps their sealed answers if every line was still blank. All other sealed answers go.
- Only a painter starts, locks, fires or cancels a plate, or changes which lines it has, their order or who spells it. A painter can't be asked to spell. A relative who later becomes a painter can't manage a plate that they still spell.
- The original four lines stay. A line that's added starts blank, and gets no answer from an earlier line, even one with the same label.
- A plate is only locked with every line agreed. After that its lines, their order, its date style and its relatives never change. Before that, any change to them raises its revision.
- A plate's history is only added to, and its occasion never changes.

These are proved of today's calls to the server, and wouldn't bind a new call:
- **Sending.** Answers are accepted just if they come from a relative of an open plate who has seen its latest revision, and there's a fit one for each line that waits for them and for no other. What's sealed, agreed or disputed is what they typed, apart from surrounding spaces, and a line is agreed just if the two answers are then the same.
- **Fit answers.** A date has to exist, and a date of birth can't be in the future, going by the world's earliest time zone. A time runs from 00:00 to 23:59, a weight from 200 to 7000, and a length from 20 to 70½, the last two with no leading zero. Words have up to 60 characters, with a letter or digit, and nothing invisible apart from the two joiners and the general variation selectors, which some scripts need. Only the place and the extra lines may be empty. Which characters count as invisible is only tested.
- **Choosing lines.** Adding, removing and ordering only succeed for the revision that the painter's page names. Adding puts the lines last, with the labels and kinds that she gave, and leaves at most eight extra ones. Removing takes just the named line and its sealed answer. Ordering gives just the order that she sent, with the same lines, and emails nobody. None of them changes another line or another sealed answer. The rules on labels are only tested.
- **Second thoughts.** Taking back discards all of one's own sealed answers, and reopening changes just the line that was named.
- **Who spoke.** A line that has just been reopened is marked as a painter's doing just if a painter reopened it, whatever anyone is called. That the mark lasts is only tested. Any entry that sending adds to the history has each relative's own name and address. That every comparison gets an entry, with all its lines, is only tested, and so are the other entries.
- **Locking.** A lock only succeeds for the revision that the painter's page names. That the page names the one she opened is only tested.
- **The sheet.** It has exactly the plate's present lines, in the painter's order, if they're all agreed and the plate isn't canceled, and otherwise none. It gives their revision, and says whether they're still to be locked. Its words are the agreed ones, and its large letters spell them exactly. Each date, time, weight and length is the agreed one in the plate's style, and an empty answer gets no unit. The notes on accents are only tested.
- **Searching.** The list that a painter searches has no plate that she spells. The step that collects a plate's names and lettering takes just its two present relatives' names, and the answers that were last compared for its present lines of words. That the list has all her other plates, and that a search then finds the right ones, is only tested.
- **Secrecy.** People can see that a relative has answered, but the words that were sealed make no difference to:
  - the other relative's form or list, or whether and how their own answers are refused;
  - a painter's view, list, sheet or history, or the text that she searches;
  - the words of an email about a plate.

  Sending saves a sealed answer in no line or name of the plate or its history. It only queues emails if it also compares a line, and which ones depends only on what both relatives can see. For the code that then mails them, and for every other call, secrecy is only tested.

The compiler also checks that a sealed answer is only opened to show it to its signed-in author, to compare it as the other relative sends, and to check the rules above. No other code can test a guess at one, though it could tell that someone has sealed the same text twice.

The proofs stop at the server's replies, so they say nothing of how the page reads its boxes or draws an answer. They trust sign-in, the store and Stet's Unicode tables. They leave out timing, a call that panics, and data that another release saved. They go by accounts, and can't tell that two accounts are two people (see "Limits").

## What's checked as it runs
A change is refused if it gives a plate the same relative twice, or if someone who isn't a painter sets another person's name.

## What's only tested
Everything on the page is only tested, including which lines the form asks for. So are these jobs of the server:
- It marks and names the differences in a dispute, and offers a key for a character that two keyboards made differently.
- It sends each email to the right person, and puts the history into words.
- It keeps strangers out of each call, and only lets an admin give out roles.
- It hides the order's name and people's addresses from relatives, and earlier answers from a newcomer.
- It saves what the painter entered when she starts a plate, edits its order or replaces a relative.
- It accepts a valid call. That's only proved of sending and taking back.
- It opens the data that earlier releases saved.

The tests include several people acting at once, screens that are out of date, lost replies and crashes. They also follow the example above. They try the search on every letter that has a capital, and on every accented Latin, Greek and Cyrillic letter.

Two things are measured in Chromium: that the sketch keeps twelve lines inside its rim, and that a dispute's tiles read as the sheet does, for mixes of Hebrew, Arabic and Latin words, numbers and signs. That printing splits no line was only looked at, in a PDF from Chromium.

## Limits
**People**
- Two addresses count as two people, even if they reach one mailbox, as ann@ and ann+2@ may. So one person can spell a plate twice, and a painter who asks an alias of her own can read the other relative's entry by answering. Nor can the app tell whether two relatives conferred.
- Anyone may take any name, even the painter's or the other relative's. So go by the heading on a reopened line, and by the addresses in the history. Entries from before it had addresses have only names.
- A relative who is made a painter can disable the other relative, under People, even while they spell a plate together.
- The painter isn't told when an email is refused, as it may be for a mistyped address. Only the server's log says so.

**Typing and screens**
- What a relative has typed in a reopened line's box, and not yet sent, is lost if whoever reopened it changes their name.
- Mongolian's variation selectors, such as U+180B, are refused as invisible, though that script needs them.
- The rows of a dispute's tiles are labeled by name alone. If the other relative calls themselves "You", both rows say that.
- A long word in a message or an order's name can run off a phone's screen.

**Explaining a dispute**
- ς against σ is called a capital, though both are small letters. ı against I is said to differ in an accent as well as a capital, though neither has one.
- To tell that names are the other way round, or words in another order, a dispute has to guess which are the same. Its rule is that they have the same letters, whatever their capitals, accents, spaces and signs. So with `Sofia Anna` against `Anna Sophia`, or `Zoë` and `Daan` against `Daan` and `Zoey`, the letters are named and the order isn't. Nor is a word that's two in the other answer seen to have moved.
- Equal words count as staying where they are if they can, unless both answers have exactly the same words. If they can't, those that are spelled most alike go together, and then the first with the first. That can name a hyphen that only went along with one of them.
- A key is only offered where two keyboards made an apostrophe, a hyphen, a space or an accented Latin letter differently. Other look-alikes get none, such as ĳ against ij, one dash against another, or a Cyrillic й that's stored in two pieces.
- The page works out the tiles' directions by Unicode's rules, but with a shortened table of characters. So in an answer that mixes directions, a rare sign, such as a Hindi danda or a circled number, may stand on the other side of its word than on the sheet.

**Searching**
- Korean or Japanese that was sent in pieces, as pasted text can be, isn't found by a search in whole characters.
- Three rare letters have a capital that's written as two, and aren't found by that. The search finds ŉ as n, և as ԵՎ but not ԵՒ, and a Greek vowel with an iota below it as the vowel alone.

**Saved data**
- Whoever runs the server can read its files, which include sealed answers.
- A data file that's cut short can lose plates. The server still starts, and only warns of that in its log.

## Finding your way
`stet test` runs the tests, a few of which need Chromium, and `stet prove` checks the proofs. While you work on the page, add `--watch` to `stet run`, and open http://127.0.0.1:8081.

- src/ is the server. Start with plate.stet, sealing.stet and spelling.stet, which keep a plate and compare its answers. turns.stet says whose turn it is, access.stet says who gets which rows, and choosing.stet adds, removes and orders lines.
- state.stet and rules.stet hold the rules for every change, and promises.stet has the proofs that compare two calls. sending_spec.stet, date_spec.stet and measure_spec.stet say what the claims expect of a send, a date and the other numbers.
- src/disputes/ says how two answers differ. Start there with explaining.stet, and find the notes' wording in differences.stet.
- site/src/ is the page, and share/ is what both sides use. strips.stet and directions.stet put a dispute's tiles in reading order. The search is the data table's own, over the text that src/studio.stet gathers. share/rare_letters.stet takes out the capitals and accents that the table would miss.
- Each .tests file covers the module of its name, or else one topic, such as secrecy. The helpers that most of them share are in src/cast.tests and src/forms.tests.
- The page uses Stet's look, data table, sortable list, dialogs, menus, tabs and toasts. It leaves out extra/diff_view, which marks whole words as added or removed. Here single characters matter, and neither answer is the older one.

## Putting it online
Stet's pages are experimental.

For a hosting service, run `stet release --verify --target x86_64-linux-gnu` and then `stet deploy docker`, which adds a Dockerfile and out/backup. Ship everything in out/, and give it these settings. `stet doc DEPLOY BACKUPS` has the rest.
- HOST=0.0.0.0 serves other machines, and PORT is 8080 by default. HOSTS lists the names that people call it by, separated by commas, such as notes.example.com or a router's nas.lan or nas.fritz.box. The server refuses any other, apart from an address or a local name such as localhost.
- STET_BEHIND_PROXY=https says that a proxy in front of it handles TLS. With no proxy, as on a local network, set it to `none`. Passwords and cookies then travel unencrypted.
- DATA is the folder that it saves in, which has to be on a disk that lasts. After the first start, set DATA_THERE=1, so that it won't start empty if that disk is missing. Back it up with `out/backup --from FOLDER --to NEW_FOLDER`, and never with cp. Going back to a release from before extra lines takes such a backup.
- ADMIN_EMAIL and ADMIN_PASSWORD add an admin. A new server starts without them, but then nobody can sign in. Use an address that's yours, since its mail can reset the password. If no admin can sign in, a new address adds another.
- SMTP is the mail relay's HOST:PORT, and SMTP_LOGIN is user:password@HOST if it needs a login. MAIL_FROM is the sender's address, and SITE_URL is where a mail's links lead.
