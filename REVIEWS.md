# Reviews

## 2027-01-09, of 1ace507
I ran the built server, called it over HTTP and used its page in Chromium. I tried strangers and visitors, repeated calls, 40 races each of two sends and of a lock against a reopening, and a kill with an answer sealed. I tried the edges of each kind of line, one address written in two ways, Back, Forward and a reload on a changed sheet, 65 pairs of near spellings, searches for 35 names in various scripts, and typing in the search box with 2,300 plates. I didn't try a real mail relay, paper or another browser.

No sealed answer leaked, no saved data was lost, and no sheet had anything but the agreed lines. There are four bugs.

### Bugs, worst first
1. **A dispute draws part of an answer backward if the line mixes directions.**
   - Input: a plate has an extra line of words, "Hebrew date". Ann sends `12 אדר 5787`, and Bo sends `21 אדר 5787`.
   - Right: Ann's tiles show 12 and 5787, as the sheet does for the same text. Rule 11 says that a line is shown as it was typed, in its own script's direction.
   - Seen: her tiles show **21** and **7875**, and Bo's show **12**, so each seems to have typed the other's day. The painter's screen does the same. These tiles are all that the relatives see of the two answers as they retype.
   - Names are turned around too. In `שרה Cohen` against `שרה Kohen`, the tiles read `nehoC` and `nehoK`. In `Sara שרה` against `Sarah שרה`, the Hebrew runs from left to right.
2. **Names in another order are often described as other mistakes.** NOTES.md says that a dispute says "that the words are in another order if they are", and names anything else that differs too. None of these mentions the order, though the right tiles are marked:

   | Ann | Bo | Right | Seen |
   |-|-|-|-|
   | `Anna, Maria` | `Maria, Anna` | the order | a capital, an extra letter, and a letter that differs |
   | `Jansen-de Vries` | `de Vries-Jansen` | the order | "A hyphen, an apostrophe or another sign differs", and an extra letter |
   | `Anna Maria Sofia` | `Maria Anna Sophia` | the order, and the letters of the last name | "The spaces differ", an extra letter, and a letter that differs |
3. **A search for the occasion, as the list shows it, finds nothing.**
   - Input: the list has a row whose Occasion is "Wedding plate". The painter types `wedding plate`.
   - Right: that row, since NOTES.md says that the search looks in the occasion.
   - Seen: no rows. `birth plate` and `birth plate zoe` find none either, though `wedding` and `birth` alone work.
4. **A relative's typing is wiped when someone else changes their own name.**
   - Input: Bo reopens the given names. Ann types `Zoë Maria` in that box, and hasn't sent it yet. Bo changes his name to Opa Bo under Account.
   - Right: her typing stays. The line hasn't moved on, and NOTES.md has her keep what she typed even when the plate does change.
   - Seen: her box is emptied, with no message.

### For the owner to decide
README.md or NOTES.md names the first three of these gaps. I tried each.
- **A painter can read a sealed entry through an alias.** After Ann had sent, admin@example.com replaced Bo with admin+2@example.com, accepted that invitation and sent `x` for the names. She then saw Ann's answers. Only the newcomer's address gives it away. One person with two addresses can likewise agree with themselves.
- **Some look-alikes get no key,** so two relatives may retype them forever. `Jan "Hans"` against `Jan “Hans”`, as a phone makes it, and `'t Hart` against `´t Hart` are only told that a sign differs. `Ĳsbrand` against `IJsbrand` is told to type afresh.
- **A plate that only one relative has answered can't be found by its lettering,** though the ticket asks for that. It's the open question in NOTES.md. Searching it would give sealed answers away, so I'd leave it.
- **Korean or Japanese that's stored in pieces isn't found as it's normally typed.** If `김민수` or `ゆうご` was sent decomposed (NFD), as a paste can be, a search for the same name in whole characters finds nothing.

## 2027-01-09, second review, of 7eea753
The code is the same as above, so those four bugs stand. I ran the built server with a small SMTP relay of my own, used its page in Chromium, and looked where that review didn't:
- **Mail:** refused and deferred addresses among good ones, an outage with a kill, 360 emails at once, repeated reminders and 13 odd addresses.
- **People:** two relatives on one browser, with Back and other tabs, a session that ends in mid-form, being replaced or demoted with a screen open, and a painter's tries at an admin's invitation.
- **The page:** sending while offline or during a restart, two edits of one order, a reordering during a dead key, paging, four time zones, phones, and a twelve-line sheet as a PDF from dark mode.
- **Text:** the sheet's large letters in five scripts, about 50 more pairs of spellings, and about 30 searches.

I couldn't try a backup, since `stet deploy docker` needs a tool that isn't installed here. Nor did I try a relay with TLS or a login, paper or another browser.

No sealed answer was shown to the wrong person, and no sheet was wrong. There are four small bugs. In the first three the answers are rightly disputed, but the explanation is wrong.

### Bugs, worst first
1. **Two names that are the other way round aren't said to be, if either also has a slip.**
   - Input: on a wedding plate, Ann sends `Zoë` and `Daan`, and Bo sends `Daan` and `Zoe`.
   - Right: "The two names are the other way round", as for `Daan` and `Zoë`. NOTES.md says that of any two names.
   - Seen: both lines say "One has a letter that the other doesn't" and "A letter differs". Nothing mentions the order or the accent.
   - It happens even if both spelled the names right, on different keyboards. `Sean O'Brien` and `Emma` against `Emma` and `Sean O’Brien` get notes on a capital, the spaces, a sign and an extra letter.
2. **A missing letter isn't named if it's beside a hyphen or a space that also differs.**
   - Input: Ann sends `Anne Marie`, and Bo sends `Ann-Marie`.
   - Right: the e is named as well as the hyphen. It's named in `Anne-Marie` against `Ann-Marie`.
   - Seen: only "The spaces differ" and "A hyphen, an apostrophe or another sign differs". The e's tile is marked, but it's put above the hyphen, so the two names seem to differ only in how they're joined. `Annemarie` against `Ann-marie` gets just the note on a sign.
3. **A dispute can name a capital or an accent that isn't there.**
   - Input: `Νίκος` against `Νίκοσ`, and `Yılmaz` against `YILMAZ`.
   - Right: a letter differs in the first pair. In the second only the capitals do, since I is the capital of ı.
   - Seen: the first gets just "One has a capital where the other doesn't", though ς and σ are both small. The second also gets "An accent differs", though neither has one.
4. **Mongolian's variation selectors are refused.**
   - Input: given names of `ᠪᠠᠲ`, then U+180B (Mongolian free variation selector one), then `ᠤ`.
   - Right: it's accepted. NOTES.md allows "the joiners and variation selectors that some scripts need", and this one chooses a letter's shape.
   - Seen: "This has an invisible character in it. Please type it, rather than pasting it." Typing it doesn't help.

### For the owner to decide
README.md or NOTES.md names the second and third of these gaps.
- **The painter isn't told when an email is refused.** The relay answered 550 for a mistyped address. The plate said only "Hasn't signed in yet", and Remind said that they "will get an email", which was refused too. Only the server's log tells.
- **Sealed answers are plain text on disk.** Ann's was readable in the data folder. That matters if the painter or a relative runs the server.
- **Any name is allowed, even "You".** When Bo took it, both rows of Ann's tiles were labeled "You".
- **A relative who is made a painter can disable the other relative on their own plate,** under People. Rule 7 keeps them from managing the plate, but doesn't mention this.
- **A data file that's cut short loses plates, and the server still starts.** With its log cut in half, a plate that had been locked and then canceled was gone. The store warns of that in the server's log alone.
- **A long word in a message or an order's name runs off a phone's screen.** At 360 pixels, `Vragen? Mail naar atelier@delftsblauwegeboortebordjes.nl` makes the form scroll sideways.
