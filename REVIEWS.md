# Reviews

## 2027-01-09, of 1ace507
I ran the built server, called it over HTTP and used its page in Chromium. I tried strangers and visitors, repeated calls, 40 races each of two sends and of a lock against a reopening, and a kill with an answer sealed. I tried the edges of each kind of line, one address written in two ways, Back, Forward and a reload on a changed sheet, 65 pairs of near spellings, searches for 35 names in various scripts, and typing in the search box with 2,300 plates. I didn't try a real mail relay, paper or another browser.

No sealed answer leaked, no saved data was lost, and no sheet had anything but the agreed lines. There are four bugs.

### Bugs, worst first
1. **A dispute draws part of an answer backward if the line mixes directions.**
   - Input: a plate has an extra line of words, "Hebrew date". Ann sends `12 אדר 5787`, and Bo sends `21 אדר 5787`.
   - Right: Ann's tiles show 12 and 5787, as the sheet does for the same text. Rule 11 says that a line is shown as it was typed, in its own script's direction.
   - Seen: her tiles show **21** and **7875**, and Bo's show **12**, so each seems to have typed the other's day. The painter's screen does the same. These tiles are all that the relatives see of the two answers as they retype.
   - Names are turned around too. In `שרה Cohen` against `שרה Kohen`, the tiles read `nehoC` and `nehoK`. In `Sara שרה` against `Sarah שרה`, the Hebrew runs from left to right.
2. **Names in another order are often described as other mistakes.** NOTES.md says that a dispute says "that the words are in another order if they are", and names anything else that differs too. None of these mentions the order, though the right tiles are marked:

   | Ann | Bo | Right | Seen |
   |-|-|-|-|
   | `Anna, Maria` | `Maria, Anna` | the order | a capital, an extra letter, and a letter that differs |
   | `Jansen-de Vries` | `de Vries-Jansen` | the order | "A hyphen, an apostrophe or another sign differs", and an extra letter |
   | `Anna Maria Sofia` | `Maria Anna Sophia` | the order, and the letters of the last name | "The spaces differ", an extra letter, and a letter that differs |
3. **A search for the occasion, as the list shows it, finds nothing.**
   - Input: the list has a row whose Occasion is "Wedding plate". The painter types `wedding plate`.
   - Right: that row, since NOTES.md says that the search looks in the occasion.
   - Seen: no rows. `birth plate` and `birth plate zoe` find none either, though `wedding` and `birth` alone work.
4. **A relative's typing is wiped when someone else changes their own name.**
   - Input: Bo reopens the given names. Ann types `Zoë Maria` in that box, and hasn't sent it yet. Bo changes his name to Opa Bo under Account.
   - Right: her typing stays. The line hasn't moved on, and NOTES.md has her keep what she typed even when the plate does change.
   - Seen: her box is emptied, with no message.

### For the owner to decide
README.md or NOTES.md names the first three of these gaps. I tried each.
- **A painter can read a sealed entry through an alias.** After Ann had sent, admin@example.com replaced Bo with admin+2@example.com, accepted that invitation and sent `x` for the names. She then saw Ann's answers. Only the newcomer's address gives it away. One person with two addresses can likewise agree with themselves.
- **Some look-alikes get no key,** so two relatives may retype them forever. `Jan "Hans"` against `Jan “Hans”`, as a phone makes it, and `'t Hart` against `´t Hart` are only told that a sign differs. `Ĳsbrand` against `IJsbrand` is told to type afresh.
- **A plate that only one relative has answered can't be found by its lettering,** though the ticket asks for that. It's the open question in NOTES.md. Searching it would give sealed answers away, so I'd leave it.
- **Korean or Japanese that's stored in pieces isn't found as it's normally typed.** If `김민수` or `ゆうご` was sent decomposed (NFD), as a paste can be, a search for the same name in whole characters finds nothing.
