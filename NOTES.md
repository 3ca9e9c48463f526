# Notes

## Open questions
None.

## Rules that always hold
1. Nobody sees what a relative typed for a line until the other relative has sent theirs. That goes for retyping too, and for the painter. Nothing that anyone else is shown, offered or mailed depends on it, and nor does any tile, note or key, or what a search finds.
2. Each plate is spelled from two different accounts, and nobody can answer in another's name.
3. A line is agreed only when both typed exactly the same, apart from spaces around it. An é in one piece isn't the same as an e followed by an accent, and nothing that's typed is rewritten.
4. A line that's disputed or reopened has to be typed again by both. Neither's earlier answer counts, or is left in its box.
5. The painter can lock an inscription only if every line is agreed, and it hasn't changed since she opened it. That holds even if it was changed and then changed back. Returning to the sheet by Back, Forward or a reload isn't opening it anew.
6. A locked inscription never changes, and a lock can't be undone. If a mistake turns up before firing, the painter cancels the plate and starts another.
7. Only a painter starts, locks, fires or cancels a plate, or chooses its lines or who spells it. She can't type or correct a line, be asked to spell, or manage a plate that she still spells from before she became a painter.
8. Someone who takes over from a relative is shown nothing that was typed before, and agrees to nothing that they haven't typed.
9. A plate's history is only ever added to.
10. Only its author can take back a sealed answer. Otherwise it stays until it's compared, the plate is canceled, a replacement discards it, or its line is removed.
11. A line is shown as it was typed, and never translated. Every word and number in it reads in its own direction, in a dispute too.
12. No choice of name lets a relative pass for a painter on a reopened line, or for anyone else in the history.
13. An answer counts only for the very line that it was typed for, whatever is added, removed or moved meanwhile. A line that's added again is a new line.
14. The sheet has exactly the plate's present lines, in the painter's order, each agreed by both, or else none.
15. All of these hold for an extra line as they do for the original four.
16. Capitals and accents, in the search or on the plate, never change which plates are found.
17. A search finds only plates that are in that painter's own list, and changes none of them.
18. If two answers have different letters, a dispute never puts that down to spaces or signs alone.

## Who may see and do what
- **A visitor** can sign in, or ask for a link to choose a password. Nobody joins without being asked.
- **A relative** sees only the plates that they're asked to spell: the painter's message and labels, the firing day, the other relative's name, their own answers, and the lines that both have sent. They can send answers, take back those that are still sealed, and reopen an agreed line until it's locked. They don't see the order's name, the history or anyone's email address, and have no search.
- **A painter** sees every plate in the studio, with its history, and who has answered. She can add, remove and order lines, reopen an agreed one, and remind or replace a relative.
- **An admin** is a painter who also gives out roles.

## Other rules
- A birth plate has given names, a family name, a date and a place. A wedding plate has two partners' names, a date and a place. Only the place and the extra lines may be left empty, and one is left off the plate if both do that. A plate's occasion can't be changed.
- A painter can give a plate up to eight extra lines, as she starts it or while it's open. Each has a label and a kind, which never change. A label has 1 to 40 characters, isn't painted, and differs from the plate's other labels, ignoring capitals and surrounding spaces. She's warned that relatives see it. A birth plate offers Time of birth, Weight, Length and Parents ready-made.
- An extra line is words, a date, a time, a weight or a length. Words are like a name, and a date is like the plate's but may be in the future. The plate's date style decides how the rest are painted:

  | Kind | Entered as | Dutch | English | Digits |
  |-|-|-|-|-|
  | Time | an hour from 0 to 23, where 9 and 09 are the same, and two digits of minutes | 9.05 uur | 9:05 am | 09:05 |
  | Weight | 200 to 7000 grams | 3450 gram | 3450 grams | 3450 g |
  | Length | 20 to 70 centimeters, and a tick for "and a half" | 50,5 cm | 50.5 cm | 50,5 cm |

  Grams and centimeters are digits alone, with no leading zero. A dispute and the history show the tick as ½.
- A dispute says that the hour, the minutes, the weight or the length differ. Times that are exactly twelve hours apart get only a note on morning and evening.
- Any two names that are the other way round are said to be, on both lines. That includes extra words such as a twin's name, but not the place. Both lines then name just what differs between each name and its counterpart, and offer the keys for that. Their tiles still show their own two answers. Names that match just as well where they stand aren't the other way round.
- A new line comes last and starts blank. Agreed lines and sealed answers stay, so someone who has sent is asked only for the new line. A plate is "Being spelled" while nothing is disputed or reopened, and a relative is only told to type again if such a line waits for them.
- While a plate is open, a painter can remove an extra line in any state, after confirming. That discards its sealed answer unread, and no other. The original four stay.
- While a plate is open, she can put all its lines in any order, which the form, the sketch and the sheet follow. A wedding sketch has its & only while one partner comes straight after the other. The sketch keeps twelve ordinary lines inside its rim, and printing splits no line across pages.
- Adding, removing and ordering each change the inscription, go in the history, and are refused from a screen that's out of date. Saving the order that a plate already has changes nothing. The history keeps what was compared for a removed line, under its label.
- A line of words has up to 60 characters, with at least one letter or digit. An accent that's stored apart from its letter counts as one. Characters that can't be seen are refused, apart from the joiners and variation selectors that some scripts need. If only one answer has those, the comparison says so.
- If two answers differ in one of four ways, both relatives are told that their keyboards made that character differently, and get the same key for it beside the line's box:
  - any two of `'`, `‘` and `’` get the straight `'`;
  - the plain hyphen against anything else that Unicode files as a dash or a hyphen gets the plain `-`;
  - an ordinary space against a no-break space, of any width, gets the ordinary one;
  - a Latin letter in one piece against that letter with any of its accents stored apart gets the one piece.
- A key puts its character at the caret, and nobody has to use it. The keys come only from answers as they were last compared, so a reopened line has none. Outside those four ways there is no key. Other differences in the line are still named.
- Each row of a dispute's tiles reads as the sheet would show that answer. If the two can't do that and line up, each is drawn by itself, with its differences marked and no gaps.
- A letter or a digit never stands over a space or a sign, so one against the other is named as both. But ʻ and ʼ, which Unicode files as letters, are just other signs when they're against an apostrophe.
- A dispute says that two letters are swapped wherever two neighbors have changed places, and that the words are in another order if those that both answers have are. Either is named alone unless something else differs too. An accent and a capital on one letter are both named.
- A space, a hyphen or dash, or a comma ends a word. When the order differs, those aren't named if they stayed in their places or went along with the words. They're named if only one answer has them, or if two words that are still neighbors are joined in another way.
- A date is entered as a day, a month and a four-digit year, so 3 and 03 are the same day. It has to exist, and a birth can't be in the future. The painter chooses how it's written out, until she locks it.
- A relative sends all the lines that wait for them at once. If the plate has changed since their screen showed it, they're asked to look again, and keep what they had typed for the lines that remain. What they haven't sent isn't stored on their device, so a reload loses it.
- Reopening a line takes a reason, which both relatives and the painter see. Above it, the line says whether a painter or a relative reopened it. That's what they were on this plate at the time, whatever role they've been given since.
- Anyone may take any name, even the painter's or the other relative's.
- Wherever the history names someone, it gives their email address and then their name, both as they were at the time. Entries from before it gave addresses keep just their names.
- A relative who later becomes a painter is still just a relative on the plates that they were asked for.
- Replacing a relative discards their sealed answers. If anything has been compared, every line starts over, and the other's sealed answers go too. The labels, kinds and order stay.
- The firing day is optional, and only a reminder: nothing closes when it passes. It can't be set to a day that's over in the Netherlands.
- A locked plate can be marked as fired. Any plate that isn't fired can be canceled, which discards its sealed answers. Neither can be undone, and no plate is deleted.
- Relatives get an email when they're asked, reminded or have to retype, when lines are added (one for those added together), and when the plate is locked or canceled. Ordering emails nobody. Nobody is told of what they did themselves. Someone who has no password yet gets only an invitation, and nothing when a line is added. A reminder or a second plate sends a new one, and the earlier link stops working. The painter who started a plate gets one when it's agreed, and whenever removing a line leaves the rest agreed. No email has a line of the inscription in it.
- An invitation can't be deleted while that person is asked to spell a plate that's still open.
- Each of the studio's two tabs searches its own plates. It looks in the order's name, the occasion in the words that the list shows, who is waited for, the firing day, the two present relatives' names, and each line of words, including the place. A sealed answer is never searched, so a line counts as it was last compared: both spellings if it's disputed, and what had been agreed if it's reopened. That ends when it's compared again or removed, or the plate starts over.
- Every word of a search has to be found, each within one line or name, and part of a word is enough. The relatives' dates, times, weights and lengths aren't searched. Nor are the status, the "passed" after a firing day, labels, the message, reasons for reopening, email addresses, the history, or the words "Someone who was removed".
- As in a dispute, ø is an o with an accent, but the Cyrillic й is a letter of its own. The vowel signs of Hindi or Thai, and the voicing marks of Japanese, aren't accents either, so a search has to have them. The box shows a search as it was typed, except that a rare capital or accent is taken out, so Ɦ appears as ɦ.
