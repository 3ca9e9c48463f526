# Notes

## Open questions
None.

## Rules that always hold
These hold for an extra line as they do for the original four.

1. Nobody sees what a relative typed for a line until the other relative has sent theirs. That goes for retyping too, and for the painter. Nothing that anyone else is shown, offered or mailed depends on it, and nor does what a search finds. So the tiles, notes, keys and search all go by a line as it was last compared.
2. Each plate is spelled from two different accounts, and nobody can answer in another's name.
3. A line is agreed only when both typed exactly the same, apart from spaces around it. An é in one piece isn't the same as an e followed by an accent, and nothing that's typed is rewritten.
4. A line that's disputed or reopened has to be typed again by both. Neither's earlier answer counts, or is left in its box.
5. The painter can lock an inscription only if every line is agreed, and it hasn't changed since she opened it. That holds even if it was changed and then changed back. Returning to the sheet by Back, Forward or a reload isn't opening it anew.
6. A locked inscription never changes, and a lock can't be undone. If a mistake turns up before firing, the painter cancels the plate and starts another.
7. Only a painter starts, locks, fires or cancels a plate, or chooses its lines or who spells it. She can't type or correct a line, or be asked to spell. A relative who later becomes a painter is still just a relative on the plates that they spell.
8. Someone who takes over from a relative is shown nothing that was typed before, and agrees to nothing that they haven't typed.
9. A plate's history is only ever added to.
10. Only its author can take back a sealed answer. Otherwise it stays until it's compared, the plate is canceled, a replacement discards it, or its line is removed.
11. A line is shown as it was typed, and never translated. Every word and number in it reads in its own direction, so each row of a dispute's tiles reads as the sheet would show that answer. If two rows can't do that and line up, each is drawn by itself, with its differences marked and no gaps.
12. No choice of name lets a relative pass for a painter on a reopened line, or for anyone else in the history. The line says whether a painter or a relative reopened it, by what they were on this plate at the time. The history gives each person's email address and then their name, both as they were at the time.
13. An answer counts only for the very line that it was typed for, whatever is added, removed or moved meanwhile. A line that's added again is a new line.
14. The sheet has exactly the plate's present lines, in the painter's order, each agreed by both, or else none.
15. A search finds only plates that are in that painter's own list, and changes none of them. Capitals and accents, in the search or on the plate, never change which are found.
16. If two answers have different letters, a dispute never puts that down to spaces or signs alone. A letter or a digit never stands over a space or a sign, so one against the other is named as both. But ʻ and ʼ, which Unicode files as letters, are just other signs when they're against an apostrophe.

## Other rules
### Lines
- A birth plate has given names, a family name, a date and a place. A wedding plate has two partners' names, a date and a place. A line that both leave empty is left off the plate.
- A painter adds extra lines as she starts a plate or while it's open. Each has a label and a kind, which never change. A label has 1 to 40 characters, isn't painted, and differs from the plate's other labels, ignoring capitals and surrounding spaces. She's warned that relatives see it. A birth plate offers Time of birth, Weight, Length and Parents ready-made.
- While a plate is open, she can remove an extra line in any state, after confirming. The history keeps what was compared for it, under its label.
- Adding, removing and ordering each go in the history. Saving the order that a plate already has changes nothing.
- The form and the sketch follow the painter's order. A wedding sketch has its & only while one partner comes straight after the other.

### Answers
- An extra line is words, a date, a time, a weight or a length. Words are like a name, and a date is like the plate's but may be in the future.
- In a line of words, an accent that's stored apart from its letter counts as a character of its own.
- A date is entered as a day, a month and a four-digit year, so 3 and 03 are the same day. The painter chooses how it's written out, until she locks it. That style also decides how the other numbers are painted:

  | Kind | Entered as | Dutch | English | Digits |
  |-|-|-|-|-|
  | Time | an hour, where 9 and 09 are the same, and two digits of minutes | 9.05 uur | 9:05 am | 09:05 |
  | Weight | grams, in digits alone | 3450 gram | 3450 grams | 3450 g |
  | Length | centimeters, in digits alone, and a tick for "and a half" | 50,5 cm | 50.5 cm | 50,5 cm |

  A dispute and the history show the tick as ½.
- If the plate has changed since a relative's screen showed it, they're asked to look again, and keep what they had typed for the lines that remain. What they haven't sent isn't stored on their device, so a reload loses it.
- A plate is "Being spelled" while nothing is disputed or reopened, and a relative is only told to type again if such a line waits for them.
- Reopening a line takes a reason, which both relatives and the painter see.

### Disputes
- A dispute says that the hour, the minutes, the weight or the length differ. Times that are exactly twelve hours apart get only a note on morning and evening.
- It names each way in which two lines of words differ, such as both an accent and a capital on one letter, or a joiner or a variation selector that only one has.
- It says that two letters are swapped wherever two neighbors have changed places, and that the words are in another order if those that both answers have are. Either is named alone unless something else differs too.
- A space, a hyphen or dash, or a comma ends a word. When the order differs, those aren't named if they stayed in their places or went along with the words. They're named if only one answer has them, or if two words that are still neighbors are joined in another way.
- Any two names that are the other way round are said to be, on both lines. That includes extra words such as a twin's name, but not the place. Each line's tiles show its own two answers, but its notes and keys are just for what differs between each name and its counterpart. Names that match just as well where they stand aren't the other way round.
- If two answers differ in one of four ways, both relatives are told that their keyboards made that character differently, and get the same key for it beside the line's box:
  - any two of `'`, `‘` and `’` get the straight `'`;
  - the plain hyphen against anything else that Unicode files as a dash or a hyphen gets the plain `-`;
  - an ordinary space against a no-break space, of any width, gets the ordinary one;
  - a Latin letter in one piece against that letter with any of its accents stored apart gets the one piece.
- A key puts its character at the caret, and nobody has to use it. A reopened line has none.

### The order and its emails
- The firing day is optional, and only a reminder: nothing closes when it passes. It can't be set to a day that's over in the Netherlands.
- A locked plate can be marked as fired, and any plate that isn't fired can be canceled. Neither can be undone, doing either again changes nothing, and no plate is deleted.
- Relatives get an email when they're asked, reminded or have to retype, when lines are added (one for those added together), and when the plate is locked or canceled. The painter who started a plate gets one when it's agreed, and whenever removing a line leaves the rest agreed. Nobody is told of what they did themselves, and no email has a line of the inscription in it.
- Someone who has no password yet gets only an invitation, and nothing when a line is added. A reminder or a second plate sends a new one, and the earlier link stops working. An invitation can't be deleted while that person is asked to spell a plate that's still open.

### Searching
- Each of the studio's two tabs searches its own plates. It looks in the order's name, the occasion in the words that the list shows, who is waited for, the firing day, the two present relatives' names, and each line of words, including the place. A disputed line is found by both spellings, and a reopened one by what had been agreed, until it's compared again or removed, or the plate starts over.
- The relatives' dates, times, weights and lengths aren't searched. Nor are the status, the "passed" after a firing day, labels, the message, reasons for reopening, email addresses, the history, or the words "Someone who was removed".
- Every word of a search has to be found, each within one line or name, and part of a word is enough.
- As in a dispute, ø is an o with an accent, but the Cyrillic й is a letter of its own. The vowel signs of Hindi or Thai, and the voicing marks of Japanese, aren't accents either, so a search has to have them. The box shows a search as it was typed, except that a rare capital or accent is taken out, so Ɦ appears as ɦ.
