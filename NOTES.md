# Notes

## Rules that must always hold
1. A character is called covered only when opaque blackouts together hide its entire box.
2. Withheld characters never appear in the cleaned page or the report. Nothing in the cleaned page
   comes from a withheld character's text or box, or from an emptied block's frame.
3. A proposed rectangle that touches other text is always flagged in the report.
4. The proposed rectangles hide every withheld character.
5. Cleaning loses nothing else: every other character, and every blackout, stays at the same spot.
6. If a passage can't be found, nothing is written, so a typing slip can't release a secret. A
   list's entry needn't be found, but the report says if it wasn't.
7. The original page and the list are never overwritten, and the report never goes out with the
   cleaned page.
8. A page passes only if every withheld character is covered, and no innocent text is obscured.
9. Every occurrence of a list's entry is either removed from the cleaned page or pointed out in the
   report.
10. A list only ever adds to what the page's own passages withhold.
11. No message quotes the list.

## Other rules that a user would notice

### Matching
- A text passage matches inside words, so withholding "Lee" also takes three letters out of "sleep".
  If it matches part of a character, the whole character is withheld.
- Matching treats a ligature as its letters, curly double quotes as straight ones, and all dashes
  alike. The Turkish ı and İ match i, since each differs only by case from I or i.
- An accent is any nonspacing mark that's left when Unicode takes a character apart (NFKD). That
  includes the Greek iota subscript, Japanese voicing marks, and many Indic and Thai vowel signs.
  The apostrophes are ' ‘ ’ ‚ ‛ ʼ ´ ` and ′. A passage or a list's line that has only these,
  accents, underscores and spaces has nothing to look for, and is refused.
- Dashes count in a passage or a list's line that begins or ends with one, once all else that's
  ignored is left out. So "_-500" is looked for as "-500", and doesn't find "_500".
- The spaces, underscores, dashes, accents and apostrophes inside an occurrence are withheld, and
  have to be covered like its letters. So are the accents that follow it as characters of their own,
  as in "Zoe¨", even if they're a row of ¯ in the next block. It doesn't take an accent before its
  first letter, or an apostrophe or an underscore at either end.
- A ´ that follows an occurrence is withheld only if the passage ends with an acute accent, so
  "José" takes all of "Jose´", and "Ann" leaves the "´s" of "Ann´s".

### Overprinted text
- The page is read in several ways, and a match in any of them is an occurrence. Besides the whole
  text and each layer, it's read without each copy of an earlier character, and with just the first
  of each stack, which is a letter with its copies and theirs. Since a stack may include another
  layer's letter, it's also read with a stack's first printing in each block, and with the first of
  each run of them that's listed together.
- A layer has just one printing from each stack. Spaces, underscores, accents and apostrophes never
  make a layer. One is read with a layer if it comes right after a character of that layer, in its
  block or on the page.
- Where copies or a layer are left out, a letter that's printed at least twice as often as those
  beside it is also read as a double letter, since the "ff" in a bold "Jeff" may be a ligature with
  one box.
- Each reading has its own words, and a short entry that's whole in any of them is withheld. But a
  layer doesn't make an entry or a phrase whole if the same letters are inside a word when at most
  copies are left out. So a stamp over the end of "annual" doesn't leave an "Ann".
- A phrase spares an occurrence that's between its first and last letters in any reading, if each of
  the occurrence's letters is part of a phrase or a copy of one that is.

### Lists
- A line is blank if it has only white space. `keep:` has to be in lower case with nothing before it
  but byte order marks, or the line is an entry. A list that has only phrases has no entries.
- A list that isn't UTF-8 is refused with no line number. Otherwise a line with a control character
  is named ahead of any other fault, even if it's blank.
- An entry's letters and digits are counted as they're matched, so ß is two and an accent is none.
  One that has six or more is only ever kept as "spared", even inside a word.
- In a word, a letter that has case is one in Unicode's Lu, Ll or Lt, and a digit is one in Nd. So ™
  and ² end a word. So do ´, a soft hyphen and a character whose text is empty. A word runs on past
  an accent that's a character of its own, whether the letters on both sides are close to each other
  or close to the accent.
- Occurrences that begin in one character and are kept for different reasons get a line each. A bold
  word may be pointed out more than once, at a letter and at its copies.

### The report and the command
- A character whose text is empty is innocent text.
- The report measures neighboring characters that fared alike together, since the widths of single
  withheld characters could spell them out. Its positions are those in the original page.
- A flagged proposal doesn't turn a PASS into a FAIL, which judges only the blackouts as drawn.
- An unknown field is refused, and a well-formed `proposed` in the input is ignored. Error messages
  quote no values, and count from 0, as in `withhold[0]`.
- `--cleaned /dev/tty` is refused whenever standard output is a terminal.
