# Notes

## Open questions about the spec
- Should "_-500" find "_500"? Underscores are ignored as spaces are, so it's looked for as "-500",
  whose dash has to be there. But the owner also asks that no secret stop being removed, and while
  underscores counted, that dash was ignored as an inner one. It only matters for a passage or an
  entry that has an underscore and then a dash at one end.

## Rules that must always hold
1. A character is called covered only when opaque blackouts together hide its entire box.
2. Withheld characters never appear in the cleaned page or the report. Nothing in the cleaned page
   comes from a withheld character's text or box, or from an emptied block's frame.
3. A proposed rectangle that touches other text is always flagged in the report.
4. The proposed rectangles hide every withheld character.
5. Cleaning loses nothing else: every other character, and every blackout, stays at the same spot.
6. If a passage can't be found, nothing is written, so a typing slip can't release a secret. A
   list's entry needn't be found, but the report says if it wasn't.
7. The original page and the list are never overwritten, and the report never goes out with the
   cleaned page.
8. A page passes only if every withheld character is covered, and no innocent text is obscured.
9. Every occurrence of a list's entry is either removed from the cleaned page or pointed out in the
   report.
10. A list only ever adds to what the page's own passages withhold.
11. No message quotes the list.

## Other rules that a user would notice
- A text passage matches inside words, so withholding "Lee" also takes three letters out of "sleep".
  Give the passage by its position to be exact.
- Matching treats a ligature as its letters, curly double quotes as straight ones, and all dashes
  alike. If a passage matches part of a character, the whole character is withheld.
- An accent is any nonspacing mark that's left when Unicode takes a character apart (NFKD). That
  includes the Greek iota subscript, Japanese voicing marks, and many Indic and Thai vowel signs.
  The apostrophes are ' ‘ ’ ‚ ‛ ʼ ´ ` and ′. A passage or a list's line that has only these,
  accents, underscores and spaces has nothing to look for, and is refused.
- The accents that follow an occurrence as characters of their own are withheld, as in "Zoe¨", even
  if they're a row of ¯ in the next block. An accent before its first letter isn't, and nor is an
  apostrophe at either end. A ´ that follows it is withheld only if the passage ends with an acute
  accent, so "José" takes all of "Jose´", and "Ann" leaves the "´s" of "Ann´s".
- The Turkish ı and İ match i, since each differs only by case from I or i.
- Dashes aren't ignored in a passage that begins or ends with one, such as "-500".
- The spaces, underscores, dashes, accents and apostrophes inside an occurrence are withheld, and
  have to be covered like its letters. Underscores at its ends stay, as innocent text, unless they
  go as copies or a second layer.
- A passage is also looked for with the copies left out, so "Bob" is found in bold text that's
  printed as "BBoobb". The page is read without each copy of an earlier character, and again with
  just the first of each stack, which is a letter with its copies and theirs. Since a stack may
  include another layer's letter, it's also read with a stack's first printing in each block, and
  with the first of each run of them that's listed together.
- A letter that's printed at least twice as often as those beside it is also read as a double
  letter, since the "ff" in a bold "Jeff" may be a ligature with one box. That misses a plain "Jeff"
  that runs straight into a bold word, if the passage has both.
- A layer has just one printing from each stack, and is also read with its double letters. Spaces,
  underscores, accents and apostrophes never make a layer. One is read with a layer if it comes
  right after a character of that layer, in its block or on the page.
- Any reading of overprinted text may match, so "1000" takes a bold "100", which is listed as
  "110000". And "Jeff" takes the next letter of "Jeff from", if its "ff" shares one box.
- A character is withheld for lying within the withheld boxes even if it's a space.
- White space isn't innocent text, so covering or touching it isn't reported. A character whose
  text is empty is innocent text.
- Innocent text counts as obscured under any blackout whose opacity is above 0.
- Unlisted text under a blackout stays in the cleaned page, and the report quotes it, so that staff
  can see if it's a passage that they forgot.
- The report measures neighboring characters that fared alike together, since the widths of single
  withheld characters could spell them out. Its positions are those in the original page.
- A proposed rectangle has no margin. It ends at innocent text, at the end of a line or a block, and
  at a gap that's wider than the line is high.
- A rectangle touches a character even if they only share an edge or a corner, so the comma just
  after a name flags that name's rectangle. Two copies have to share some area.
- Proposals don't replace the blackouts, which may hide something that isn't text.
- A flagged proposal doesn't turn a PASS into a FAIL, which judges only the blackouts as drawn.
- A block that had no characters to begin with has its frame reset too.
- An unknown field is refused, and a well-formed `proposed` in the input is ignored. Error messages
  quote no values, and count from 0, as in `withhold[0]`.
- `--cleaned /dev/tty` is refused whenever standard output is a terminal.
- A run that's refused leaves any earlier cleaned file as it was.
- A list's line is blank if it has only white space. `keep:` has to be in lower case with nothing
  before it but byte order marks, or the line is an entry. A list that has only phrases has no
  entries.
- A list that isn't UTF-8 is refused with no line number. Otherwise a line with a control character
  is named ahead of any other fault, even if it's blank.
- An entry's letters and digits are counted as they're matched, so ß is two and an accent is none.
- In a word, a letter that has case is one in Unicode's Lu, Ll or Lt, and a digit is one in Nd. So ™
  and ² end a word. So do ´, a soft hyphen and a character whose text is empty.
- A word runs on past an accent that's a character of its own, whether the letters on both sides are
  close to each other or close to the accent.
- A word doesn't run on past a letter's copy. So bold "Also" that's listed as "AAllssoo" has a whole
  "Al" in it, which that entry withholds.
- In overprinted text, each reading has its own occurrences and words. One that's whole in any
  reading is withheld, and a phrase spares what's between its first and last letters in any reading,
  if each of its letters is part of a phrase or a copy of one that is. A bold word may be pointed
  out more than once, at a letter and at its copies.
- A layer doesn't make a short entry or a phrase whole if the same letters are inside a word when at
  most copies are left out. So a stamp over the end of "annual" doesn't leave an "Ann".
- An entry of six or more letters and digits is only ever kept as "spared", even inside a word.
- Occurrences that begin in one character and are kept for different reasons get a line each.
- With `--list`, an option that's given twice is refused, so that a second list can't replace the
  first.
- `--context N` ends each line of "Listed but kept" with a quote of its block, from N characters
  before the one that it names to N after. It changes nothing else. N is from 1 to 100, and needs
  `--list`.
- In such a quote, a withheld character is one █ that counts toward N, whatever its text, even if
  it's a space or the character that the line names. A double quote or a █ on the page is shown as
  it is.
