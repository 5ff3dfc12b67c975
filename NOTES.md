# Notes

## Open questions about the spec
- **Should a passage match inside a longer word?** It does, so withholding "Lee" also takes three
  letters out of "sleep". Many pages have no space characters to find words by, and removing too
  much is the safer mistake. Give the passage by its position to be exact.
- **Does a rectangle touch a character if they only share an edge or a corner?** It does, so the
  comma just after a name flags that name's rectangle.
- **Should the proposed rectangles replace the hand-drawn ones in the cleaned page?** They don't.
  A blackout may hide something that isn't text, such as a signature, so a person has to decide.
- **Should innocent text under a blackout be removed?** It isn't. It stays in the cleaned page, and
  the report quotes it, so that staff can see if it's a passage that they forgot to list.

## Rules that must always hold
1. A character is called covered only when opaque blackouts together hide its entire box.
2. Withheld characters never appear in the cleaned page or the report.
3. A proposed rectangle that touches other text is always flagged.
4. The proposed rectangles hide every withheld character.
5. Cleaning loses nothing else: every other character, and every blackout, stays as it was.
6. If a passage can't be found, nothing is written, so a typing slip can't release a secret.
7. The original page is never overwritten.
