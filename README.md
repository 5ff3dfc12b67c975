# Do the Black Boxes Cover

Bank staff black out private details before they release a document, often with several hand-drawn
rectangles. Those may leave a sliver showing or hide too much, and the text is still there under
them. `blackboxes` is a command that checks one page for all of that.

It reads a description of the page, which gives each character's box, the blackouts and the passages
to withhold. It writes a cleaned page without the withheld characters. It also prints a report of
what still shows and what innocent text is obscured, and proposes tidy rectangles.

It can miss a secret, so read [Known misses](#known-misses) before you rely on a PASS.

## Checking a page

Run these two commands from this folder:

    stet build -o tmp/blackboxes
    tmp/blackboxes examples/letter.json --cleaned tmp/clean.json

The example has three lines: "Pay Ann Lee, today", "No. 40127" and "PIN 7731". The name and both
numbers are to be withheld, but none of them is blacked out properly. So the command exits with 1,
and prints this report:

    FAIL
    Withheld characters: 16 (8 covered, 8 exposed)
    Innocent characters obscured: 1
    Proposed rectangles: 3 (1 flagged)

    Withheld but exposed (removed from the cleaned page):
      block 1, character 9: 8.3% shows, within x 122.5 to 123, y 100 to 110
      block 2, characters 7-9: 3.6% shows, within x 110.1622 to 125.9693, y 137.1738 to 138
      block 3, characters 5-8: all shows through a blackout that isn't opaque

    Covered but still present underneath (removed from the cleaned page):
      block 1, characters 5-8
      block 1, characters 10-11
      block 2, characters 5-6

    Innocent but obscured (kept in the cleaned page):
      block 1, character 12: "," is 50% hidden

    Proposed rectangles:
      block 1, characters 5-11: box [24, 0, 66, 10] in frame x 72, y 100, angle 0
        FLAGGED: meets the edge of "," at block 1, character 12
      block 2, characters 5-9: box [24, 0, 54, 10] in frame x 72, y 140, angle -3
      block 3, characters 5-8: box [24, 0, 48, 10] in frame x 300, y 100, angle 90

The cleaned page, tmp/clean.json, has just "Pay , today", "No. " and "PIN ".

**Innocent text** is any character that isn't withheld and isn't white space. It's obscured if any
blackout with an opacity above 0 is over it, and it stays in the cleaned page even then.

| Exit code | Meaning |
|-|-|
| 0 | The page passes. Every withheld character is covered, and no innocent text is obscured. |
| 1 | The page fails, since the blackouts fall short of that. The cleaned page is still written. |
| 2 | The page, the list or the command line is wrong, or a passage wasn't found. Nothing is written. |
| 3 | The cleaned page or the report couldn't be written. |

Release the cleaned page and never the original, even after a PASS. Keep the report private: it
quotes obscured text that nobody listed, which may be a secret that was forgotten. So a `--cleaned`
that leads to the same place as standard output is refused, unless that's /dev/null.

A proposed rectangle has no margin. It ends at innocent text, at the end of a line or a block, and
at a gap that's wider than the line is high. It's flagged if it touches innocent text, even at an
edge or a corner. To adopt one, copy its frame and box into the page's `blackouts`. The proposals
are only in the report, since their widths could spell out a name. Adopting one releases its width,
so if each character has a rectangle to itself, draw one over them all.

## The page description

```json
{
  "blocks": [
    {
      "frame": {"x": 72, "y": 100, "angle": 0},
      "characters": [{"text": "A", "box": [0, 0, 6, 10]}, {"text": "l", "box": [6, 0, 9, 10]}]
    }
  ],
  "blackouts": [{"box": [71, 99, 82, 111], "opacity": 1}],
  "withhold": [{"text": "Al"}, {"span": {"block": 1, "first": 1, "last": 2}}]
}
```

- A **box** is `[left, top, right, bottom]`, with x to the right and y down. It must have some area.
- A block or a blackout may have a **frame**. Its boxes are then measured from (`x`, `y`) on the
  page, and turned clockwise about that point by `angle` degrees, from -360 to 360.
- Numbers have at most four decimal places, and coordinates are from -100,000 to 100,000.
- **Opacity** is from 0 to 1, and is 1 if it's left out. Only 1 hides anything.
- A **text** passage withholds every occurrence, ignoring case, spaces, underscores, dashes, accents
  and apostrophes. So "Müller" finds "MULLER" and "M¨uller", "O'Brien" finds "OBRIEN", and "Bob"
  finds `_B_o_b_` on a form. It may run from one block into the next, so list blocks and characters
  in reading order.
- A **span** withholds a range of one block's characters, counted from 1 as they are in the report.

The cleaned page has the same format. Its `withhold` is empty, and its blackouts are unchanged. A
block that has no characters there keeps its place, but its frame is x 0, y 0, angle 0, even if it
had none to begin with. The gaps and the blackouts still show where text was removed, and how wide
it was.

## A customer's list of secrets

`--list FILE` checks any page against a list, and adds to what the page's own passages withhold. The
list is UTF-8 text with one entry to a line. A line ends with LF, CR LF or CR. Blank lines are
skipped, and so is a byte order mark at the start of any line.

    Ann
    Lee
    60-16-13
    Bob Roy
    keep: Lee Street

- An **entry** is looked for as a text passage is, but needn't be on the page. One with six or more
  letters and digits is withheld wherever it occurs, even inside an IBAN. A shorter one is withheld
  only where it's whole: no word runs on into its start or out of its end.
- A line that begins `keep:` is a **phrase to spare**, which has to be whole however long it is. It
  spares an entry's occurrence that's entirely within it. Those characters still go if a passage,
  another occurrence, a copy or a second layer withholds them.
- The run is refused if the list can't be read, has no entries, has a line with nothing to look for,
  or would be overwritten by `--cleaned`. It's also refused if a line has U+2028, U+2029 or any
  control character but a tab, as a list in UTF-16 does. With a list, no option may be given twice.

The report gains a fifth line, `Listed but kept: N`, and ends with up to two more sections. They
give the list's lines by number, from 1, and neither changes the verdict. So **check them even after
a PASS**: the first has every occurrence that's wholly or partly still in the cleaned page, and the
second may show an entry that was mistyped.

    Listed but kept (check each):
      block 2, character 7: line 1, inside a word
      block 3, character 11: line 2, spared by line 5

    Not on the page:
      line 4

**To see the text around each one,** add `--context N`, where N is a whole number from 1 to 100. Any
other value is refused, and so is `--context` without `--list`. Each line of the first section then
ends with a quote, from N characters before the one that it names to N after. Nothing else changes.
With `--context 9`:

    Listed but kept (check each):
      block 1, character 6: line 1, inside a word: "Your annual fee"
      block 2, character 8: line 2, inside a word: "Ref MrsLee"
      block 3, character 8: line 2, spared by line 5: "███, 4 Lee Street"

Characters are counted as they are in the rest of the report, so a space, a copy or a ligature is
one. A quote stops at the ends of its block, isn't trimmed, and doesn't mark where it's cut off.
It's spelled as the page has it, except that a control character is shown as �, and **each withheld
character as one █**, whatever its text. It may well show a secret that the list kept, so keep the
report private.

**A word runs on** from one letter that has case to another, from a digit to a digit, and through a
point or comma between digits. Accents are passed over, and anything else ends it. So "Ann's",
"ann_fee", "x4412" and Chinese names are found, while "annual" and "4412.00" are kept. From one
character to the next, in any block, it runs on only if the middle of the first's right edge is no
farther from the middle of the second's left edge than a tenth of the smaller height.

## Text that's printed more than once

A page may print a secret more than once in one spot, for a bold look or as a scan's text layer. The
program looks for the other printings in three ways. In each, a box's height is its bottom less its
top, in its own frame.

**Copies** of a withheld character are withheld too, and so are copies of those. A copy has the same
text, and a box that shares some area with the original's. Either the two share more than half of
each box, or their centers are no farther apart than a tenth of the smaller height.

**A second layer**, such as a scan's, may read differently. So once the named characters and their
copies are known, any other character, even a space, is withheld if more than half of its box is
within their boxes together. Only boxes that are at most twice as high as it count, so withholding a
watermark spares the text beneath. Its copies go too, but it brings in nothing else.

**Layers that take turns** in the listing, by line, word or letter, are each searched by themselves.
Two characters share a spot if one's center is inside the other's box, and neither is over twice as
high. One layer has the first character that's listed at each spot, and the other has the last of
the rest. A character that has its spot to itself could belong to either, so each layer is searched
both with and without all such characters.

## Known misses

A PASS only judges the occurrences that were found. Telling where a word ends and finding other
printings are both guesses, so check the report and the cleaned page. If a secret is found once and
missed somewhere else, the report usually says nothing about the miss.

### A secret stays in the cleaned page

It may be spelled another way:
- Other spellings have to be listed by themselves. "Müller" doesn't find "MUELLER", "J. Roy" doesn't
  find "J Roy", and "60-16-13" doesn't find "60.16.13" or "60/16/13". Nor does "o" find "ø", or "l"
  find "ł", or a digit find another script's.
- A word is missed if it has a separate ˆ, ˇ or ʻ, a control character or an Arabic tatweel inside
  it.
- A glyph with empty text hides the name that it's in, as an unrecognized "ff" does in "Jeffrey".

Other text may be listed in the middle of it:
- A secret is missed if another column, or a layer that wasn't recognized, is listed inside it. So a
  name that wraps in a table cell is missed if the page is listed by rows, as "Ann Lee" is in "Paid
  to Ann   40.00" and then "Lee".
- Removing one entry can put another together. With "John Smith" and "Paul" listed, "Dear John Paul
  Smith" is cleaned to "Dear John  Smith". Checking the cleaned page against the list finds that.

A list may keep it:
- Quotes, commas and bullets in a list are looked for too. So `"Smith, John"` in quotes, `Ann Lee,`
  and `- Bob Roy` don't find those names. "Not on the page" is the only sign.
- A short secret is kept if it touches another word or number, as in "MrLee", "Anns", "4412,5678" or
  the last digits of an unspaced card number. The report points those out.
- A phrase can run into the next line, so `keep: Lee Street` spares "Name: Mrs Lee" if the next line
  is "Street: 4 High Road". The report points that out, but its quote stops at the end of the block.

It may be printed more than once:
- A copy is missed if it's shifted by the letter's whole width, or by both half of its width and
  over a tenth of its height. A name that's printed so, a letter at a time, may not be found at all.
- A plain "Jeff" whose "ff" shares one box is missed if it runs straight into a bold word, and the
  passage has both.
- A second layer that misreads a secret stays if its box is half outside the withheld ones or more,
  such as a whole line in one box, or "Lee-Smith" when only "Lee" is withheld. It also stays if it's
  under half as high.
- Layers that take turns are missed if they're shifted by half a character or more, or if one is
  over twice as high as the other.
- Of three or more layers, one in the middle is only found if it's listed whole. If that one is
  printed twice a word at a time, it also needs a block to itself.
- A secret is missed if two layers change order in the middle of it and both orders have a
  misreading, or if each layer has a character there that the other lacks.

### Innocent text is removed

The report gives only the position of such text, since it counts as withheld.

An entry may match too much:
- A long entry matches across words, so "Sandra" turns "fees and rates" into "feetes". Since spaces
  are ignored, even a short "Ann" is whole in "an N".
- A number is taken out of a date or an amount. The sort code "20-27-01" turns "2027-01-09" into
  "-09", and "500" is taken from "1 500" and "2'500".
- A short entry is taken from a word that seems to end early. That happens at a hyphen or a line's
  end, in text that's widely spaced, tightly kerned, vertical or right to left, and where the
  letters of a ligature share one box. A letter's copy ends a word too, so "Al" is taken from a bold
  "Also" that's listed as "AAllssoo".
- Scripts without case, such as Chinese, Arabic and Thai, have no words, so a short entry is taken
  wherever it occurs.

Text may go along with a secret that's in the same spot:
- A word or a line that's in one box goes whole. If the secret is found in that box, the other layer
  goes with it. So with "Lee" listed, nothing is left of "Paid to Lee 1,250.00 on 9 May" if a second
  layer has the whole line in one box.
- Innocent text goes if it's mostly within the withheld boxes, as the letters of a stamp may be. So
  does the text under a withheld watermark that's no more than twice as high.
- A watermark's letter counts as a copy of the same letter at its center, however large it is. So a
  well covered "Ann Lee" fails under a large "A", and withholding the watermark leaves "nn Lee".
- A real double letter is taken for a copy, if its two boxes overlap and are as close as a copy's.

Overprinted text may be read in a way that nobody would read it:
- "1000" takes a bold "100", which is listed as "110000". And "Jeff" takes the next letter of "Jeff
  from", if its "ff" shares one box.
- Overprinted words are joined across plain text, so "Bob Roy" is taken from "**Bob** paid **Roy**"
  if the bold is printed twice. A phrase that's only found that way spares nothing.

### The report understates what's obscured

"% hidden" counts only opaque blackouts. A word is called "10% hidden" if an opaque blackout has a
tenth of it, even if another with opacity 0.99 is over all the rest.

## What's proved, and what's only tested

A proof covers every input, and a test covers only those that it tries. `stet prove --thorough`
checks the proofs, and `stet test --thorough --scripts` runs the tests.

Here, an **occurrence** is a match in the characters as they're listed, or in what's left once
copies or another layer are left out. That isn't always what a person would read, and no proof
protects a secret that isn't found.

### Proved

These hold for any run that finishes.
- **What's withheld.** The whole page is searched. These are withheld, and nothing else: every
  occurrence of a passage with any accents that follow it, every span, whatever a list takes, any
  second layer that's found beneath those or their copies, and the copies of all of them. Nothing is
  saved unless every passage was found, and a passage that has an occurrence is always found.
- **A list.** Every occurrence of an entry is either wholly withheld or pointed out in the report.
  Which of the two happens is only tested. A list takes nothing but occurrences of its entries, and
  never spares what a passage names, or its copies.
- **What's saved.** The cleaned page has no passages and no withheld characters. It has all the
  other characters, in order and at the same spot, and the blackouts. Nothing in it comes from a
  withheld character or an emptied block's frame. Its JSON reads back as the same page.
- **Where it's saved.** It's saved only where `--cleaned` says. The program first checks that this
  isn't the original, the list or standard output, though both outputs may go to /dev/null.
- **What's printed.** The report is made without the text of the withheld characters, so it can't
  quote them. Of a list, it has only positions and line numbers. Apart from the help, nothing else
  goes to standard output.
- **Context.** A quote is made of just the characters within N of one spot in its block, in order,
  with █ for each that's withheld. That it's the spot that its line names is only tested.
  `--context` changes neither the cleaned page nor the verdict.
- **Cover.** A character counts as covered only if opaque blackouts hide every point inside its box.
  It counts as having no blackout only if none overlaps it, apart from those with opacity 0. If it's
  partly covered, no point that shows is left out of what's measured.
- **The verdict.** PASS means that every withheld character is covered, and that no blackout with an
  opacity above 0 overlaps innocent text. Apart from the help, exit codes 0 and 1 mean that both
  outputs were written, and agree with the report's first line. With 2, neither was written.
- **Proposals.** Every withheld character is wholly inside a proposed rectangle. Each rectangle is
  for a run of them in one block, with no innocent text listed between them. It has no margin, no
  empty strip from side to side, as between two lines, and no gap that's wider than it's high.
- **Flags.** A rectangle that touches the box of innocent text, even at one point, has a FLAGGED
  line under it in the report.

### Only tested

The proofs take these jobs as given:
- Tests check that the report prints the right numbers for a rectangle's box and frame, and for the
  block, character and list line that it points to.
- An angle is turned into a direction that's rounded to nine places, and is exact for quarter turns.
  No other rounding affects whether a box is covered or touched.
- Which spellings count as the same is checked against a model, on random text that has case,
  ligatures, accents, apostrophes, spaces, underscores and dashes. That also checks which characters
  count as accents that follow.
- Whether two characters are close enough to be copies is measured with areas in floating point, and
  checked against a model in whole numbers.
- The characters that are found beneath withheld ones are compared with a count of squares, and with
  separate geometry at random angles. It's only proved that none is taken if every named character
  and copy is over twice as high.
- The repeats that are left out of text that's printed twice are tried on random words with
  ligatures, printed up to three times. They're also tried on embossed names with their printings in
  any order, between layers that misread them.
- The characters that are picked for each layer are tried on random pairs of layers that take turns.
  Apart from the known misses, those have to lose all the letters that they lose when listed whole.

No proof covers these either, but tests check them:
- A list is read correctly, and the right occurrences count as long enough, whole or spared. Those
  choices, the order of the lines that point them out and the entries that aren't on the page are
  compared with a model on random text. Overprinted text is tried on examples.
- `--context` adds each kept line's own quote to its end, with control characters replaced, and
  changes nothing else in the report. That's compared with a model on random text. Which values it
  refuses is tried on examples.
- A list never spares a second layer that the passages alone would withhold.
- There are no false alarms, so a good page is accepted and passes, and a clear rectangle isn't
  flagged. That, and the percentages and positions, are compared with separate, plain geometry on
  random pages, as are the counts and the exit code.
- One proposed rectangle ends and the next begins just where they should.
- The report lists each exposed, covered and obscured character, each flag names the right text, and
  the wording is as shown.
- Standard output is recognized by any of its names, as a file, a pipe, a socket or a terminal.
- Error messages quote no values from the page or the list, and a failed save leaves no partial
  file.

## Speed

A page of 100,000 characters and 5,000 blackouts takes about a second. The time grows with the
number of characters times the number of blackouts and text passages. A watermark across that many
withheld characters takes another second, and 5,000 printings of two texts in one spot take two.
A list of 200 lines adds about 0.2 s, or two seconds if every line occurs at nearly every character.
With that list, two layers take about a second, and a page that's overprinted in every way, three.
`--context 100` adds about 0.2 s and 15 MB of report for every 100,000 lines that it quotes.

## Finding your way in the code

src/main.stet is the command, and each other module begins by saying what it's for. A run goes from
page.stet, which reads the page, to passages.stet and search.stet, which find what the passages and
the list withhold. overprint.stet lists the readings of the page that they search. masked.stet then
takes the withheld text out, and review.stet works out the cleaned page and the report.

A module's tests are beside it, and share the helpers in src/samples.tests. Whole runs are tested in
src/main.tests and src/end_to_end/, and the scripts in test/ try the built program. NOTES.md has the
rules that must always hold, and the finer ones that this page leaves out.
