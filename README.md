# Do the Black Boxes Cover

`blackboxes` checks a page's blackouts before it's released. It reports withheld characters that
still show, even by a sliver, withheld text that's still present under the blackouts, and innocent
text that they obscure. It proposes tidy rectangles, and writes a cleaned page without the withheld
characters.

    stet build -o tmp/blackboxes
    tmp/blackboxes examples/letter.json --cleaned tmp/clean.json > tmp/report.txt

The report goes to standard output. For that example, it's:

    FAIL
    Withheld characters: 16 (8 covered, 8 exposed)
    Innocent characters obscured: 1
    Proposed rectangles: 3 (1 flagged)

    Withheld but exposed (removed from the cleaned page):
      block 1, character 9: 8.3% shows, within x 122.5 to 123, y 100 to 110
      block 2, characters 7-9: 3.6% shows, within x 110.1622 to 125.9693, y 137.1738 to 138
      block 3, characters 5-8: all shows through a blackout that isn't opaque

    Covered but still present underneath (removed from the cleaned page):
      block 1, characters 5-8
      block 1, characters 10-11
      block 2, characters 5-6

    Innocent but obscured (kept in the cleaned page):
      block 1, character 12: "," is 50% hidden

    Proposed rectangles:
      block 1, characters 5-11: box [24, 0, 66, 10] in frame x 72, y 100, angle 0
        FLAGGED: meets the edge of "," at block 1, character 12
      block 2, characters 5-9: box [24, 0, 54, 10] in frame x 72, y 140, angle -3
      block 3, characters 5-8: box [24, 0, 48, 10] in frame x 300, y 100, angle 90

| Exit code | Meaning |
|-|-|
| 0 | PASS: every withheld character is covered, and no innocent text is obscured |
| 1 | FAIL: the blackouts fall short of that. The cleaned page is still written |
| 2 | The page, the list or the command line is wrong, or a passage wasn't found. Nothing is written |
| 3 | The cleaned page or the report couldn't be written |

Release the cleaned page and never the original, even after a PASS. Keep the report private: it
quotes obscured text that nobody listed, which may be a secret that was forgotten. So a `--cleaned`
that leads to the same place as standard output is refused, unless that's /dev/null.

A PASS only judges the occurrences that were found. One that's spelled another way, or printed twice
with too large a shift, stays in the cleaned page. The known cases are listed below.

## The page description

```json
{
  "blocks": [
    {
      "frame": {"x": 72, "y": 100, "angle": 0},
      "characters": [{"text": "A", "box": [0, 0, 6, 10]}, {"text": "l", "box": [6, 0, 9, 10]}]
    }
  ],
  "blackouts": [{"box": [71, 99, 82, 111], "opacity": 1}],
  "withhold": [{"text": "Al"}, {"span": {"block": 1, "first": 1, "last": 2}}]
}
```

- A **box** is `[left, top, right, bottom]`, with x to the right and y down. It must have some area.
- A block or a blackout may have a **frame**. Its boxes are then measured from (`x`, `y`) on the
  page, and turned clockwise about that point by `angle` degrees, from -360 to 360.
- Numbers have at most four decimal places, and coordinates are from -100,000 to 100,000.
- **Opacity** is from 0 to 1, and is 1 if it's left out. Only 1 hides anything.
- A **text** passage withholds every occurrence, ignoring case, spaces, underscores, dashes, accents
  and apostrophes. So "Müller" finds "MULLER" and "M¨uller", "O'Brien" finds "OBRIEN", and "Bob"
  finds `_B_o_b_` on a form. It may run from one block into the next, so list blocks and characters
  in reading order.
- **Other spellings have to be listed as passages of their own.** These don't match: "MUELLER" for
  "Müller", "ø" for "o" or "ł" for "l", dots in a number, another script's digits, a separate ˆ, ˇ
  or ʻ, and a control character or an Arabic tatweel inside a word.
- A **span** withholds a range of one block's characters, counted from 1 as they are in the report.

The cleaned page has the same format. Its `withhold` is empty, and its blackouts are unchanged. A
block with no characters left keeps its place, but its frame is x 0, y 0, angle 0. The gaps and the
blackouts still show where text was removed, and how wide it was.

The proposed rectangles are only in the report, since their widths could spell out a name. To adopt
one, copy its frame and box into `blackouts`. That releases its width, so if each character has a
rectangle to itself, draw one over them all.

## A customer's list of secrets

`--list FILE` checks any page against a list, and adds to what the page's own passages withhold. The
list is UTF-8 text with one entry to a line. A line ends with LF, CR LF or CR. Blank lines are
skipped, and so is a byte order mark at the start of any line.

    Ann
    Lee
    60-16-13
    Bob Roy
    keep: Lee Street

- An **entry** is looked for as a text passage is, but needn't be on the page. One with six or more
  letters and digits is withheld wherever it occurs, even inside an IBAN. A shorter one is withheld
  only where it's whole: no word runs on into its start or out of its end.
- A line that begins `keep:` is a **phrase to spare**, which has to be whole however long it is. It
  spares an entry's occurrence that's entirely within it. Those characters still go if a passage,
  another occurrence, a copy or a second layer withholds them.
- The run is refused if the list can't be read, has no entries, has a line with nothing to look for,
  or would be overwritten by `--cleaned`. It's also refused if a line has U+2028, U+2029 or any
  control character but a tab, as a list in UTF-16 does. With a list, no option may be given twice.

The report gains a fifth line, `Listed but kept: N`, and ends with up to two more sections. They
give the list's lines by number, from 1, and neither changes the verdict. So **check them even after
a PASS**: the first has every occurrence that's wholly or partly still in the cleaned page, and the
second may show an entry that was mistyped.

    Listed but kept (check each):
      block 2, character 7: line 1, inside a word
      block 3, character 11: line 2, spared by line 5

    Not on the page:
      line 4

**To see the text around each one,** add `--context N`, where N is a whole number from 1 to 100. Any
other value is refused, and so is `--context` without `--list`. Each line of the first section then
ends with a quote, from N characters before the one that it names to N after. Nothing else changes.
With `--context 9`:

    Listed but kept (check each):
      block 1, character 6: line 1, inside a word: "Your annual fee"
      block 2, character 8: line 2, inside a word: "Ref MrsLee"
      block 3, character 8: line 2, spared by line 5: "███, 4 Lee Street"

Characters are counted as they are in the rest of the report, so a space, a copy or a ligature is
one. A quote stops at the ends of its block, isn't trimmed, and doesn't mark where it's cut off.
It's spelled as the page has it, except that a control character is shown as �, and **a withheld
character as █**. It may well show a secret that the list kept, so keep the report private.

**A word runs on** from one letter that has case to another, from a digit to a digit, and through a
point or comma between digits. Accents are passed over, and anything else ends it. So "Ann's",
"ann_fee", "x4412" and Chinese names are found, while "annual" and "4412.00" are kept. From one
character to the next, in any block, it runs on only if the middle of the first's right edge is no
farther from the middle of the second's left edge than a tenth of the smaller height. This is a
guess:
- It keeps a short secret that touches another word or number, as in "MrLee", "Anns", "4412,5678" or
  the last digits of an unspaced card number. The report points those out.
- It takes part of an innocent word that seems to end early. That happens at a hyphen or a line's
  end, in text that's widely spaced, tightly kerned, vertical or right to left, and where the
  letters of a ligature share one box. A letter's copy ends a word too, so "Al" is taken from a bold
  "Also" that's listed as "AAllssoo".
- Scripts without case, such as Chinese, Arabic and Thai, have no words, so a short entry is taken
  wherever it occurs. And since spaces are ignored, "Ann" is whole in "an N".

## What else is withheld

A page may print a secret more than once in one spot. Finding the other printings is a guess, so
check the report and the cleaned page. A box's height is its bottom less its top, in its own frame.

**Copies** of a withheld character are withheld too, and so are copies of those. A copy has the same
text and an overlapping box. Either the two share more than half of each box, or their centers are
no farther apart than a tenth of the smaller height.
- It misses a printing that's shifted by the letter's whole width, or by both half of its width and
  over a tenth of its height. A name that's printed so, a letter at a time, may not be found at all.
- It takes a real double letter for a copy, if the two boxes overlap and are that close.

**A second layer**, such as a scan's, may read differently. So once the named characters and their
copies are known, any other character is withheld if more than half of its box is within their boxes
together. Only boxes that are at most twice as high as it count, so withholding a watermark spares
the text beneath. Its copies go too, but it brings in nothing else.
- It misses a box that's half outside or more, such as a whole line in one box, or "Lee-Smith" when
  only "Lee" is withheld. It also misses a layer that's under half as high.
- It takes innocent text that's mostly in the same spot, such as letters of a stamp, or the text
  under a withheld watermark that's no more than twice as high. A word in one box goes whole.

**Layers that take turns** in the listing, by line, word or letter, are each searched by themselves.
Two characters share a spot if one's center is inside the other's box, and neither is over twice as
high. One layer has the first character that's listed at each spot, and the other has the last of
the rest. A character that has its spot to itself could belong to either, so each layer is searched
both with and without all such characters.
- It misses layers that are shifted by half a character or more, or where one is over twice as high
  as the other.
- Of three or more layers, one in the middle is only found if it's listed whole. If that one is
  printed twice a word at a time, it also needs a block to itself.
- It misses a secret if the layers change order in the middle of it and both orders have a
  misreading, or if each layer has a character there that the other lacks.
- It joins overprinted words across plain text, so "Bob Roy" is taken from "**Bob** paid **Roy**"
  if the bold is printed twice. A phrase that's only found that way spares nothing.

## What's proved, and what's only tested

Here, an **occurrence** is a match in the characters as they're listed, or in what's left once
copies or another layer are left out. That isn't always what a person would read. If other text is
listed in the middle of a secret, such as another column or a layer that wasn't recognized, the
secret isn't found, and no proof protects it.
**Innocent text** is any character that isn't withheld and isn't white space.

Proved, for any run that finishes:
- **What's withheld.** The whole page is searched. These are withheld, and nothing else: every
  occurrence of a passage with any accents that follow it, every span, whatever a list takes, any
  second layer that's found beneath those or their copies, and the copies of all of them. Nothing is
  saved unless every passage was found, and a passage that has an occurrence is always found.
- **A list.** Every occurrence of an entry is either wholly withheld or pointed out in the report.
  Which of the two happens is only tested. A list takes nothing but occurrences of its entries, and
  never spares what a passage names, or its copies.
- **What's saved.** The cleaned page has no passages and no withheld characters. It has all the
  other characters, in order and at the same spot, and the blackouts. Nothing in it comes from a
  withheld character or an emptied block's frame. Its JSON reads back as the same page.
- **Where it's saved.** It's saved only where `--cleaned` says. The program first checks that this
  isn't the original, the list or standard output, though both outputs may go to /dev/null.
- **What's printed.** The report is made without the text of the withheld characters, so it can't
  quote them. Of a list, it has only positions and line numbers. Apart from the help, nothing else
  goes to standard output.
- **Context.** A quote is made of just the characters within N of one spot in its block, in order,
  with █ for each that's withheld. That it's the spot that its line names is only tested.
  `--context` changes neither the cleaned page nor the verdict.
- **Cover.** A character counts as covered only if opaque blackouts hide every point inside its box.
  It counts as having no blackout only if none overlaps it, apart from those with opacity 0. If it's
  partly covered, no point that shows is left out of what's measured.
- **The verdict.** PASS means that every withheld character is covered, and that no blackout with an
  opacity above 0 overlaps innocent text. Apart from the help, exit codes 0 and 1 mean that both
  outputs were written, and agree with the report's first line. With 2, neither was written.
- **Proposals.** Every withheld character is wholly inside a proposed rectangle. Each rectangle is
  for a run of them in one block, with no innocent text listed between them. It has no margin, no
  empty strip from side to side, as between two lines, and no gap that's wider than it's high.
- **Flags.** A rectangle that touches the box of innocent text, even at one point, has a FLAGGED
  line under it in the report.

The proofs take these as given, and they're only tested:
- Printing the right numbers in the report: a rectangle's box and frame, and the block, character
  and list line that it points to.
- Turning an angle into a direction. It's rounded to nine places, and exact for quarter turns. No
  other rounding affects whether a box is covered or touched.
- Which spellings count as the same: case, ligatures, accents, apostrophes, spaces, underscores and
  dashes. The search is compared with a model on random text that has all of them, which also checks
  which characters count as accents that follow.
- Measuring whether two characters are close enough to be copies. Areas are in floating point.
- Finding the characters that are beneath withheld ones. That's compared with a count of squares,
  and with separate geometry at random angles. It's only proved that none is taken if every named
  character and copy is over twice as high.
- Picking the repeats to leave out, when text that's printed twice is searched again without them.
  That's tried on random words with ligatures, printed up to three times, and on embossed names with
  their printings in any order, between layers that misread them.
- Picking the characters of each layer. Random pairs of layers that take turns, within the limits
  above, are checked to lose all the letters that they lose when they're listed whole.

Also only tested:
- Reading a list, and which of its occurrences are long enough, whole or spared. Those choices, the
  order of the lines that point them out and the entries that aren't on the page are compared with a
  model on random text. Overprinted text is tried on examples.
- That `--context` adds each kept line's own quote to its end, with control characters replaced, and
  changes nothing else in the report. That's compared with a model on random text. Which values it
  refuses is tried on examples.
- That a list never spares a second layer that the passages alone would withhold.
- That there are no false alarms, so a good page is accepted and passes, and a clear rectangle isn't
  flagged. That, and the percentages and positions, are compared with separate, plain geometry on
  random pages, as are the counts and the exit code.
- Exactly where one proposed rectangle ends and the next begins.
- The rest of the report: that it lists each exposed, covered and obscured character, which text a
  flag names, and all the wording.
- That standard output is recognized by any of its names, as a file, a pipe, a socket or a terminal.
- That error messages quote no values from the page or the list, and that a failed save leaves no
  partial file.

A page of 100,000 characters and 5,000 blackouts takes about a second. The time grows with the
number of characters times the number of blackouts and text passages. A watermark across that many
withheld characters takes another second, and 5,000 printings of two texts in one spot take two.
A list of 200 lines adds about 0.2 s, or two seconds if every line occurs at nearly every character.
With that list, two layers take about a second, and a page that's overprinted in every way, three.
`--context 100` adds about 0.2 s and 15 MB of report for every 100,000 lines that it quotes.
