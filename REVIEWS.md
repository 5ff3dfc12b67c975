# Reviews

## 2027-01-09, at aa82b6d

One bug. What I tried, all on the built program:
- About 80,000 random pages with lists, odd Unicode, overprinting, and extreme frames and angles.
  None panicked. `--context` added the right quotes and changed nothing else, the cleaned page
  lacked just what the report withheld, and adopting the proposals left nothing exposed.
- Bad values of `--context`, control characters in quotes, lists with a byte order mark or other
  line endings, and JSON that's cut short or has a repeated key. No message quoted a secret.
- Links, pipes, a closed standard output, and a cleaned page fed back in. Nothing was overwritten.
- 100,000 characters with 5,000 blackouts and a watermark or a 10,000-line list: under 3 s. The
  slowest was 25 s, with a block for each character in random order and 40% of them withheld.

### Bug: a secret is released if a scan's two text layers are listed in turn

The page says "4412 5678 9012", with a second layer that has a word to a box. Its blocks are in
order of position, so each word is followed by its twin.

```sh
python3 - > page.json <<'END'
import json
blocks = []
for word, x in [("4412", 72), ("5678", 102), ("9012", 132)]:
    letters = [{"text": c, "box": [6 * i, 0, 6 * i + 6, 10]} for i, c in enumerate(word)]
    for characters in (letters, [{"text": word, "box": [0, 0, 24, 10]}]):
        blocks.append({"frame": {"x": x, "y": 100}, "characters": characters})
print(json.dumps({"blocks": blocks, "blackouts": [], "withhold": []}))
END
echo '4412 5678 9012' > list.txt
tmp/main page.json --cleaned clean.json --list list.txt
```

**The right answer** is FAIL, with all 15 characters removed. Each layer spells the entry exactly,
in reading order, and README.md says that a long entry is "withheld wherever it occurs". The same
six blocks do all go if one layer is listed after the other. README.md calls finding other printings
a guess, but this isn't among its known misses, and here not even one printing is found.

**The program** prints PASS, "Withheld characters: 0" and "Not on the page: line 1", and exits with
0. The cleaned page has the whole number in both layers. Likewise:
- As a passage, it's refused with "isn't on the page". If the number is also printed once plainly
  under a blackout, the page passes, and the layered one is released with no warning at all.
- With a blackout over it, the page fails, but the report quotes each group as innocent text, and
  the cleaned page still has them.
- "Flat 2 4 High Road Leeds" is missed on three lines, each followed by its twin in one box. So is
  "Bob Roy" where each letter is followed by a layer's capital, as in "BBoObB  RRoOyY".

### Gaps for the owner to decide

I saw each of these. They follow the written rules, but could hurt a user.

A secret is released:
1. **Removing one entry can put another together.** With "John Smith" and "Paul" listed, "Dear John
   Paul Smith" is cleaned to "Dear John  Smith", and the report says that "John Smith" isn't on the
   page. Checking the cleaned page against the same list then finds it.
2. **A name that wraps in a table cell is missed** if the page is listed by rows, as "Ann Lee" is in
   "Paid to Ann   40.00" and then "Lee". If it's found elsewhere, the report says nothing.
3. **Other spellings** are as silent once one is found: "MUELLER" for "Müller", "J Roy" for
   "J. Roy", and "60.16.13" or "60/16/13" for "60-16-13".
4. **A drop shadow**, 1 right and 1 down at height 10, leaves a listed "Bill" as "BBiillll" if it's
   printed a letter at a time. Of a second layer that's under half as high, or has a whole line in
   one box, any misread text stays too.
5. **A list with only CR between lines, or in UTF-16 with no byte order mark,** is accepted and
   finds nothing. The page passes, and "Not on the page" is the only sign.
6. **A quote stops at the end of its block, but words and phrases don't.** "Mrs" and "Lee" in
   touching blocks give `inside a word: "Lee"`. And `keep: Lee Street` spares "Name: Mrs Lee" if the
   next line is "Street: 4 High Road". Both are pointed out.

Innocent text is lost, and the report gives only its position:

7. **A long entry matches across words.** "Sandra", "Easton" and "Martin" turn "Our fees and rates
   apply to at least one smart investor" into "Our feetes apply to at le svestor". "김민수" takes
   "김민숙", who is someone else.
8. **A short entry is taken from a word that seems to end early.** "Don" is taken from "don't".
   "Ann" is taken from "annual" if the boxes fit the ink, or if it's printed three times a letter at
   a time. There "Lee" is also taken from "sleep" and "Leeds".
9. **A stamp over a withheld name goes with it,** as "COPY" does when it's the same height.

## 2027-01-09, at bc976b1

Two more bugs, which both release a secret in overprinted text. The code is the same as at the last
review, so its bug and gaps are still open. What I tried, all on the built program:
- Nine names in Helvetica's widths and a narrower font's, overprinted in 13 patterns by letter, word
  and line. Also bold text together with a second layer, and watermarks centered on a letter.
- 6,000 random pages, each run again turned and moved far off, with a block for each character, with
  its blackouts shuffled, doubled or cut in two, and with its list reversed and doubled. Nothing
  changed but a few percentages, by 0.1.
- Numbers with exponents or 60 decimal places, spans at the limits of an integer, passages of two
  kinds at once, and options that are empty, joined by `=` or out of order. None was misread.
- Eight runs saving one file at once, 60 runs sent a signal near their end, and a full standard
  output. The cleaned page was always whole.
- Scribbles and hatching of up to 5,000 strokes, 5,000 strips over one line (9 s), a million
  characters (5 s), and a list of a million lines (11 s). None panicked.

This makes the pages for both bugs:

```sh
python3 - <<'END'
import json
def block(text, widths, shifts):
    characters, x = [], 0
    for c, width in zip(text, widths):
        for dx, dy in shifts:
            box = [round(edge, 4) for edge in (x + dx, dy, x + width + dx, 10 + dy)]
            characters.append({"text": c, "box": box})
        x += width
    return {"frame": {"x": 72, "y": 100}, "characters": characters}
def save(name, *blocks):
    with open(name, "w") as file:
        json.dump({"blocks": blocks, "blackouts": [], "withhold": []}, file)
save("1.json", block("Bob R0y", [6] * 7, [(0, 0)]), block("Bob Roy", [6] * 7, [(0, 0), (0.3, 0)]))
helvetica = [6.67, 2.22, 2.22, 2.22, 2.78, 6.67, 8.33, 2.22, 2.78, 5.56]
save("2.json", block("Bill Smith", helvetica, [(-0.5, -0.5), (0.5, 0.5), (0, 0)]))
END
printf 'Bob Roy\nBill Smith\n' > list.txt
tmp/main 1.json --cleaned clean1.json --list list.txt
tmp/main 2.json --cleaned clean2.json --list list.txt
```

### Bug 1: a bold name is released if a misread second layer is listed before it

In 1.json, block 1 is a scan's layer that reads "Bob R0y". Block 2 is "Bob Roy" in the same spot, in
bold that's printed a letter at a time, 0.3 apart. Each is listed whole, so this isn't the last
review's bug: no other text is in the middle of the name.

**The right answer** is FAIL, with all 21 characters removed. NOTES.md says that "Bob" is found in
bold "BBoobb", and README.md that a second layer goes too, though it reads differently. All 21 do go
if the two blocks are swapped. The name is also found if block 1 is left out, or block 2 isn't bold.

**The program** prints PASS, "Withheld characters: 0" and "Not on the page" for both lines, and
exits with 0. The cleaned page has "Bob R0y" and "BBoobb  RRooyy". Likewise:
- As a passage, it's refused with "isn't on the page". If the name is also printed once plainly
  under a blackout, the page passes, and the bold one is released with no warning at all.
- With a blackout over it, the page fails, but the report quotes both blocks as innocent text, and
  the cleaned page still has them.
- One letter in common is enough. A bold "12045678" is missed over a form's "00000000".

### Bug 2: an embossed or outlined name is released if its middle printing is listed last

In 2.json, each letter of "Bill Smith" is printed half a point up and left, then half a point down
and right, and then in its own spot, at height 10.

**The right answer** is FAIL, with all 30 characters removed. By README.md's rule, both outer
printings are copies of the middle one, and a span on the first "i" does take all three. NOTES.md
says that a passage is also looked for with the copies left out, which leaves "Bill Smith". The same
30 boxes all go if the middle printing is listed first or second. The outer two alone would be the
drop shadow of gap 4, but here no printing is more than 0.71 from the letter.

**The program** prints PASS, "Withheld characters: 0" and "Not on the page" for both lines, and
exits with 0. The cleaned page has "BBBiiillllll   SSSmmmiiittthhh". Likewise:
- As a passage that's also printed once plainly under a blackout, it's released with no warning.
- It's missed with an outline, of four printings half a point off diagonally and then the middle.
- "Jill Ann Willis" is missed even if it's embossed a word at a time.

### More gaps for the owner to decide

I saw each of these. They follow the written rules, but could hurt a user.

A secret is released:

10. **A name that's typed on a form's underscores** is missed if the characters are listed from left
    to right, as `_B_o_b_ _R_o_y`.
11. **A glyph with empty text hides the name that it's in,** as an unrecognized "ff" does in
    "Jeffrey". If the name is found elsewhere, the page passes with no warning.
12. **A narrow double letter that stands alone is read as one.** "Henry Ford II" is missed with its
    I's 2.28 wide and 11.5 high, if each letter is printed three times, 0.6 apart.
13. **A list that's pasted from a spreadsheet or an email** is accepted, but `"Smith, John"` in
    quotes, `Ann Lee,` and `- Bob Roy` don't find those names. "Not on the page" is the only sign.

Innocent text is lost, or the report misleads:

14. **A second layer with a line to a box takes the whole line,** from both layers. With "Lee"
    listed, nothing is left of "Paid to Lee 1,250.00 on 9 May", and the proposals aren't flagged.
15. **Numbers are taken out of dates and amounts.** The sort code "20-27-01" turns "2027-01-09" into
    "-09", and "500" is taken from "1 500" and "2'500".
16. **A watermark's letter counts as a copy of the same letter at its center,** however large it is.
    So a well covered "Ann Lee" fails under a 72-high "A", which gets a proposal of its own. And
    withholding the watermark leaves "nn Lee".
17. **A word is called "10% hidden"** if an opaque blackout has a tenth of it, though another with
    opacity 0.99 is over all the rest.
