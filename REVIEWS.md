# Reviews

## 2027-01-09, at aa82b6d

One bug. What I tried, all on the built program:
- About 80,000 random pages with lists, odd Unicode, overprinting, and extreme frames and angles.
  None panicked. `--context` added the right quotes and changed nothing else, the cleaned page
  lacked just what the report withheld, and adopting the proposals left nothing exposed.
- Bad values of `--context`, control characters in quotes, lists with a byte order mark or other
  line endings, and JSON that's cut short or has a repeated key. No message quoted a secret.
- Links, pipes, a closed standard output, and a cleaned page fed back in. Nothing was overwritten.
- 100,000 characters with 5,000 blackouts and a watermark or a 10,000-line list: under 3 s. The
  slowest was 25 s, with a block for each character in random order and 40% of them withheld.

### Bug: a secret is released if a scan's two text layers are listed in turn

The page says "4412 5678 9012", with a second layer that has a word to a box. Its blocks are in
order of position, so each word is followed by its twin.

```sh
python3 - > page.json <<'END'
import json
blocks = []
for word, x in [("4412", 72), ("5678", 102), ("9012", 132)]:
    letters = [{"text": c, "box": [6 * i, 0, 6 * i + 6, 10]} for i, c in enumerate(word)]
    for characters in (letters, [{"text": word, "box": [0, 0, 24, 10]}]):
        blocks.append({"frame": {"x": x, "y": 100}, "characters": characters})
print(json.dumps({"blocks": blocks, "blackouts": [], "withhold": []}))
END
echo '4412 5678 9012' > list.txt
tmp/main page.json --cleaned clean.json --list list.txt
```

**The right answer** is FAIL, with all 15 characters removed. Each layer spells the entry exactly,
in reading order, and README.md says that a long entry is "withheld wherever it occurs". The same
six blocks do all go if one layer is listed after the other. README.md calls finding other printings
a guess, but this isn't among its known misses, and here not even one printing is found.

**The program** prints PASS, "Withheld characters: 0" and "Not on the page: line 1", and exits with
0. The cleaned page has the whole number in both layers. Likewise:
- As a passage, it's refused with "isn't on the page". If the number is also printed once plainly
  under a blackout, the page passes, and the layered one is released with no warning at all.
- With a blackout over it, the page fails, but the report quotes each group as innocent text, and
  the cleaned page still has them.
- "Flat 2 4 High Road Leeds" is missed on three lines, each followed by its twin in one box. So is
  "Bob Roy" where each letter is followed by a layer's capital, as in "BBoObB  RRoOyY".

### Gaps for the owner to decide

I saw each of these. They follow the written rules, but could hurt a user.

A secret is released:
1. **Removing one entry can put another together.** With "John Smith" and "Paul" listed, "Dear John
   Paul Smith" is cleaned to "Dear John  Smith", and the report says that "John Smith" isn't on the
   page. Checking the cleaned page against the same list then finds it.
2. **A name that wraps in a table cell is missed** if the page is listed by rows, as "Ann Lee" is in
   "Paid to Ann   40.00" and then "Lee". If it's found elsewhere, the report says nothing.
3. **Other spellings** are as silent once one is found: "MUELLER" for "Müller", "J Roy" for
   "J. Roy", and "60.16.13" or "60/16/13" for "60-16-13".
4. **A drop shadow**, 1 right and 1 down at height 10, leaves a listed "Bill" as "BBiillll" if it's
   printed a letter at a time. Of a second layer that's under half as high, or has a whole line in
   one box, any misread text stays too.
5. **A list with only CR between lines, or in UTF-16 with no byte order mark,** is accepted and
   finds nothing. The page passes, and "Not on the page" is the only sign.
6. **A quote stops at the end of its block, but words and phrases don't.** "Mrs" and "Lee" in
   touching blocks give `inside a word: "Lee"`. And `keep: Lee Street` spares "Name: Mrs Lee" if the
   next line is "Street: 4 High Road". Both are pointed out.

Innocent text is lost, and the report gives only its position:

7. **A long entry matches across words.** "Sandra", "Easton" and "Martin" turn "Our fees and rates
   apply to at least one smart investor" into "Our feetes apply to at le svestor". "김민수" takes
   "김민숙", who is someone else.
8. **A short entry is taken from a word that seems to end early.** "Don" is taken from "don't".
   "Ann" is taken from "annual" if the boxes fit the ink, or if it's printed three times a letter at
   a time. There "Lee" is also taken from "sleep" and "Leeds".
9. **A stamp over a withheld name goes with it,** as "COPY" does when it's the same height.
