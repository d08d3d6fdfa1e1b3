# Reviews

## 2027-01-09, at 0a97e53
No wrong repeat, frame count or draft was found, and no panic. There are three ways to wait minutes for a
small design, and four smaller bugs, where a design is wrongly refused.

**Tried.** 15,000 drawn designs that mix loops, generators, changes to lists, helpers, prints and asserts,
each with drawn limits. Python agreed with all 12,539 drafts, at negative and distant crossings too, and
raised at all 1,411 reported errors. The rest were unknown, too large or not valid Python. Another 3,000 ran with
`--max-crossings 5`, to look for panics. The quotes were right for 2,800 f-strings with line breaks, accents
and joined parts. By hand: encodings, a file that's cut short, empty or linked, a full disk, odd options, and
the largest tiles, motifs, lift plans and chains of `if`s. Times are for `stet build`, with two to four runs at
once on four cores.

### Bugs, worst first
**1. A few rounds of mixing bits take many minutes.** This crepe comes from a shift register:
```python
def pattern(row, col):
    s = (col * 5 + row * 3) % 128
    for _ in range(10):
        bit = (s ^ s >> 1) & 1
        s = s >> 1 | bit << 6
    return s & 1
```
- Right: 32 columns by 32 rows and 32 frames, in a second or so. The derived tile is only 128 by 128, and
  Python works it out in 0.01 s.
- Seen: that answer after 47 s. With `--frames 8` it had printed nothing after 9 minutes, when I stopped it.
  Five rounds of a 16-bit xorshift on a tile of 256 by 256 took 104 s, with no limit given.

**2. An assert on a running count turns 2 seconds into 4 minutes.**
```python
T = [n * n // 7 % 4 for n in range(2400)]
def pattern(row, col):
    up = down = 0
    for n in range(200):
        lifted = (T[(col + n) % 2400] + row) % 48 < 24
        up += lifted
        down += not lifted
        assert up + down == n + 1
    return up > down
```
- Right: the report in seconds. With `pass` in place of the assert it takes 2.3 s, and Python works out the
  whole tile, asserts and all, in 2.6 s.
- Seen: the right report after 231 s.

**3. Naming the terms of a long chain of `if`s takes minutes.** This writes one line for each of 900 ends,
which is within README.md's limit of about 1,000:
```python
print("def pattern(row, col):")
for k in range(900):
    print(f"    if col % 900 == {k}: return (row + {k * k // 7 % 8}) % 8 < 4")
```
- Right: a report in seconds, since the tile is 900 by 8. It takes 0.3 s with no limit given, and 0.4 s with
  `--frames 4` if `at = col % 900` is written once above the chain.
- Seen: 112 s with `--frames 4`, ending in "Counting stopped at --max-crossings", and 42 s with `--width 50`.
  With 400 lines, `--frames 4` takes 31 s.

**4. A pasted threading with spaces after its commas is unknown.**
```python
T = [int(n) for n in "1, 2, 3, 4, 3, 2".split(",")]
def pattern(row, col):
    return (T[col % len(T)] + row) % 4 < 2
```
- Right: 6 columns by 4 rows and 4 frames, as with the list written out, or with no spaces. README.md allows
  `int` and `split`, and rule 13 in NOTES.md allows unknown only for a reason that README.md gives.
- Seen: exit 3, quoting `int(n)`, with "can't follow a call with these arguments". `int("-1")` does the same.

**5. A `def` under an `if` at the top is reported as missing.**
```python
MIRROR = True
if MIRROR:
    def pattern(row, col): return (row - col) % 4 < 2
else:
    def pattern(row, col): return (row + col) % 4 < 2
```
- Right: unknown, with the place and exit 3, as NOTES.md says of a `def` that's reached inside an `if`.
- Seen: exit 2, with "the file defines no function". With `--function pattern`, it's "the file has no function
  named pattern". That's also said where the arms are `pattern = left` and `pattern = right`.

**6. A zero divisor of `/` counts in the message of an assert that holds.** Above any design that has a repeat:
```python
ENDS, SPARE = 1200, 0
assert SPARE == 0, f"{ENDS / SPARE} ends per spare"
```
- Right: the report with `pass`. Python never works the message out, and NOTES.md says that a zero divisor in it
  doesn't count. With `//` it doesn't.
- Seen: exit 3, quoting `ENDS / SPARE`.

**7. Asserts under one `if` are too large together, though each has a small tile.**
```python
def pattern(row, col):
    if row % 2:
        assert row % 2 == 1
        assert col % 101 != (col + 1) % 101
        assert col % 103 != (col + 1) % 103
        assert col % 107 != (col + 1) % 107
        assert col % 109 != (col + 1) % 109
    return (row + col) % 2
```
- Right: 2 by 2, as with just the first assert, or just the other four. README.md gives each "a tile of its own".
- Seen: exit 3, saying that checking `assert row % 2 == 1` "takes more crossings than --max-crossings allows".

### Known gaps that could hurt, for the owner to decide
README.md or NOTES.md gives each of these, so they aren't counted as bugs.
- **Names that are nearly an axis's are read by position, and a design can wrongly fit.** With `--width 8`,
  `def pattern(ends, picks): return ends % 12 <= picks % 2 * 3 or ends % 12 == 7` is 2 columns by 12 rows, and
  "fits the loom". With `end, pick` it's 12 columns, and too wide. `_col, _row` is turned round too. Only the
  report's first line shows it.
- **A common kind of lift plan is too long.** `THREADING[col % 600] in LIFTS[row % 600]`, with 8 of 16 shafts
  lifted in each row, is unknown. So is `LIFTS[row % 1000][THREADING[col % 2400]]`. Both tiles are well within
  `--max-crossings`.
- **Some everyday prints and asserts still have to be deleted.** Each of these makes the repeat unknown:
  `if row == 0: print(col)`, `assert row >= 0 and col >= 0`, `print(*T)`, and `assert SETT > 0` where `SETT` is 24.5.
- **Taking out the named terms may not be enough.** `col % 10 != 0 or col % 4 == 1` with `--width 3` names
  only `col % 10`. Without that, `col % 4` shows, and it's too wide again.

## 2027-01-09, second review, at 0d6e860
The code is the same as above, so those seven bugs still stand. Again no wrong repeat or frame count was found,
and no panic. There are three more slow cases, and three more wrong refusals.

**Tried.** 8,000 drawn formulas with nested, cancelling and unused terms, each with all three limits, of which
7,804 got a repeat. Python agreed with the repeat and the frames wherever the tile was under 6,000 crossings.
The named cycles and the figure for the others always came to the repeat's size, and with `--max-crossings 1`
no warning was missing or too low. Of 3,000 drawn designs, the 2,777 that got a repeat before the last ticket
(at 682d585) get the same report now. By hand: about 70 small designs in everyday idioms, and 60 large ones,
such as tartans, samplers, spots, dobby plans and fractals. Also Python modules beside the design, `PYTHONPATH`,
an empty environment, a linked command, a pipe, and 30 runs at once. Times are for `stet build`, with up to three
runs at once on four cores.

### Bugs, worst first
**1. A tartan that counts down through its stripes takes 100 seconds.**
```python
WIDTHS = [n * n // 7 % 9 + 2 for n in range(120)]
def colour(n):
    at = n % sum(WIDTHS)
    for stripe, width in enumerate(WIDTHS):
        if at < width:
            return stripe % 2
        at -= width
    return 0
def pattern(row, col):
    return colour(col) if (row + col) % 4 < 2 else colour(row)
```
- Right: 2,548 columns by 2,548 rows and 8 frames, in seconds. The same cloth takes 6 s if the loop counts up,
  with `edge += width` and `if at < edge`. Python works out the whole tile as it's written in 15 s.
- Seen: that answer after 102 s, with no limit given, and after 133 s with `--frames 2`.

**2. An assert that fails late in a loop takes 400 times as long as one that holds.**
```python
def pattern(row, col):
    for end in range(300):
        if col % 300 == end:
            lift = (row + end) % 240
            assert lift + end < 538
            return lift < 120
```
- Right: exit 2, saying that the assert fails at row 180, column 299, within a second or so. Python finds it in
  0.3 s. With `< 539`, which holds, or with `pass`, the report takes 0.2 s.
- Seen: that answer after 80 s.

**3. Naming the terms of 200 scattered spots takes 90 seconds.** This is like bug 3 of the first review, but has
no `if`s, and is far from any limit in README.md. This writes the design:
```python
spots = (f"(col % 400 == {k * 37 % 400} and row % 400 == {k * k % 400})" for k in range(200))
print("def pattern(row, col):\n    return " + " or ".join(spots))
```
- Right: a report in seconds, since the tile is 400 by 400. It takes 0.8 s with no limit given.
- Seen: 91 s with `--frames 8`, ending in "Counting stopped at --max-crossings".

**4. An empty table, or a division by zero at the top, is blamed on a line that's right.**
```python
THREADING = list(range(4, 0))  # The step of -1 was forgotten.
def pattern(row, col):
    return THREADING[col % len(THREADING)] == row % 4
```
- Right: exit 2, with "divides by zero", as README.md says of a design that would raise an error. Python raises
  at every crossing. An empty table does get that answer from `col % 8 % len(THREADING)`.
- Seen: exit 3, saying of `col % len(THREADING)` that "no remainder wraps around" the column. A test in
  src/main.tests expects those words for `col % 0`.
- Likewise, with `BLOCKS = 0` and `SIZE = 24 // BLOCKS` at the top, `return (row + col) % SIZE < 2` gives exit 3,
  with "a divisor, mask or shift that isn't a constant". The line that raises is quoted, with exit 2, once the
  function stops using `SIZE`.

**5. A threading with a mark for an empty dent is unknown, though the mark is skipped.**
```python
THREADING = "1234-4321"
def pattern(row, col):
    shaft = THREADING[col % 9]
    if shaft == "-":
        return False
    return (int(shaft) + row) % 4 < 2
```
- Right: 9 columns by 4 rows and 5 frames, as with `0` for the mark. It uses only what README.md allows, and no
  crossing reaches `int("-")`.
- Seen: exit 3, quoting `int(shaft)`, with "can't follow a call with these arguments". A space does the same.

**6. A column that cancels out, or is inside a remainder, is said not to be wrapped.**
```python
WIDTHS = [4, 6]
def pattern(row, col):
    w = WIDTHS[row % 2]
    return col - col // w * w < 2
```
- Right: 12 columns by 2 rows and 4 frames, as with `col % w < 2`. README.md allows both this way of cancelling
  and a choice among constants as the divisor.
- Seen: exit 3, saying that `WIDTHS[row % 2]` "uses a value that changes with the column", which it doesn't.
- `(col ^ 1) % 6 < 3`, which swaps neighbouring ends and repeats in 6, also gets "no remainder wraps around". With
  `% 8` it has a repeat. Unknown may be fair there, but README.md asks only that the column ends up in a remainder.

### Known gaps that could hurt, for the owner to decide
README.md or NOTES.md gives each of these, so they aren't counted as bugs.
- **A third parameter named `col` isn't the column, and a design can wrongly fit.** With `--width 8`,
  `def pattern(flip=False, row=0, col=0): return (row + col) % 12 < 6` is 1 column by 12 rows on 1 frame, and
  "fits the loom". It's a twill of 12 columns on 12 frames. Only the first line shows that `flip` was taken for
  the column. `pattern(row, phase=0, col=0)` does the same.
- **A dobby plan of bit masks is too long.** `LIFTS[row % 1000] >> THREADING[col % 2400] & 1` is unknown, with
  plain lists of numbers. Yet it's reported in 0.1 s if `row % 1` is added to the shift. Comparing colours' names,
  as in `WARP[col % 1500] == WARP[row % 1500]`, is too long as well.
- **An `if` and `elif` that cover every case need an `else`.** After `if row % 2 == 0: step = 1` and
  `elif row % 2 == 1: step = 3`, `step` is "a name that the file gives no value here". A helper that returns from
  both arms "may not be a number", and adding `else: raise ValueError` is unknown too.
- **A function that's never called can make the repeat unknown,** as `def preview(*, rows=8): pass` does.
- **A large `--max-crossings` can use up the machine's memory.** `col % 10**11 < 7`, with a limit of 10**13, was
  killed after 51 s on a machine of 23 GB, with no message.
