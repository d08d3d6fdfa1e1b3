# Notes

## Open questions
None.

## Rules that must always hold
1. Shifting the pattern by the reported width or height never changes a crossing.
2. No narrower or shorter repeat exists than the one that's reported.
3. Two columns share a frame only when they match throughout the repeat, and columns that match
   always share one.
4. A formula with no derivable repeat is reported as unknown, however regular a sample looks.
5. The crossings are the ones that Python would give. If Python would raise an error at some
   crossing, no repeat is reported.
6. A design is said to fit only if it's within every limit. If it's past one, a term is named.
7. The designer's file is read, and never run.
8. A term that's named matters to the cloth. Once what doesn't show is taken out, holding the term at
   its column or row 0 would change a crossing, or leave one that can't be worked out. In a tile that
   wasn't evaluated, it's at least a value that the function uses.
9. The terms that aren't named are within the limit together, and each one that's named would take
   them past it. For frames, the second part may fail if the report says that counting stopped. The
   figure for the other terms is never too low, even then.
10. A parameter that names an axis is never read as the other axis.
11. Adding an unread constant of fractions changes only line numbers in a report, unless it would raise
    an error. Then no repeat is reported.
12. However a divisor, mask or shift is chosen, the crossings are the ones that Python gives.
13. A design that builds its tables gets the same repeat, frames and draft as one with those tables
    written out, or else is unknown for a reason that README.md gives.
14. Whenever a repeat is reported, its crossings are those that running the design gives, in any order.
    So a change to a shared list makes the repeat unknown.
15. An error while building a table gives no repeat, even if the table is never read. A round that's
    skipped raises nothing.
16. A design gets the same repeat, frames, draft and exit code as it would with `pass` in place of each
    `print` and `assert`, unless one raises an error, or is unknown for a reason that README.md gives.
17. Nothing that a design prints ever appears in the command's output, except as quoted code.

## Other rules
- The designer gives the loom's limits, and the command has none of its own.
- Python that the command can't follow isn't an error. It's reported as unknown, with the place.
- The thread is on top where Python counts the result as true, so a missing `return` means below.
- Rows and columns count from 0, and the cloth has no edges. So a selvage such as `col < 4` has no
  repeat, and nor does a function that only repeats from column 0 on.
- A column that's always up, or always down, takes a frame like any other.
- The design is what importing the file gives, so an `if __name__ == "__main__":` block doesn't count.
  Any other code at the top of the file, apart from imports, assignments, functions, `if`s, `for` loops,
  asserts, changes to lists and calls by name, makes the repeat unknown, since it could change a table.
  So does a `def` or an import that's reached inside an `if` or a loop. The main block's `else` counts.
- Beside a main block, any statement at the top that binds `__name__` is quoted as unknown, even after the block,
  and even an import, a `def` or a `for`. One that's never reached, as in the main block itself, doesn't count.
- An error in a `print` or an `assert` is looked for only if the design would otherwise get a repeat.
- An assert's message has to be one that can be followed, even if the assert always holds. A zero divisor
  or a bad index in it doesn't count, since Python works it out only once the assert has failed.
- In a `print` or an `assert`, an f-string may be joined to text, repeated, chosen, put in a table or passed
  to a helper. Its letters aren't worked out, so testing, comparing, measuring or cutting it is unknown.
  One that's written in a helper is unknown, even if only a `print` calls that helper.
- A `print` with any named argument but a constant `sep` or `end` is unknown as "the built-in `print`".
  A file's own `print` is a helper like any other.
- Whether a list is shared is judged when it's changed. So it may be changed again once its other name
  has a new value, its loop has ended, or the helper that it was passed to has returned.
- A list isn't being looped over in `RUN += RUN` or `RUN.extend(reversed(RUN))`, since Python's answer is
  plain. In `RUN.extend(n for n in RUN)` it is.
- `append` and `extend` are followed only as statements of their own. The list has to be reached from a
  name by constant indexes or keys. A dictionary or a set can't be changed.
- A bound or an index counts as constant if it's the same in every case, as `len(MOTIF[row % 4])` may be.
- A generator is also gone through on the spot by `min`, `max`, `in`, `*`, `extend`, `+=` and unpacking,
  and as an arm of `a if test else b` in any such place. Passing it to a helper, or returning it, keeps it.
- `min` or `max` of a generator that gives nothing at some crossing is reported as a look outside its table.
- `sum`, `len`, `min` or `max` of up to 64 cases of constants is a choice among constants, so it may be a divisor.
- An error at the top of the file is reported at row 0, column 0, with exit code 2, whatever comes
  after it. An error of a kind that's never followed, such as a slice with a step of 0 or
  unpacking the wrong number of items, makes the repeat unknown, even in a round that only some crossings
  would reach.
- Around a number, `int` takes each kind of space that Python's does. Text of over 4,300 digits is unknown, since
  Python refuses it. So is text with underscores or with digits other than 0 to 9, though Python reads it.
- Built-ins and methods take no named arguments. A `*` in a call, a set or an assignment's names is unknown.
- A term inside a loop or a comprehension is listed once, at its own line, with each of its cycles.
- Arithmetic between a choice among constants and one constant is still such a choice, as in `col % (2 * n)`.
  Arithmetic between two choices is worked out.
- A zero divisor is an error at each crossing that reaches it, whatever it divides, and only there. So is a negative
  shift in a choice. If several parts of a line would raise at one crossing, any of them may be quoted.
- A constant that's divided by zero is quoted itself, even where it's used as a divisor, a mask, a shift or a size.
- A worked-out divisor, mask or shift is the reason given whichever side of it keeps growing, as in
  `12 % col`. A cause inside it that no remainder could mend, such as `col < 4`, keeps its own reason.
- A constant comes from a fraction if working it out meets one, even if it ends up whole, as
  `YARN["ends"]` or `len(WEIGHTS)` may. In `SETT, ENDS = 24.5, 4`, only `SETT` does.
  At the top, so does whatever is assigned or changed under a `for` or an `if` whose own line meets one.
- A default counts as read only where its parameter is, and code that a constant condition skips reads nothing.
- `1200 / 0` at the top makes the repeat unknown, with exit code 3, and the division is quoted.
- Imports and annotations are taken to work and to change nothing. So `import nosuch` and a broken
  annotation aren't noticed, and nor is a change made by an import or through `__builtins__`.
- A table that mixes numbers with `None` or text makes the repeat unknown where its item is compared or
  used as a number.
- Numbers have 64 bits with a sign, so 2**63 and any shift of 63 or more to the left make the repeat
  unknown, even in an unread constant such as `10**20 / 3`. So does a negative power or shift, even
  where Python would raise an error.
- A name with no value, or a call with the wrong arguments, makes the repeat unknown.
- An error in a tile that's too large to evaluate isn't found. Such a tile gets no verdict, only a
  warning for each limit that it may pass. A warning's figure leaves out values that are never used.
- A term's cycle in the table is the derived one. A value that's never used is listed if it may raise
  an error, since it then lengthens the derived tile.
- Under a limit that's passed, a term answers only for the part of its cycle that shows in the cloth
  and, for a length, is left in the smallest repeat. So in `col % 16 % 2`, the `col % 16` brings a cycle of 2.
- The frames that some terms need are the most different columns that they make in the derived tile,
  with the rest held at any one column. A term's "kinds of column" is that figure for it alone. If
  counting takes more than `--max-crossings`, the report says so. Its figures are then only upper
  bounds, and a term may be named that would fit.
- Where several terms share the blame, the report names as few different cycles as it can find, and in a
  tie keeps the smaller ones. So of cycles of 4 and 7 on a loom of 24 columns, it names the 7.
- Whether a term matters is judged on the cloth as it is, one term at a time. So two terms that cancel
  each other both matter, and may be named. The figure for the other terms is about this cloth too, and
  taking a named term out may uncover a cycle that it hid.
- Terms that can't change a crossing are held still before the others are judged. If several stand
  in for each other, enough of them are kept to make the cloth.
- A formula is unknown if, with its names, helpers and branches written out, it has over 2,000,000
  parts or 2,000 levels, or takes over 5,000,000 steps or 1,000 nested steps to write out. About 18
  `if`s in a row that don't return can reach that, and so can 1,000 `elif`s. A change to a list also takes
  a step for every 64 values that are searched for its other holders. Prints and asserts have 5,000,000
  steps of their own, so they never use up the design's.
- A design that's too long, and in which two long values meet, is written out once more, with the same limits.
  One value is then copied for each different constant of the other, and not for each of its cases. So an item
  that the threading never selects brings no term there. A loop over a choice of 64 tables or more is then
  followed once for each length, so its items aren't constants, and can't be the index of a change. A loop that
  goes through all the picks, and looks the threading up in each, may still be too long.
