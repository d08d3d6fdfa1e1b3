# Notes

## Open questions
None.

## Rules that must always hold
1. Shifting the pattern by the reported width or height never changes a crossing, and no narrower or shorter
   repeat exists.
2. Two columns share a frame exactly when they match throughout the repeat.
3. A formula with no derivable repeat is reported as unknown, however regular a sample looks.
4. The crossings and errors are Python's, however a divisor, mask or shift is chosen or a table is built, and in
   whatever order the crossings are run. If Python would raise an error, no repeat is reported, even if the value is
   never read. Code that Python skips raises nothing.
5. A design is said to fit only if it's within every limit. If it's past one, a term is named.
6. A term that's named matters to the cloth. Once what doesn't show is taken out, holding the term at
   its column or row 0 would change a crossing, or leave one that can't be worked out. In a tile that
   wasn't evaluated, it's at least a value that the function uses.
7. The terms that aren't named are within the limit together, and each one that's named would take
   them past it. For frames, the second part may fail if the report says that counting stopped. The
   figure for the other terms is never too low, even then.
8. A parameter that names an axis is never read as the other axis.
9. The designer's file is read, and never run. Nothing that it prints appears in the output, except as quoted code.
10. Unless it raises an error, adding an unread constant of fractions changes only line numbers in a report.
11. A design gets the same repeat, frames, draft and exit code as it would with its tables written out, or with `pass`
    in place of each `print` and `assert`, unless it raises an error or is unknown for a reason that README.md gives.

## Other rules
### Terms and blame
- A term's cycle in the table is the derived one. A value that's never used is listed if it may raise
  an error, since it then lengthens the derived tile.
- Under a limit that's passed, a term answers only for the part of its cycle that shows in the cloth. So in
  `col % 16 % 2`, the `col % 16` brings a cycle of 2.
- The frames that some terms need are the most different columns that they make in the derived tile,
  with the rest held at any one column. A term's "kinds of column" is that figure for it alone. If
  counting takes more than `--max-crossings`, the report says so, and its figures are only upper bounds.
- Where several terms share the blame, the report names as few different cycles as it can find, and in a
  tie keeps the smaller ones. So of cycles of 4 and 7 on a loom of 24 columns, it names the 7.
- Whether a term matters is judged one term at a time, so two terms that cancel each other may both be named.
  Of several that stand in for each other, enough are kept to make the cloth, and the rest are held still.
- A tile that's too large to evaluate gets no verdict, and an error in it isn't found. It gets a warning for each
  limit that it may pass, whose figure leaves out values that are never used.

### Errors
- An error at the top of the file is reported at row 0, column 0, whatever comes after it.
- A zero divisor is an error at each crossing that reaches it, whatever it divides, and only there. So is a negative
  shift in a choice. If several parts of a line would raise at one crossing, any of them may be quoted.
- A constant that's divided by zero is quoted itself, even where it's used as a divisor, a mask, a shift or a size.
  So is the `/` in `1200 / 0`.
- `min` or `max` of a generator that gives nothing at some crossing is reported as a look outside its table.
- An error of a kind that's never followed, such as a name with no value, a call with the wrong arguments, a slice with
  a step of 0 or unpacking the wrong number of items, is unknown even where only some crossings would reach it.
- A negative power or shift is unknown, and so is any shift of 63 or more to the left. A number past 64 bits is unknown
  even in an unread constant, such as `10**20 / 3`.

### Divisors, masks and shifts
- Arithmetic between a choice among constants and one constant is such a choice too, as in `col % (2 * n)`. So is
  `sum`, `len`, `min` or `max` of up to 64 cases of constants. Arithmetic between two choices is worked out.
- A worked-out divisor, mask or shift is the reason given whichever side of it keeps growing, as in
  `12 % col`. A cause inside it that no remainder could mend, such as `col < 4`, has its own reason.

### Fractions
- A constant comes from a fraction if working it out meets one, even if it ends up whole, as
  `YARN["ends"]` or `len(WEIGHTS)` may. In `SETT, ENDS = 24.5, 4`, only `SETT` does.
  At the top, so does whatever is assigned or changed under a `for` or an `if` whose own line meets one.
- A default counts as read only where its parameter is, and code that a constant condition skips reads nothing.

### Tables and calls
- Whether a list is shared is judged when it's changed. So it may be changed again once its other name
  has a new value, its loop has ended, or the helper that it was passed to has returned.
- A list isn't being looped over in `RUN += RUN` or `RUN.extend(reversed(RUN))`, since Python's answer is
  plain. In `RUN.extend(n for n in RUN)` it is.
- `append` and `extend` are followed only as statements of their own. The list has to be reached from a
  name by constant indexes or keys. A dictionary or a set can't be changed.
- A bound or an index counts as constant if it's the same in every case, as `len(MOTIF[row % 4])` may be.
- A generator is also gone through on the spot by `min`, `max`, `in`, `*`, `extend`, `+=` and unpacking,
  and as an arm of `a if test else b` in any such place. Passing it to a helper, or returning it, keeps it.
- Around a number, `int` takes each kind of space that Python's does. Text of over 4,300 digits is unknown, since
  Python refuses it.
- Built-ins and methods take no named arguments. A `*` in a call, a set or an assignment's names is unknown.

### Prints and asserts
- An error in a `print` or an `assert` is looked for only if the design would otherwise get a repeat.
- A `//` or `%` by zero, or a bad index, doesn't count in an assert's message, since Python works that out only once
  the assert has failed.
- An f-string in a `print` or an `assert` may be passed to a helper. One that's written in a helper is unknown, even
  if only a `print` calls that helper.
- A `print` with any named argument but a constant `sep` or `end` is unknown as "the built-in `print`".
  A file's own `print` is a helper like any other.

### The top of the file
- The main block's `else` counts. Any statement at the top that binds `__name__` is the one that's quoted, even after
  the block, and even an import, a `def` or a `for`. One that's never reached, as in the block itself, doesn't count.
- A change that's made through `__builtins__` isn't noticed.

### Long designs
- A change to a list takes a step for every 64 values that are searched for its other holders.
- A design that's too long, and in which two long values meet, is written out once more, with the same limits.
  One value is then copied for each different constant of the other, and not for each of its cases. So an item
  that the threading never selects brings no term there. A loop over a choice of 64 tables or more is then
  followed once for each length, so its items aren't constants, and can't be the index of a change.
