# Notes

## Open questions
- **What are the loom's limits?** SPEC.md names none. So the designer gives them, as a number of
  frames, a width and a height, and a limit that's left out isn't checked.
- **Which term is at fault when several share the blame?** Cycles of 4 and 7 make a width of 28, and
  dropping either would fit 24. The report names as few different cycles as it can find, and in a tie keeps the
  smaller ones, so here it names the 7.
- **Is Python that the command can't follow an error?** It's reported as unknown, with the place,
  since it's a formula with no derivable repeat.

## Rules that must always hold
1. Shifting the pattern by the reported width or height never changes a crossing.
2. No narrower or shorter repeat exists than the one that's reported.
3. Two columns share a frame only when they match throughout the repeat, and columns that match
   always share one.
4. A formula with no derivable repeat is reported as unknown, however regular a sample looks.
5. The crossings are the ones that Python would give. If Python would raise an error at some
   crossing, no repeat is reported.
6. A design is said to fit only if it's within every limit. If it's past one, a term is named.
7. The designer's file is read, and never run.
