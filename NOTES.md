# Notes

## Open questions
- **Which text format?** SPEC.md names none and gives no sample. The library has a small format of
  its own, which README.md defines. If the office's files are PC-Axis or JSON-stat, the reader and
  the writer have to change, but slicing and footnotes don't.
- **Do the stored files hold the confidential values?** The library assumes that they may: it reads
  both `1234c` and a bare `c`, and writes `c` for either.
- **Who stops a confidential value from being worked out?** The library assumes that the office
  does. It doesn't know which categories are totals, and it doesn't look inside a footnote's text.
- **May a footnote keep a line that its other lines make needless?** It does today. With two
  categories in X, `on "Y"="0" "Z"="0"` stays beside `on "X"="0" "Y"="0"` and `on "X"="1" "Z"="0"`,
  which cover all of its cells. Whether such a line is written can depend on the layout. The cells
  covered are the same either way, and dropping it would take one more search for each line.
- **What should happen to a footnote that takes too long to broaden?** Today the call keeps going,
  since SPEC.md asks for the broadest level and no method is quick for every footnote. README.md has
  the slow cases, and a selection can turn a quick footnote into one. The alternative is a limit on
  the work, past which the call fails, or writes the footnote on the right cells but less broadly.

## Rules that must always hold
1. A confidential value is never written, in a table or in an error message.
2. Zero, missing and confidential cells are never taken for one another.
3. Every value keeps its exact digits, its status marks and its category labels through any slice
   or pivot.
4. Each footnote covers exactly the selected cells that it covered before.
5. A footnote is attached at the broadest level where it still applies.
6. A table is written in dense or sparse form, whichever is shorter.
7. A table whose values don't fit its dimensions, or that was cut short, is refused.

## Other rules
- Names and labels match byte for byte. A dimension needs at least one category, and no name or
  category may be repeated, in a table or in a request. An empty choice is refused.
- A dimension stays in the table even if only one of its categories is selected. Nothing is summed.
- A table may have up to 2^63 - 1 cells, so that positions can be numbered. With no dimensions it
  has one.
- An unknown status mark is refused, since it might be someone else's mark for a secret. So are
  exponents and decimal commas.
- A confidential cell keeps its other marks, and doesn't show whether it was zero or missing.
- Footnotes with the same text are one footnote. One that covers no selected cell is left out.
- "Broadest" means that no `on` line could do without one of its labels, and none is inside
  another. Two lines may overlap.
- "Shorter" counts bytes. The sparse form leaves out whichever cell saves the most, and a tie goes
  to the dense form. Cells count as the same only if they're spelled the same, so `0` isn't `0.0`.
- A sparse table may list a cell that is the same as its fill, and a position may have a sign or
  leading zeros. Neither is ever written.
- A byte order mark, CR LF, indents and blank lines are accepted. Lines are written with LF.
