# Notes

## Open questions
- **Should a group's label count as repeated in lines that aren't?** Three labels of 1,000 bytes on
  a million stored `on` lines make 3 GB of text, even with no overlap. The ticket says that all such
  requests are still let through, so a line that goes into just one new line isn't counted, and rule
  13 doesn't cover it. The service's own cap does.
- **Is it acceptable that lines are counted before they're broadened?** A footnote that is stored
  cell by cell, and would be on a few million cells of a large answer, may be refused even if it
  would broaden to a few lines. Broadening first could make a refusal slow, or change today's texts.

## Rules that must always hold
1. A confidential value is never written, in a table or in an error message.
2. Zero, missing and confidential cells are never taken for one another.
3. Every value keeps its exact digits, its status marks and its category labels through any slice
   or pivot. A grouped cell with one part is written just as that part is.
4. Each footnote covers exactly the selected cells that it covered before, and the grouped cells of
   which it covered a part.
5. A footnote is attached at the broadest level where it still applies.
6. A table is written in dense or sparse form, whichever is shorter.
7. A table whose values don't fit its dimensions, or that was cut short, is refused.
8. A group's figure is exactly the sum of its parts, each counted once, and there's no figure if any
   part is missing or confidential.
9. No answer or refusal depends on what a confidential cell holds.
10. A grouped cell has exactly the marks and footnotes that its parts have between them.
11. A category that has a figure other than zero, or a confidential cell, is never left out as
    empty. Only the answer's cells count, after choosing and adding up.
12. Leaving out empty categories gives the answer of a request for just those that remain. So their
    cells have the same values, marks and footnotes as they would have had otherwise.
13. What a request's groups repeat never takes more than 4 GB of memory.

## Other rules
- Names and labels match byte for byte. A dimension needs at least one category, and no name or
  category may be repeated, in a table, a choice or a group. An empty choice is refused.
- A dimension stays in the table even if it's left with one category or one group. Only groups are
  summed.
- A group's label may have up to 1,000 bytes, and no line feed. It may be empty, or have a carriage
  return. A stored label may be longer.
- A group's categories are always stored ones, even where another group has the same label.
- A request without groups is never too large. One with groups is checked for its other faults
  first, and is measured both with its empty categories and without them.
- No request is refused for the time that it takes.
- A footnote or a status mark other than `c` doesn't keep a category from being empty.
- A table may have up to 2^63 - 1 cells, so that positions can be numbered. With no dimensions it
  has one.
- An unknown status mark is refused, since it might be someone else's mark for a secret. So are
  exponents and decimal commas.
- A confidential cell keeps its other marks, and doesn't show whether it was zero or missing.
- The office answers for secrets that could be worked out from stored totals or a footnote's text.
- Footnotes with the same text are one footnote. One that covers no selected cell is left out.
- "Broadest" means that no `on` line could do without one of its labels, and none is inside
  another. Two lines may overlap, and a line may stay that the others together make needless. Each
  line in turn drops the labels that it can, in the order of the answer's dimensions.
- "Shorter" counts bytes. The sparse form leaves out whichever cell saves the most, and a tie goes
  to the dense form. Cells count as the same only if they're spelled the same, so `0` isn't `0.0`.
- A sparse table may list a cell that is the same as its fill, and a position may have a sign or
  leading zeros. Neither is ever written.
- A byte order mark, CR LF, indents and blank lines are accepted. Lines are written with LF.
