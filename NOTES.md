# Notes

## Rules that must always hold
1. A confidential value is never written, in a table or in an error message, and no answer or
   refusal depends on what it is.
2. Zero, missing and confidential cells are never taken for one another.
3. Every value keeps its exact digits, its status marks and its category labels through any slice
   or pivot. A grouped cell with one part is written just as that part is.
4. Each cell of an answer has exactly the footnotes and marks that its stored parts have between
   them. Without groups, its one part is the stored cell with the same labels.
5. A group's figure is exactly the sum of its parts, each counted once, and there's no figure if any
   part is missing or confidential.
6. A footnote is attached at the broadest level where it still applies.
7. A table is written in dense or sparse form, whichever is shorter.
8. A table whose values don't fit its dimensions, or that was cut short, is refused.
9. Leaving out empty categories gives the answer of a request for just those that remain. A category
   always remains if, after choosing and adding up, it has a confidential cell or a figure other
   than zero.
10. What a request's groups repeat never takes more than 4 GB of memory.

## Other rules
- Names and labels match byte for byte. A dimension needs at least one category, and no name or
  category may be repeated in a table or a choice. An empty choice is refused.
- Of several faults, the table's is reported first. Then come those of the selection, the layout,
  the names in `leave_out_empty` and the groups, in that order, and `TooLarge` comes last.
- A dimension stays in the table even if it's left with one category or one group.
- A group's label may be empty, or have a carriage return.
- A group's categories are always stored ones, even where another group has the same label.
- A table with no dimensions has one cell.
- An unknown status mark is refused, since it might be someone else's mark for a secret. So are
  exponents and decimal commas.
- Footnotes with the same text are one footnote, which stands where the first of them did.
- "Broadest" means that no `on` line could do without one of its labels, and none is inside
  another. Two lines may overlap, and a line may stay that the others together make needless. Each
  line in turn drops the labels that it can, in the order of the answer's dimensions.
- "Shorter" counts bytes, and a tie goes to the dense form. The sparse form's fill is whichever cell
  saves the most, or of two that tie, the one whose text sorts first. Cells count as the same only
  if they're spelled the same, so `0` isn't `0.0`.
- A sparse table may list a cell that is the same as its fill, and a position may have a sign or
  leading zeros. Neither is ever written.
- A byte order mark, CR LF, indents and blank lines are accepted. Lines are written with LF.
