# Notes

## Open questions
- **Which text format?** SPEC.md names none and gives no sample. The library has a small format of
  its own, which README.md defines. If the office's files are PC-Axis or JSON-stat, the reader and
  the writer have to change, but slicing and footnotes don't.
- **Do the stored files hold the confidential values?** The library assumes that they may: it reads
  both `1234c` and a bare `c`, and writes `c` for either.
- **Who stops a confidential value from being worked out?** The library assumes that the office
  does. It doesn't know which categories are totals, and it doesn't look inside a footnote's text.

## Rules that must always hold
1. A confidential value is never written, in a table or in an error message.
2. Zero, missing and confidential cells are never taken for one another.
3. Every value keeps its exact digits, its status marks and its category labels through any slice
   or pivot.
4. Each footnote covers exactly the selected cells that it covered before.
5. A footnote is attached at the broadest level where it still applies.
6. A table is written in dense or sparse form, whichever is shorter.
7. A table whose values don't fit its dimensions, or that was cut short, is refused.
