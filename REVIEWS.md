# Reviews

## 2027-01-07, at 41fea60: leaving out empty categories
**No wrong answer, leak or panic was found.** One call took five minutes, in a gap that the owner
has accepted before, so it's listed below and isn't counted as a bug.

### What was tried
All of it went through the Rust library.
- 100,000 drawn requests against a model written for this review, mixing choices, layouts,
  overlapping groups and leaving out, with odd labels, sums that cancel and figures of 73 digits.
  17,000 lost a category. Headings and values matched byte for byte, footnotes covered the right
  cells with no needless label, and each answer came back unchanged when it was fed in again.
- Tables of 2^63 - 1 cells, 5 million values, 100,000 dimensions or 300,000 footnotes, and a total
  beside 400,000 parts in each of two dimensions. None took 3 seconds.
- Sixteen threads at once for two million calls, with no growth in memory. A file cut short at each
  byte, two tables in one text, odd positions, and group labels on each side of 1,000 bytes.

### For the owner to decide
README.md or NOTES.md names each of these gaps. Each was tried, and could hurt a user.

1. **A slow footnote needs only four dimensions, and leaving out can set it off.** This prints a
   table of 213 KB, whose last month, reporter and partner are empty.

   ```python
   print('table "Trade"')
   sizes = {"Month": 24, "Reporter": 200, "Partner": 200, "Product": 5000}
   for name, size in sizes.items():
       print(f'row "{name}":', *(f'"{i}"' for i in range(size)))
   print('note "Estimated."')
   for product, name in enumerate(["Month", "Reporter", "Partner"]):
       for i in range(sizes[name] - 1):
           print(f'on "{name}"="{i}" "Product"="{product}"')
   for product in range(3, 5000):
       print(f'on "Product"="{product}"')
   cells = (((i % 23 * 200 + i % 199) * 200 + i % 199) * 5000 + i for i in range(5000))
   print("sparse 0", *(f"{at}=1" for at in sorted(cells)), "end")
   ```

   With no flags, the small caller takes 6 ms. With `--leave-out-empty Month --leave-out-empty
   Reporter --leave-out-empty Partner` it takes **5 minutes**, and so it does if the same categories
   are chosen with `--keep`. The answer is right: 5,000 listed cells, and the footnote on the whole
   table. A table like it without Month takes 14 seconds.

   The footnote was built to be slow, and it's settled that a slow footnote keeps going. But
   README.md warned only of 7 seconds, or of 30 dimensions, and a limit on a request's size won't
   stop one that is just three names. Is that still acceptable?
2. **`0c` keeps its category, against the ticket's "whatever their status marks".** With the
   categories a, b, c and d and the values `900 .. 0c 1`, only b goes. This is the open question in
   NOTES.md. I'd keep it, since the ticket's words would show which secrets are zero.
3. **One missing part can remove a group that has real figures.** In the same table, group a and b
   as "AB" and d as "D", and leave out the empty ones. "AB" adds up to `..`, so it goes, with no
   sign that it held 900. The ticket asks for this, but a user may take it that AB had nothing.
4. **With overlapping groups, cells that are left out still take time.** Take 24 dimensions with the
   categories 0 and 1, and the values `sparse 0` with `0=.. 16777215=5`. Give each dimension the
   groups (0), (0) and (1), and leave out its empty ones. The answer is the one cell `5`. It takes 4
   seconds, where README.md says a second or two, and the ticket that cost follows what is listed
   and written. The rule for large answers bounds it.
