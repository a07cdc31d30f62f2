# Reviews

## 2027-01-07, at 41fea60: leaving out empty categories
**No wrong answer, leak or panic was found.** One call took five minutes, in a gap that the owner
has accepted before, so it's listed below and isn't counted as a bug.

### What was tried
All of it went through the Rust library.
- 100,000 drawn requests against a model written for this review, mixing choices, layouts,
  overlapping groups and leaving out, with odd labels, sums that cancel and figures of 73 digits.
  17,000 lost a category. Headings and values matched byte for byte, footnotes covered the right
  cells with no needless label, and each answer came back unchanged when it was fed in again.
- Tables of 2^63 - 1 cells, 5 million values, 100,000 dimensions or 300,000 footnotes, and a total
  beside 400,000 parts in each of two dimensions. None took 3 seconds.
- Sixteen threads at once for two million calls, with no growth in memory. A file cut short at each
  byte, two tables in one text, odd positions, and group labels on each side of 1,000 bytes.

### For the owner to decide
README.md or NOTES.md names each of these gaps. Each was tried, and could hurt a user.

1. **A slow footnote needs only four dimensions, and leaving out can set it off.** This prints a
   table of 213 KB, whose last month, reporter and partner are empty.

   ```python
   print('table "Trade"')
   sizes = {"Month": 24, "Reporter": 200, "Partner": 200, "Product": 5000}
   for name, size in sizes.items():
       print(f'row "{name}":', *(f'"{i}"' for i in range(size)))
   print('note "Estimated."')
   for product, name in enumerate(["Month", "Reporter", "Partner"]):
       for i in range(sizes[name] - 1):
           print(f'on "{name}"="{i}" "Product"="{product}"')
   for product in range(3, 5000):
       print(f'on "Product"="{product}"')
   cells = (((i % 23 * 200 + i % 199) * 200 + i % 199) * 5000 + i for i in range(5000))
   print("sparse 0", *(f"{at}=1" for at in sorted(cells)), "end")
   ```

   With no flags, the small caller takes 6 ms. With `--leave-out-empty Month --leave-out-empty
   Reporter --leave-out-empty Partner` it takes **5 minutes**, and so it does if the same categories
   are chosen with `--keep`. The answer is right: 5,000 listed cells, and the footnote on the whole
   table. A table like it without Month takes 14 seconds.

   The footnote was built to be slow, and it's settled that a slow footnote keeps going. But
   README.md warned only of 7 seconds, or of 30 dimensions, and a limit on a request's size won't
   stop one that is just three names. Is that still acceptable?
2. **`0c` keeps its category, against the ticket's "whatever their status marks".** With the
   categories a, b, c and d and the values `900 .. 0c 1`, only b goes. This is the open question in
   NOTES.md. I'd keep it, since the ticket's words would show which secrets are zero.
3. **One missing part can remove a group that has real figures.** In the same table, group a and b
   as "AB" and d as "D", and leave out the empty ones. "AB" adds up to `..`, so it goes, with no
   sign that it held 900. The ticket asks for this, but a user may take it that AB had nothing.
4. **With overlapping groups, cells that are left out still take time.** Take 24 dimensions with the
   categories 0 and 1, and the values `sparse 0` with `0=.. 16777215=5`. Give each dimension the
   groups (0), (0) and (1), and leave out its empty ones. The answer is the one cell `5`. It takes 4
   seconds, where README.md says a second or two, and the ticket that cost follows what is listed
   and written. The rule for large answers bounds it.

## 2027-01-07, at 878189f: a second look, mostly at footnotes with groups
**One bug: an ordinary answer is refused as too large.** No wrong value, leak or panic was found.

### What was tried
All of it went through a release build, from Rust, and looked where the review above didn't.
- Population and trade tables with totals beside their parts, long labels and footnotes on single
  cells. Also 10,000 drawn footnotes of mixed levels under everyday groups, for time only.
- 45,000 drawn sparse tables of nearly 2^63 cells, with every kind of fill, grouped, pivoted and
  with empty groups left out. The values and their form matched a new model byte for byte, and other
  secrets changed nothing.
- A text of 4.4 GB, NUL in names, and a full disk. Memory didn't grow over 50,000 short-lived
  threads or 3,600 refusals. A footnote 62 dimensions deep works on a 64 KB stack, and is an error
  on one of 32 KB.

### Bug: totals of a table with many footnoted cells are refused as too large
This asks for totals beside their parts, and chapters of products, where 12% of the cells have a
footnote. Its argument is the length of one product's label, and no `on` line names that product.
Run it from the project's top, once dist/rust is built.

```python
import itertools, random, subprocess, sys
random.seed(1)
sizes = {"Product": 5000, "Partner": 200, "Year": 3}
labels = {name: [str(i) for i in range(size)] for name, size in sizes.items()}
noted = [cell for cell in itertools.product(*labels.values()) if random.random() < 0.12]
labels["Product"].append("x" * int(sys.argv[1]))
text, flags = 'table "Trade"\n', []
for name, categories in labels.items():
    text += f'row "{name}": ' + " ".join(f'"{c}"' for c in categories) + "\n"
    for i, c in enumerate(categories):
        for group in ["Total"] + [f"Chapter {i // 50}"] * (name == "Product") + [c]:
            flags += ["--group", name, group, c]
text += 'note "Estimated."\n'
text += "".join('on "Product"="%s" "Partner"="%s" "Year"="%s"\n' % cell for cell in noted)
text += "dense\n" + "1 2 3\n" * (5001 * 200) + "end\n"
caller = "cargo run -q --manifest-path hosts/rust/Cargo.toml -- /dev/stdin".split()
subprocess.run(caller + flags, input=text, text=True)
```

- **The right answer** has 4.1 million cells and takes 43 MB. With `150` it's written in 5 seconds,
  and has the long label once, so with `200` it would be 50 bytes longer. The ticket for groups
  (14fdcbb) says that the rule "lets through any ordinary answer of up to 10 million cells".
- **What the program did** with `200`: "the answer would be too large to write".

It happens with short labels too. Take a dense table of 2,000 municipalities ("Municipality 0" and
so on), 100 ages ("0 years"), 2 sexes and 10 years, with a footnote stored cell by cell on all of
the last year. Keep each category as a group, and add groups of 20 and of 200 municipalities, bands
of 5 ages, and a total for municipality, age and sex. The answer would have 7.7 million cells and
one `on` line, and it's refused.

Both refusals follow the rule as README.md words it, with its exception for footnotes that "repeat
over 500 MB". I count them as a bug because the ticket has no such exception, and neither answer has
anything near 500 MB of footnotes.

### For the owner to decide
README.md names both gaps, but each is worse than it says.

1. **A small request can take over 15 GB, which could end the whole service.** Take 15 dimensions
   with the categories 0 and 1, the values `sparse 0`, and a footnote with one line, on 0 in the
   dimensions A, B and C. That's 327 bytes. Give each of those three 271 groups of (0) and one of
   (1). It isn't refused, and I stopped it at 15 GB, after 17 seconds. With 10 dimensions it took
   11 GB. README.md gives 8 GB for this many lines, and doesn't say that the other dimensions add to
   the memory. A limit on a request's size would have to refuse these 816 groups of one category.
2. **A footnote can take minutes without being built for it.** Take Month (240 categories), Reporter
   (40), Region (2,000), Mode (8) and Product (5,000), and `sparse 0` with `0=1`. Give one footnote
   20,000 random lines on each of Month, Reporter and Region; Month, Reporter and Product; Month,
   Reporter and Mode; and Reporter, Mode and Product. The whole table takes 0.2 seconds. Rolling
   totals of 12 months take 10 seconds, and with a total beside the eight modes, **2 minutes**, for
   an answer of 9 MB. It's rare: four of the 10,000 drawn footnotes took over 25 seconds, and the
   worst 4 minutes. It isn't counted as a bug, since it's settled that a slow footnote keeps going.
