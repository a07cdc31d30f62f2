# Statistical Cube Exchange
This library lets a statistics office's download service give each user just the table that they
asked for. It reads a many-dimensional table as text, slices and pivots it, adds up categories into
groups, leaves out the empty ones, and writes it back. Status marks and footnotes follow their
cells, and confidential values stay behind. It's written in Stet and called from Rust.

## Try it
Build the library, and run the small caller in hosts/rust/. To ship it, use `stet release` in place
of `stet build`.

    stet build --lib rust cube.stet -o dist/rust
    cargo run -q --manifest-path hosts/rust/Cargo.toml -- examples/population.txt \
      --keep Region North --keep Year 2022 --keep Year 2021 --row Year --column Region --column Age

The caller reads this table.

```
table "Population by region, age and year, in thousands"
row "Region": "North" "South"
row "Age": "0-64" "65+"
column "Year": "2020" "2021" "2022"
note "Boundary changed."
  on "Region"="North" "Year"="2022"
note "Census count."
  on "Year"="2020"
dense
101.0 102.50 103p
0 .. 47.11c
201 202 203p
211 212 213p
end
```

It prints the one below. The confidential 47.11 is gone, one footnote is now on all of 2022, and the
other has left with its cells.

```
table "Population by region, age and year, in thousands"
row "Year": "2022" "2021"
column "Region": "North"
column "Age": "0-64" "65+"
note "Boundary changed."
  on "Year"="2022"
dense
103p c
102.50 ..
end
```

## Calling it
Add `stet_cube = { path = "dist/rust" }` to your dependencies.

```rust
use stet_cube::{describe, extract, Choice, Layout, Request};

fn main() -> Result<(), Box<dyn std::error::Error>> {
    let text = std::fs::read_to_string("examples/population.txt")?;
    for dimension in describe(&text)?.dimensions {
        println!("{}: {:?}", dimension.name, dimension.categories);
    }

    let request = Request {
        selection: vec![Choice { dimension: "Year".into(), categories: vec!["2022".into()] }],
        layout: Some(Layout {
            rows: vec!["Age".into()],
            columns: vec!["Year".into(), "Region".into()],
        }),
        ..Request::default()
    };
    print!("{}", extract(&text, &request)?);
    Ok(())
}
```

Categories come out in the order that you choose them, and a dimension that you don't choose from
keeps them all. A layout names every dimension once, and `None` keeps the table's own. A call fails
with a `BadTable`, which has a line number, or with a `BadRequest`, which names any dimension, group
or category that is at fault. Before you take requests from the public, read
[Limits and costs](#limits-and-costs).

## The format
A table has these parts, in this order. Each heading is one line. Labels are in double quotes, with
`""` for a quote.

| Part | Meaning |
|-|-|
| `table "title"` | The title |
| `row "name": "category" …` | A dimension that runs down the rows |
| `column "name": "category" …` | A dimension that runs across the columns |
| `note "text"`, and under it any number of `on "name"="category" …` | A footnote. It covers each cell that has all the labels of one `on` line, or the whole table if there is no such line |
| `dense`, and then every cell | The cells are separated by spaces or line breaks, and the last dimension changes fastest |
| or `sparse CELL`, and then `POSITION=CELL …` | Each cell that isn't listed is the first CELL. Positions count from 0 in the dense order, and have to rise |
| `end` | Shows that the file wasn't cut short |

A cell is a decimal number such as `0` or `-12.50`, or `..` if it's missing. Status marks may follow
it: `b` break in series, `c` confidential, `e` estimated, `f` forecast, `p` provisional, `r` revised
and `u` unreliable. A cell with a `c` is written as its marks alone, and may be stored that way too.

An answer is written in the dense or the sparse form, whichever is shorter. Each footnote is
attached at the broadest level where it applies, or left out if it covers no cell of the answer.

## Groups
Each `Grouping` in a request gives one dimension a list of groups. A `Group` has a label, and the
stored categories that it adds up. In the small caller, each `--group DIMENSION LABEL CATEGORY` puts
one category in a group. This writes a total of both regions, and the South beside it.

    cargo run -q --manifest-path hosts/rust/Cargo.toml -- examples/population.txt \
      --group Region All North --group Region All South --group Region South South

The groups become the dimension's categories, in that order, and a category in no group is left out.
Groups may overlap, and may reuse a stored label. A request may group any number of dimensions, but
can't also choose from those. The service decides which tables make sense to add up.

A new cell's parts are all the stored cells under it, listed or not, and it has each of their
footnotes. A cell with one part is written just as that part is. One with several has each of their
marks once, in alphabetical order. It has no figure if a part is confidential, or else is `..` if a
part is missing. Otherwise it's the exact sum, with as many decimals as the part that has most. A
sum has no plus sign or needless leading zero, and zero has no minus sign.

A request is refused if it names an unknown dimension or category, groups a dimension twice, or
gives one no groups. Each group needs at least one category, with none twice. It also needs a label
of its own, which has no line feed.

## Leaving out empty categories
The dimensions that a request names in `leave_out_empty` lose their empty categories, or their empty
groups. This leaves out the product Wine and the partner B.

    cargo run -q --manifest-path hosts/rust/Cargo.toml -- examples/exports.txt \
      --leave-out-empty Product --leave-out-empty Partner

A category is empty if each of its cells in the answer is zero or missing, whatever its spelling,
marks or footnotes. But **a confidential cell is never empty,** even `0c` or `..c`, or the answer
would show whether a secret is zero.

**A group can be left out even though one of its parts has a figure,** and nothing in the answer
shows it. A group of `900` and `..` adds up to `..`, and one of `5` and `-5` to `0`.

The answer is the one that the request would get if it asked only for the categories and groups that
remain, in the same order. If every cell is empty, nothing is left out. A dimension that is unknown
or named twice is refused.

## Limits and costs
**The service has to limit the size of a request.** The library sets no limit on time, and a request
with very many overlapping groups can keep a call going for minutes. So can some footnotes, even
with a small request.

A table or an answer may have up to 2^63 - 1 cells. A group's label may have up to 1,000 bytes, and
a stored label may be longer.

### Answers that are too large
**A request is refused as `TooLarge` if its groups would repeat more than 1 GB of the table,** so
one without groups never is. That's worked out in a few seconds at most, before anything is added
up. A request has to pass both with its empty categories and without them.
- A cell other than a sparse table's fill is repeated once for each new cell that it goes into after
  the first. Any cell counts as at least 50 bytes. No more repeats count than the answer has cells,
  and the longest count first. Where it comes to more, the longest whole numbers count with the
  longest decimals, since a sum can have both.
- A sparse table's fill is repeated in each cell where groups of unequal sizes may make it differ
  from the rest, which never happens with `0` or `..`. A fill of over 50 bytes is also repeated in
  each sum of shorter cells.
- A footnote repeats the lines and bytes that it gains where one `on` line goes into several. A line
  counts as its own length, plus 50 bytes, plus 20 for each dimension of the table. Lines that come
  out the same count once.

**Lines are counted before they're broadened.** A footnote that is stored cell by cell, and would be
on a few million cells of the answer, may be refused even if it would broaden to a few lines.

These answers are sure to be let through.
- An answer may have 10 million cells, if its stored values fit in 50 bytes when lined up on the
  point. Before broadening, its footnotes may have 2 million lines of 100 bytes in a table of five
  dimensions, or a million of 350 bytes. With 15 dimensions, they may have a million of 150 bytes.
- If no groups overlap, any answer may come from a dense table, or from a sparse one filled with `0`
  or `..`, with any footnotes.

### Memory
In each call, what the groups repeat takes under 4 GB, on top of what the stored table takes.

**A line that isn't repeated isn't counted,** however long its group labels are. Three labels of
1,000 bytes on a million stored `on` lines make 3 GB of text, even with no overlap. The service can
put its own cap on a call's memory, which stops just that call.

```rust
use stet_cube::stet::{Error, ErrorKind, Limits};

match Limits::new().memory(1_000_000_000).run(|| extract(&text, &request)) {
    Ok(answer) => print!("{answer}"),
    Err(Error::Call(stop)) if stop.kind == ErrorKind::TooLarge => eprintln!("over the cap"),
    Err(other) => eprintln!("{other}"),
}
```

The cap also counts room that is reserved and not yet used, so it can stop a call that would just
have fitted.

### Time
Each call reads the whole text. A sparse table costs only what it lists and what is written. Each
value and each `on` line takes time in proportion to the number of dimensions, and more with each
group that its categories are in.

| Job | Rough cost |
|-|-|
| Pivoting 5 million different values | 2 seconds, and 100 bytes a value |
| Adding them up into bands | 1 second |
| Putting a total beside their parts, in each of three dimensions | 5 seconds and 1.4 GB |
| Adding a million values into 1,000 nested groups in both dimensions | 30 seconds |
| Writing the largest answer that is let through | 5 to 20 seconds, and up to 3.7 GB |
| Broadening 20,000 lines scattered over ten dimensions | 1 second |

Dozens of unrelated, overlapping groups in every dimension of a large sparse table can take far
longer. Leaving out empty categories can double a call's time, and cells are added up even if they
are then left out.

**Finding a footnote's broadest level has no limit,** and choosing, grouping or leaving out
categories can turn a quick footnote into a slow one. Two kinds are known to be slow.
- A footnote takes about 7 seconds if, in just one year, it's on all but one of 10,000 regions, and
  in that one on 10,000 of its products. The time grows with the product of the two numbers.
- A footnote may take minutes, or never finish, if its lines interlock across ten or more
  dimensions, so that they cover nearly everything but only between them. An example is 2,600 random
  lines of seven labels on 30 dimensions of two categories.

## What's proved
These are claims on `extract` in cube.stet, about the text that goes in and the text that comes out.
They hold for every call that returns an answer.
- Both texts have one value for each of their cells, and then `end`.
- The new table has the old one's title, and the dimensions, categories and groups that were asked
  for, in that order. Only a dimension that is named in `leave_out_empty` may lose any of them.
- No value that is written with a `c` has a digit.

Without groups, these are proved too.
- Each new cell has the labels of a stored cell, and that cell's value and marks, byte for byte, in
  the dense or the sparse form. So zero and missing stay what they were. A confidential cell has
  exactly its marks and nothing else.
- Each new cell has the footnotes that it had before, and no others.
- Every figure among the new values, including a sparse form's fill, was stored without a `c`.
- A category is never left out if one of its chosen cells has a figure other than zero, or is
  confidential. That the empty ones do go is only tested.

With groups, each new cell is proved to have exactly the footnotes of its parts. But once a request
groups any dimension, the cells' values and what is left out are only tested.

`describe` is proved to return the text's own title and dimensions, and only if the values fit them.
If either call refuses, any text that its error holds is a label from the table's headings or
footnotes, a label from the request, or a phrase with no digit in it. So it never quotes a value.

Five more rules are each proved of one step inside the library, which is named in brackets. That
`extract` puts those steps together so as to keep these rules is only tested.
- A word is taken as a cell exactly if the format allows it (`Cell.parse`).
- Each footnote is attached once. None of its `on` lines could do without a label, or is inside
  another (`rearrange` and `group_notes`).
- The values take no more bytes than in the dense form, or in the sparse form with any fill
  (`write_values`).
- The table that is read keeps only the marks of a confidential cell (`read_table`).
- Adding up parts keeps just the marks that they have between them. Several parts are written
  as those marks alone if one is `c`, or else as `..` and those marks if one is missing (`Tally`).

### Where the proofs stop
- What a text says is defined in src/document.stet, src/run.stet and the terms in src/cell.stet,
  apart from the reader and the writer. That this matches the format above is only tested, and it
  ignores the signs between labels and where the values' lines break.
- Nothing proved says that a call succeeds, ends or doesn't panic.
- A secret could still be in a label or a footnote's text, or be worked out from totals, and the
  office answers for that. How long a call takes can depend on a secret's length.

## What's checked on every call
A call panics if a table's cells are out of order or don't match its dimensions, if a footnote that
it writes has no place, if a total isn't spelled as a cell, or if leaving out gives a request any
fault but `TooLarge`. It also checks each index and sum that the compiler didn't prove safe.

## What's only tested
`stet prove` proves the claims above, and `stet test --scripts` runs the tests. A plain model with
its own reader (tests/) checks all the rules from end to end, on drawn tables of up to five
dimensions with awkward labels. These rules rest on the tests alone.
- Sound tables and requests are accepted, and damaged text and bad requests are refused.
- The headings are written with the right signs, and the library reads its own text back.
- A call gives the same answer or the same error, whatever the confidential cells hold.
- A grouped cell has the right figure and marks, even with one part, and is confidential if a part
  is.
- Just the empty categories and groups are left out, and the text is byte for byte that of a request
  for the rest.
- The dense form wins a tie, and then the fill that sorts first.

Other tests check the rule for large answers, the time that large footnotes take, the order of a
footnote's lines, where the dense form's lines break, and the errors' order, wording and line
numbers. The Rust tests cover the caller, and tables with millions of cells.

The 4 GB is tested with the largest answer that is let through, of each of 16 kinds. That's
slow/memory.sh, which takes three minutes and isn't part of `stet test`.
