# Statistical Cube Exchange
A library, written in Stet and called from Rust, that reads a many-dimensional statistical table as
text, slices and pivots it, adds up its categories into groups, leaves out the empty ones, and
writes it back. Status marks and footnotes follow their cells, and confidential values stay behind.

## Try it
    stet build --lib rust cube.stet -o dist/rust    # To ship, use `release` in place of `build`.
    cargo run -q --manifest-path hosts/rust/Cargo.toml -- examples/population.txt \
      --keep Region North --keep Year 2022 --keep Year 2021 --row Year --column Region --column Age

The small caller in hosts/rust/ reads this table:

```
table "Population by region, age and year, in thousands"
row "Region": "North" "South"
row "Age": "0-64" "65+"
column "Year": "2020" "2021" "2022"
note "Boundary changed."
  on "Region"="North" "Year"="2022"
note "Census count."
  on "Year"="2020"
dense
101.0 102.50 103p
0 .. 47.11c
201 202 203p
211 212 213p
end
```

It prints the one below. The confidential 47.11 is gone, one footnote is now on all of 2022, and the
other has left with its cells.

```
table "Population by region, age and year, in thousands"
row "Year": "2022" "2021"
column "Region": "North"
column "Age": "0-64" "65+"
note "Boundary changed."
  on "Year"="2022"
dense
103p c
102.50 ..
end
```

## Calling it
Add `stet_cube = { path = "dist/rust" }` to your dependencies.

```rust
use stet_cube::{describe, extract, Choice, Layout, Request};

fn main() -> Result<(), Box<dyn std::error::Error>> {
    let text = std::fs::read_to_string("examples/population.txt")?;
    for dimension in describe(&text)?.dimensions {
        println!("{}: {:?}", dimension.name, dimension.categories);
    }

    let request = Request {
        selection: vec![Choice { dimension: "Year".into(), categories: vec!["2022".into()] }],
        layout: Some(Layout {
            rows: vec!["Age".into()],
            columns: vec!["Year".into(), "Region".into()],
        }),
        ..Request::default()
    };
    print!("{}", extract(&text, &request)?);
    Ok(())
}
```

Categories come out in the order that you choose them, and a dimension that you don't choose from
keeps them all. A layout names every dimension once, and `None` keeps the table's own. A call fails
with a `BadTable`, which has a line number, or a `BadRequest`.

**The service has to limit the size of a request.** The library sets no limit on time, and a request
with very many overlapping groups can keep a call going for minutes.

What a request's groups repeat takes under 4 GB of memory, on top of what the stored table takes.
That's for each call. It leaves out stored `on` lines that aren't repeated, though long group labels
can make those longer too. **The service can put its own cap on a call's memory,** which stops just
that call:

```rust
use stet_cube::stet::{Error, ErrorKind, Limits};

match Limits::new().memory(1_000_000_000).run(|| extract(&text, &request)) {
    Ok(answer) => print!("{answer}"),
    Err(Error::Call(stop)) if stop.kind == ErrorKind::TooLarge => eprintln!("over the cap"),
    Err(other) => eprintln!("{other}"),
}
```

The cap also counts room that is reserved and not yet used, so it can stop a call that would just
have fitted.

Each call reads the whole text. Pivoting 5 million different values takes about 2 seconds, and about
100 bytes of memory a value. A sparse table costs only what it lists. Each value and each `on` line
takes time in proportion to the number of dimensions.

A footnote with 20,000 lines scattered over ten dimensions takes about a second, but finding the
broadest level has no limit. These kinds of footnote are known to be slow.
- One that, in just one year, is on all but one of 10,000 regions, and in that one on 10,000 of its
  products, takes about 7 seconds. The time grows with the product of the two numbers.
- One whose lines interlock across ten or more dimensions, so that they cover nearly everything but
  only between them, may take minutes or not finish at all. Examples are 2,600 random lines of seven
  labels on 30 dimensions of two categories, or a line for each two of 11 dimensions that have the
  same one of ten categories.

Choosing, grouping or leaving out categories can turn a quick footnote into one of these.

## Groups
Each `--group DIMENSION LABEL CATEGORY` puts one stored category in a group.

    cargo run -q --manifest-path hosts/rust/Cargo.toml -- examples/population.txt \
      --group Region All North --group Region All South --group Region South South \
      --keep Year 2020 --keep Year 2022

```
table "Population by region, age and year, in thousands"
row "Region": "All" "South"
row "Age": "0-64" "65+"
column "Year": "2020" "2022"
note "Boundary changed."
  on "Region"="All" "Year"="2022"
note "Census count."
  on "Year"="2020"
dense
302.0 306p
211 cp
201 203p
211 213p
end
```

The service asks for the same groups like this.

```rust
use stet_cube::{Group, Grouping, Request};

let groups = vec![
    Group { label: "All".into(), categories: vec!["North".into(), "South".into()] },
    Group { label: "South".into(), categories: vec!["South".into()] },
];
let request = Request {
    groupings: vec![Grouping { dimension: "Region".into(), groups }],
    ..Request::default()
};
```

The groups become the dimension's categories, in that order, and a category in no group is left out.
Groups may overlap, and may reuse a stored label. A request may group any number of dimensions, but
can't also choose from those. The service decides which tables make sense to add up.

A new cell's parts are all the stored cells under it, including those that a sparse table doesn't
list. It has each footnote that any part had. A cell with one part is written just as that part is.
One with several has each of their marks once, in alphabetical order, after:
- nothing, if any part is confidential,
- or else `..`, if any part is missing,
- or else the exact sum, with as many decimals as the part that has most. It has no plus sign or
  needless leading zero, and zero has no minus sign.

A `BadRequest` names the dimension, and the group or category if one is at fault. It's given for an
unknown dimension or category; a dimension with no groups, grouped twice, or also chosen from; an
empty group; two groups with one label; a category twice in a group; or a line feed in a label. A
label of more than 1,000 bytes is refused too, and then only the dimension is named.

### Answers that are too large
**A request is refused as `TooLarge` if its groups would repeat more than 1 GB of the table.** A
cell counts as at least 50 bytes. An `on` line counts as its own length, plus 50 bytes, plus 20 for
each dimension of the table. That's worked out before anything is added up, in a few seconds at
most.
- A cell other than the fill is repeated once for each new cell that it goes into after the first.
  No more of those count than the new table has cells, and the longest count first. Where it comes
  to more, the longest whole numbers count with the longest decimals, since a sum can have both.
- A sparse table's fill is repeated in each cell where groups of unequal sizes may make it differ
  from the rest, which never happens with `0` or `..`. A fill of over 50 bytes is also repeated in
  each sum of shorter cells.
- A footnote repeats the lines and bytes that it gains where one line goes into several. Lines that
  come out the same count once, and they are counted before they're broadened.

So these are sure to be let through:
- An answer of 10 million cells, whose stored values fit in 50 bytes when they're lined up on the
  point. Before broadening, its footnotes may have 2 million lines of 100 bytes in a table of five
  dimensions, or a million of 350 bytes. With 15 dimensions, they may have a million of 150 bytes.
- Where no groups overlap, any answer from a dense table, or from a sparse one filled with `0` or
  `..`, with any footnotes.

An answer with more cells than the format can number, which is 2^63 - 1, is always `TooLarge`.

The rule has two limits.
- **A line that isn't repeated isn't counted,** however long its group labels are. Three labels of
  1,000 bytes on a million stored `on` lines make 3 GB of text, even with no overlap. Only the
  service's own cap stops such a call.
- **Lines are counted before they're broadened.** A footnote that is stored cell by cell, and would
  be on a few million cells of the answer, may be refused even if it would broaden to a few lines.

### What groups cost
Adding up 5 million values into bands takes about a second. With a total beside its parts in each of
three dimensions, it takes 5 seconds and about 1.4 GB. A sparse table costs what it lists and what
is written. At the limit, 20 million cells take 5 to 20 seconds, and from 1 GB if they're short to
3.7 GB if they're long. Six million `on` lines of four labels take 10 seconds and up to 2.5 GB.

The limit is on size and not on time, and the time grows with the number of groups that a category
is in. With 100 nested age groups, those 5 million values take 10 seconds. With 1,000 nested groups
in both dimensions, a million take 30 seconds. Dozens of unrelated, overlapping groups in every
dimension of a large sparse table can take far longer. A footnote that is slow to broaden keeps
going, as it does without groups.

## Leaving out empty categories
Each `--leave-out-empty DIMENSION` names a dimension that is to lose its empty categories.

    cargo run -q --manifest-path hosts/rust/Cargo.toml -- examples/exports.txt \
      --leave-out-empty Product --leave-out-empty Partner

```
table "Exports"
row "Product": "Fish" "Wine" "Ore" "Silk"
column "Partner": "A" "B" "C"
note "New code."
  on "Product"="Wine"
note "By sea."
  on "Product"="Fish" "Partner"="A"
  on "Product"="Fish" "Partner"="C"
dense
12 0 7.5p
0 .. -0.00e
0 0 -0.001
+000 0p 0.001
end
```

That table loses Wine with its footnote, and the partner B.

```
table "Exports"
row "Product": "Fish" "Ore" "Silk"
column "Partner": "A" "C"
note "By sea."
  on "Product"="Fish"
dense
12 7.5p
0 -0.001
+000 0.001
end
```

The service asks for the same like this.

```rust
let request = Request {
    leave_out_empty: vec!["Product".into(), "Partner".into()],
    ..Request::default()
};
```

A category is empty if each of its cells is zero or missing, however it's spelled or marked, except
that **a confidential cell is never empty,** even `0c` or `..c`. Otherwise the answer would show
whether a secret is zero. Only the answer's cells count, after choosing and adding up, and they
include those that a sparse table doesn't list. In a grouped dimension, it's the empty groups that
go.

**A group can be left out even though one of its parts has a figure.** A group of `900` and `..`
adds up to `..`, and one of `5` and `-5` to `0`. If all its cells are like that, it goes, and
nothing in the answer shows that its parts held anything.

The answer is the one that the request would get if it asked only for the categories and groups that
remain, in the same order. If every cell is empty, nothing is left out. A dimension that is unknown
or named twice is a `BadRequest` that names it. A request that is `TooLarge` with its empty
categories is so without them too.

Finding the empty categories takes one more pass over the listed cells, so a call may take about
twice as long. With overlapping groups, that pass adds up each cell that has a listed part,
even if it's then left out. Near the limit of 20 million, that takes a few seconds, and longer with
more dimensions: about 4 seconds with 24. No other cell of a sparse table is visited unless it's
written.

## The format
A table has these parts, in this order. Each heading is one line. Labels are in double quotes, with
`""` for a quote.

| Part | Meaning |
|-|-|
| `table "title"` | The title |
| `row "name": "category" …` | A dimension that runs down the rows |
| `column "name": "category" …` | A dimension that runs across the columns |
| `note "text"`, and under it any number of `on "name"="category" …` | A footnote. It covers each cell that has all the labels of one `on` line, or the whole table if there is no such line |
| `dense`, and then every cell | The cells are separated by spaces or line breaks, and the last dimension changes fastest |
| or `sparse CELL`, and then `POSITION=CELL …` | Each cell that isn't listed is the first CELL. Positions count from 0 in the dense order, and have to rise |
| `end` | Shows that the file wasn't cut short |

A cell is a decimal number such as `0` or `-12.50`, or `..` if it's missing. Status marks may follow
it: `b` break in series, `c` confidential, `e` estimated, `f` forecast, `p` provisional, `r` revised
and `u` unreliable. A cell with a `c` is written as its marks alone, and may be stored that way too.

## What's proved
These are claims on `extract` in cube.stet, about the text that goes in and the text that comes out.
They hold for every call that returns an answer.
- Both texts have one value for each of their cells, and then `end`.
- The new table has the old one's title, and the dimensions, categories and groups that were asked
  for, in that order. Only a dimension that is named in `leave_out_empty` may lose any of them.
- No value that is written with a `c` has a digit.

Without groups:
- Each new cell has the labels of a stored cell, and that cell's value and marks, byte for byte, in
  the dense or the sparse form. So zero and missing stay what they were. A confidential cell has
  exactly its marks and nothing else.
- Each new cell has the footnotes that it had before, and no others.
- Every figure among the new values, including a sparse form's fill, was stored without a `c`.
- A category is never left out if one of its chosen cells has a figure other than zero, or is
  confidential. That the empty ones do go is only tested.

With groups, each new cell is proved to have exactly the footnotes that its parts have between them.
But once a request groups any dimension, these rules are only tested, in all of its dimensions:
- A cell has the right figure and marks, even with just one part, and is confidential if a part is.
- A category or group is left out only if it's empty.

`describe` is proved to return the text's own title and dimensions, and only if the values fit them.
If either call refuses, any text that its error holds is a label from the table's headings or
footnotes, a label from the request, or a phrase with no digit in it. So it never quotes a value.

Five more rules are each proved of one step inside the library, which is named in brackets. That
`extract` puts those steps together so as to keep these rules is only tested.
- A word is taken as a cell exactly if the format allows it (`Cell.parse`).
- Each footnote is attached once. None of its `on` lines could do without a label, or is inside
  another (`rearrange` and `group_notes`).
- The values take no more bytes than in the dense form, or in the sparse form with any fill
  (`write_values`).
- The table that is read keeps only the marks of a confidential cell (`read_table`).
- Adding up parts keeps just the marks that they have between them. Several parts are written
  as those marks alone if one is `c`, or else as `..` and those marks if one is missing (`Tally`).

### Where the proofs stop
- What a text says is defined in src/document.stet and src/run.stet, and by `is_value` and
  `published` in src/cell.stet. Those share no code with the reader or the writer. That they match
  the format above is for a reader to judge, and is tested through the library.
- Of a heading, that definition sees only the first word and the labels. It doesn't see the signs
  between them, or where the values' lines break.
- Nothing proved says that a call succeeds, ends or doesn't panic.
- Nothing proved says that a call gives the same answer, or the same error on the same line,
  whatever the confidential cells hold. The code drops their figures as it reads them, before it
  adds up or leaves out anything, but that rule is only tested.
- A secret could still be in a label or a footnote's text, or be worked out from totals. How long a
  call takes can depend on a secret's length.

## What's checked on every call
That a table's cells are held in order and are as many as its dimensions call for, that a footnote
which is written has a place, that each total is spelled as a cell, that a sound request is still
sound without its empty categories unless it's too large, and the indexes and sums that the compiler
didn't prove safe. The call panics if one of these is wrong.

## What's only tested
A plain model with its own reader (tests/) checks all the rules from end to end. It draws tables of
up to five dimensions, or none, with quotes, signs and keywords in their labels.
- That sound tables and requests are accepted, and that damaged text and bad requests are refused
  exactly when the model refuses them.
- That the headings are written with the right signs, and that the library reads its own text back.
- That other secrets give the same text, with groups or without, or the same error on the same line.
- That a grouped cell is made of exactly its parts, each counted once, and that its figure is their
  exact sum. The model lists every part, and adds them as big integers.
- That just the empty categories and groups are left out, whatever the secrets are, and that the
  text is byte for byte that of a request for the rest.
- Which form wins a tie.

That footnotes with thousands of lines are written in time is tested on drawn tables of up to twenty
dimensions (tests/effort.tests), and on large footnotes whose lines add up, with drawn sizes and
layouts (hosts/rust/tests/time.rs).

What a footnote counts for in the rule for large answers is tested against its lines, spelled out
(src/limit.tests). That what groups repeat fits in 4 GB is tested with the largest answer that is
let through, of each of 16 kinds. That's slow/memory.sh, which takes three minutes and isn't part of
`stet test`.

Examples check where the dense form's lines break, the errors' wording and line numbers, the rule
for an answer that is too large, the Rust caller, and tables with millions of cells (test/hosts.sh).
