# Statistical Cube Exchange
A library, written in Stet and called from Rust, that reads a many-dimensional statistical table as
text, slices and pivots it, and writes it back. Status marks and footnotes follow their cells, and
confidential values stay behind.

## Try it
    stet build --lib rust cube.stet -o dist/rust    # To ship, use `release` in place of `build`.
    cargo run -q --manifest-path hosts/rust/Cargo.toml -- examples/population.txt \
      --keep Region North --keep Year 2022 --keep Year 2021 --row Year --column Region --column Age

The small caller in hosts/rust/ reads this table:

```
table "Population by region, age and year, in thousands"
row "Region": "North" "South"
row "Age": "0-64" "65+"
column "Year": "2020" "2021" "2022"
note "Boundary changed."
  on "Region"="North" "Year"="2022"
note "Census count."
  on "Year"="2020"
dense
101.0 102.50 103p
0 .. 47.11c
201 202 203p
211 212 213p
end
```

It prints the one below. The confidential 47.11 is gone, one footnote is now on all of 2022, and the
other has left with its cells.

```
table "Population by region, age and year, in thousands"
row "Year": "2022" "2021"
column "Region": "North"
column "Age": "0-64" "65+"
note "Boundary changed."
  on "Year"="2022"
dense
103p c
102.50 ..
end
```

## Calling it
Add `stet_cube = { path = "dist/rust" }` to your dependencies.

```rust
use stet_cube::{describe, extract, Choice, Layout, Request};

fn main() -> Result<(), Box<dyn std::error::Error>> {
    let text = std::fs::read_to_string("examples/population.txt")?;
    for dimension in describe(&text)?.dimensions {
        println!("{}: {:?}", dimension.name, dimension.categories);
    }

    let request = Request {
        selection: vec![Choice { dimension: "Year".into(), categories: vec!["2022".into()] }],
        layout: Some(Layout {
            rows: vec!["Age".into()],
            columns: vec!["Year".into(), "Region".into()],
        }),
    };
    print!("{}", extract(&text, &request)?);
    Ok(())
}
```

Categories come out in the order that you choose them, and a dimension that you don't choose from
keeps them all. A layout names every dimension once, and `None` keeps the table's own. A call fails
with a `BadTable`, which has a line number, or a `BadRequest`.

Each call reads the whole text. Pivoting 5 million different values takes about 2 seconds, and about
100 bytes of memory a value. A sparse table costs only what it lists. The exception is one footnote
whose places overlap across many dimensions, where finding the broadest level can take time in
proportion to the number of cells, listed or not.

## The format
A table has these parts, in this order. Each heading is one line. Labels are in double quotes, with
`""` for a quote.

| Part | Meaning |
|-|-|
| `table "title"` | The title |
| `row "name": "category" …` | A dimension that runs down the rows |
| `column "name": "category" …` | A dimension that runs across the columns |
| `note "text"`, and under it any number of `on "name"="category" …` | A footnote. It covers each cell that has all the labels of one `on` line, or the whole table if there is no such line |
| `dense`, and then every cell | The cells are separated by spaces or line breaks, and the last dimension changes fastest |
| or `sparse CELL`, and then `POSITION=CELL …` | Each cell that isn't listed is the first CELL. Positions count from 0 in the dense order, and have to rise |
| `end` | Shows that the file wasn't cut short |

A cell is a decimal number such as `0` or `-12.50`, or `..` if it's missing. Status marks may follow
it: `b` break in series, `c` confidential, `e` estimated, `f` forecast, `p` provisional, `r` revised
and `u` unreliable. A cell with a `c` is written as its marks alone, and may be stored that way too.

## What's proved
These hold for every call that returns an answer.
- A cell that is marked confidential is still marked so once it's read, and holds no digit. Any other
  cell is kept byte for byte, so zero and missing stay what they were.
- The new table has the dimensions and categories that were asked for, in that order.
- Each selected cell has the same text and the same labels after slicing and pivoting.
- Each selected cell has the footnotes that it had before and no others, after they've been moved to
  a broader level too.

The last three are about the table in memory, between reading and writing. That its cells are stored
in order and fit its dimensions is checked on every call.

## What's only tested
- Reading the text, which includes finding each cell's word, and writing it. A plain model with its
  own reader and writer checks these from end to end, on random tables and requests.
- That sound tables and requests are accepted and bad ones refused, and that no error quotes a value.
- That no footnote could be attached more broadly, and that no other form is shorter.
- The Rust caller, and tables with millions of cells (test/hosts.sh).
