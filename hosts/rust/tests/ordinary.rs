//! Everyday totals of tables that are footnoted cell by cell, which mustn't be refused.
mod common;

use common::{line_count, Rng};
use stet_cube::{extract, Group, Grouping, Request};

/// Each dimension's name and labels.
type Dimensions = [(&'static str, Vec<String>)];

fn labels(count: usize, label: impl Fn(usize) -> String) -> Vec<String> {
    (0..count).map(label).collect()
}

/// Returns an `on` line for each cell whose position passes the test.
fn cell_by_cell(dimensions: &Dimensions, mut is_noted: impl FnMut(usize) -> bool) -> String {
    let count = dimensions.iter().map(|(_, labels)| labels.len()).product();
    let mut text = String::new();
    for position in (0..count).filter(|&position| is_noted(position)) {
        let mut stride = count;
        text += "on";
        for (name, labels) in dimensions {
            stride /= labels.len();
            text += &format!(r#" "{name}"="{}""#, labels[position / stride % labels.len()]);
        }
        text.push('\n');
    }
    text
}

/// Groups each of the first dimensions into bands of these widths. A band of one keeps its label.
fn levels(dimensions: &Dimensions, widths: &[&[usize]]) -> Request {
    let groupings = dimensions.iter().zip(widths).map(|((name, labels), widths)| {
        let groups = widths.iter().flat_map(|&width| {
            labels.chunks(width).enumerate().map(move |(at, band)| Group {
                label: if width == 1 { band[0].clone() } else { format!("Band {at} of {width}") },
                categories: band.to_vec(),
            })
        });
        Grouping { dimension: name.to_string(), groups: groups.collect() }
    });
    Request { groupings: groupings.collect(), ..Request::default() }
}

fn totals(dimensions: &Dimensions, lines: &str, values: &str, widths: &[&[usize]]) -> String {
    let mut text = String::from("table \"T\"\n");
    for (name, labels) in dimensions {
        text += &format!("row \"{name}\": \"{}\"\n", labels.join("\" \""));
    }
    text += &format!("note \"Estimated.\"\n{lines}dense\n{values}end\n");
    extract(&text, &levels(dimensions, widths)).unwrap()
}

/// No line names the last of the 5,001 products.
fn trade_totals(product: impl Fn(usize) -> String) -> String {
    let numbers = |count| labels(count, |at| at.to_string());
    let dimensions =
        [("Product", labels(5001, product)), ("Partner", numbers(200)), ("Year", numbers(3))];
    let mut rng = Rng(1);
    let lines = cell_by_cell(&dimensions, |position| position < 3_000_000 && rng.below(100) < 12);
    totals(
        &dimensions,
        &lines,
        &"1 2 3\n".repeat(5001 * 200),
        &[&[5001, 50, 1], &[200, 1], &[3, 1]],
    )
}

#[test]
fn a_long_label_that_no_footnote_names_changes_nothing_else() {
    let [short, longer @ ..] = [150, 200, 1000].map(|length| {
        let last = "x".repeat(length);
        trade_totals(|at| if at == 5000 { last.clone() } else { at.to_string() })
            .replacen(&last, "x", 1)
    });
    assert!(longer.iter().all(|written| *written == short));
    assert_eq!(short.split_once("\ndense\n").unwrap().1.lines().count(), 4_102_812 + 1);
}

#[test]
fn every_product_may_have_a_long_name() {
    let written = trade_totals(|at| format!("{at:x>200}"));
    assert!((680_000..700_000).contains(&line_count(&written)));
}

#[test]
fn a_footnote_on_a_year_may_be_stored_cell_by_cell() {
    let dimensions = [
        ("Municipality", labels(2000, |at| format!("Municipality {at}"))),
        ("Age", labels(100, |at| format!("{at} years"))),
        ("Sex", vec!["Women".into(), "Men".into()]),
        ("Year", labels(10, |at| (2016 + at).to_string())),
    ];
    let values = "1 2 3 4 5 6 7 8 9 10\n".repeat(400_000);
    let widths: [&[usize]; 3] = [&[2000, 200, 20, 1], &[100, 5, 1], &[2, 1]];
    let lines = cell_by_cell(&dimensions, |position| position % 10 == 9);
    let written = totals(&dimensions, &lines, &values, &widths);
    assert!(written == totals(&dimensions, "on \"Year\"=\"2025\"\n", &values, &widths));
    let (_, cells) = written.split_once("\"Estimated.\"\n  on \"Year\"=\"2025\"\ndense\n").unwrap();
    assert_eq!(cells.lines().count(), 7_662_930 + 1);
}
