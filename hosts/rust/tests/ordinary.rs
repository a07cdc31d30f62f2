//! Everyday totals of tables that are footnoted cell by cell, which mustn't be refused.
mod common;

use common::{bands, line_count, timed, Dimension, Line, Rng, Table};
use stet_cube::Request;

/// Returns a line for each cell whose position passes the test.
fn cell_by_cell(table: &Table, mut is_noted: impl FnMut(usize) -> bool) -> Vec<Line> {
    let sizes: Vec<_> = table.0.iter().map(|dimension| dimension.labels.len()).collect();
    let cells_from = |at: usize| sizes[at..].iter().product::<usize>();
    let line = |position: usize| {
        (0..sizes.len()).map(|at| (at, position / cells_from(at + 1) % sizes[at])).collect()
    };
    (0..cells_from(0)).filter(|&position| is_noted(position)).map(line).collect()
}

/// Groups each of the first dimensions into bands of these widths. A band of one keeps its label.
fn totals(table: &Table, lines: &[Line], values: &str, widths: &[&[usize]]) -> String {
    let groupings = table.0.iter().zip(widths).map(|(dimension, widths)| {
        let ranges = widths.iter().flat_map(|&width| bands(dimension.labels.len(), width));
        dimension.grouping(ranges.map(|band| match band.len() {
            1 => (dimension.labels[band.start].clone(), band),
            width => (format!("Band {} of {width}", band.start / width), band),
        }))
    });
    let request = Request { groupings: groupings.collect(), ..Request::default() };
    let start = table.headings() + &table.footnote("Estimated.", lines);
    timed("totals", &format!("{start}dense\n{values}end\n"), &request).unwrap()
}

/// No line names the last of the 5,001 products.
fn trade_totals(product: impl Fn(usize) -> String) -> String {
    let table = Table(vec![
        Dimension::new("Product", 5001, product),
        Dimension::new("Partner", 200, |at| at.to_string()),
        Dimension::new("Year", 3, |at| at.to_string()),
    ]);
    let mut rng = Rng(1);
    let lines = cell_by_cell(&table, |position| position < 3_000_000 && rng.below(100) < 12);
    totals(&table, &lines, &"1 2 3\n".repeat(5001 * 200), &[&[5001, 50, 1], &[200, 1], &[3, 1]])
}

#[test]
fn a_long_label_that_no_footnote_names_changes_nothing_else() {
    let [short, longer @ ..] = [150, 200, 1000].map(|length| {
        let last = "x".repeat(length);
        trade_totals(|at| if at == 5000 { last.clone() } else { at.to_string() })
            .replacen(&last, "x", 1)
    });
    assert!(longer.iter().all(|written| *written == short));
    assert_eq!(short.split_once("\ndense\n").unwrap().1.lines().count(), 4_102_812 + 1);
}

#[test]
fn every_product_may_have_a_long_name() {
    let written = trade_totals(|at| format!("{at:x>200}"));
    assert!((680_000..700_000).contains(&line_count(&written)));
}

#[test]
fn a_footnote_on_a_year_may_be_stored_cell_by_cell() {
    let table = Table(vec![
        Dimension::new("Municipality", 2000, |at| format!("Municipality {at}")),
        Dimension::new("Age", 100, |at| format!("{at} years")),
        Dimension::new("Sex", 2, |at| ["Women", "Men"][at].into()),
        Dimension::new("Year", 10, |at| (2016 + at).to_string()),
    ]);
    let values = "1 2 3 4 5 6 7 8 9 10\n".repeat(400_000);
    let widths: [&[usize]; 3] = [&[2000, 200, 20, 1], &[100, 5, 1], &[2, 1]];
    let lines = cell_by_cell(&table, |position| position % 10 == 9);
    let written = totals(&table, &lines, &values, &widths);
    assert!(written == totals(&table, &[vec![(3, 9)]], &values, &widths));
    let (_, cells) = written.split_once("\"Estimated.\"\n  on \"Year\"=\"2025\"\ndense\n").unwrap();
    assert_eq!(cells.lines().count(), 7_662_930 + 1);
}
