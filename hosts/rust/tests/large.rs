//! Tables of the size that an office keeps. Run with `--nocapture` to see the times.
mod common;

use common::{bands, grouping, headings, timed, within};
use std::{fmt::Write, ops::Range};
use stet_cube::{Layout, Request};

/// Reverses the order of the dimensions, and returns the result.
fn transpose(what: &str, text: &str, dimensions: usize) -> String {
    let rows = (0..dimensions).rev().map(|dimension| format!("D{dimension}")).collect();
    let request = Request { layout: Some(Layout { rows, columns: vec![] }), ..Request::default() };
    timed(what, text, &request).unwrap()
}

#[test]
fn five_million_different_values() {
    let mut text = headings(&[500, 100, 100]) + "dense\n";
    (0..5_000_000).for_each(|position| write!(text, "{position}.0 ").unwrap());
    let written = transpose("dense", &(text + "end"), 3);
    let values = written.split_once("dense\n").unwrap().1.strip_suffix("end\n").unwrap();
    assert_eq!(values.lines().count(), 5_000_000);
    for (at, value) in values.lines().enumerate() {
        let source = at % 500 * 10_000 + at / 500 % 100 * 100 + at / 50_000;
        assert_eq!(value, format!("{source}.0"));
    }
}

#[test]
fn a_million_values_among_a_trillion_cells() {
    let mut text = headings(&[1_000_000, 1_000_000]) + "sparse 0\n";
    (0..1_000_000u64).for_each(|row| writeln!(text, "{}=9c", row * 1_000_000 + 7).unwrap());
    let written = transpose("sparse", &(text + "end"), 2);
    let entries: String = (0..1_000_000).map(|row| format!("{}=c\n", 7_000_000 + row)).collect();
    assert!(written.ends_with(&format!("\nsparse 0\n{entries}end\n")));
}

#[test]
fn a_footnote_on_half_a_million_cells() {
    let mut text = headings(&[100, 100, 100]) + "note \"Small sample\"\n";
    for cell in (0..1_000_000).step_by(2) {
        let (a, b, c) = (cell / 10_000, cell / 100 % 100, cell % 100);
        writeln!(text, r#"on "D0"="{a}" "D1"="{b}" "D2"="{c}""#).unwrap();
    }
    let written = transpose("footnotes", &(text + "sparse 0 end"), 3);
    let places: String = (0..100).step_by(2).map(|c| format!("  on \"D2\"=\"{c}\"\n")).collect();
    assert!(written.ends_with(&format!("note \"Small sample\"\n{places}sparse 0\nend\n")));
}

/// Returns an answer's values, from `dense` or `sparse` on.
fn values(written: String) -> String {
    written.rsplit_once("\"\n").unwrap().1.to_string()
}

/// Returns the values or the refusal.
fn group(what: &str, text: &str, dimensions: &[Vec<Range<usize>>]) -> Result<String, String> {
    timed(what, text, &grouping(dimensions)).map(values)
}

/// Expects the totals of a table of three dimensions whose cells hold their own positions.
fn expect_totals(what: &str, sizes: [usize; 3], groups: [Vec<Range<usize>>; 3]) {
    let mut text = headings(&sizes) + "dense\n";
    (0..sizes.iter().product()).for_each(|position: usize| write!(text, "{position} ").unwrap());
    let written = group(what, &(text + "end"), &groups).unwrap();
    let mut values = written.strip_prefix("dense\n").unwrap().lines();
    let twice_mean = |range: &Range<usize>| range.start + range.end - 1;
    for a in &groups[0] {
        for b in &groups[1] {
            for c in &groups[2] {
                let twice = (twice_mean(a) * sizes[1] + twice_mean(b)) * sizes[2] + twice_mean(c);
                assert_eq!(
                    values.next().unwrap().parse(),
                    Ok(twice * a.len() * b.len() * c.len() / 2)
                );
            }
        }
    }
    assert_eq!(values.next(), Some("end"));
}

#[test]
fn three_million_values_with_totals_and_bands_beside_them() {
    let levels = |size| [bands(size, size), bands(size, 10), bands(size, 1)].concat();
    expect_totals("levels", [300, 100, 100], [levels(300), levels(100), levels(100)]);
}

#[test]
fn overlaps_in_three_dimensions_are_not_multiplied() {
    let nested: Vec<_> = (1..=60).map(|end| 0..end).collect();
    expect_totals("nested", [60; 3], [nested.clone(), nested.clone(), nested]);
}

#[test]
fn ten_million_cells_from_a_small_table() {
    let pairs = |count| (0..count).map(|at| at % 9..at % 9 + 2).collect();
    expect_totals("ten million", [10; 3], [pairs(250), pairs(200), pairs(200)]);
}

#[test]
fn a_million_values_among_a_trillion_cells_are_grouped_or_refused() {
    let mut text = headings(&[1_000_000, 1_000_000]) + "sparse 1\n";
    (0..1_000_000u64).for_each(|row| writeln!(text, "{}=2", row * 1_000_000 + 7).unwrap());
    text += "end";
    let entries: String = (0..500_000u64).map(|row| format!("{}=6\n", row * 500_000 + 3)).collect();
    let pairs = bands(1_000_000, 2);
    assert!(
        group("pairs", &text, &[pairs.clone(), pairs]) == Ok(format!("sparse 4\n{entries}end\n"))
    );

    let refusal = group("refused", &text, &[bands(1_000_000, 1), vec![0..8; 100]]).unwrap_err();
    assert_eq!(refusal, "the answer would be too large to write");
}

/// Asks to leave out the empty categories of the first `count` dimensions.
fn leaving_out(count: usize, request: Request) -> Request {
    let leave_out_empty = (0..count).map(|dimension| format!("D{dimension}")).collect();
    Request { leave_out_empty, ..request }
}

fn without_empty(what: &str, text: &str, count: usize, request: Request) -> String {
    values(timed(what, text, &leaving_out(count, request)).unwrap())
}

#[test]
fn three_values_among_a_trillion_cells_are_found_within_a_second() {
    let text = headings(&[1000; 4]) + "sparse 0 0=5 1=7 999999999999=9 end";
    let written = within(1, "three values", text, leaving_out(4, Request::default()));
    assert_eq!(values(written), "sparse 0\n0=5\n1=7\n23=9\nend\n");
}

#[test]
fn five_million_values_lose_every_other_category() {
    let is_kept = |position: &usize| position / 10_000 % 2 == 1 && position % 2 == 0;
    let mut text = headings(&[500, 100, 100]) + "dense\n";
    for position in 0..5_000_000 {
        write!(text, "{} ", if is_kept(&position) { position } else { 0 }).unwrap();
    }
    let kept: String = (0..5_000_000).filter(is_kept).map(|value| format!("{value}\n")).collect();
    let written = without_empty("half empty", &(text + "end"), 3, Request::default());
    assert!(written == format!("dense\n{kept}end\n"));
}

#[test]
fn a_million_listed_zeros_empty_one_category_of_a_table_of_ones() {
    let mut text = headings(&[1_000_000, 1_000_000]) + "sparse 1\n";
    (0..1_000_000u64).for_each(|row| writeln!(text, "{}=0", row * 1_000_000 + 7).unwrap());
    let written = without_empty("ones", &(text + "end"), 2, Request::default());
    assert_eq!(written, "sparse 1\nend\n");
}

#[test]
fn twelve_million_respelled_zeros_are_left_out_without_being_made() {
    // Groups of two spell this fill as `0`, and groups of one keep its sign.
    let text = headings(&[6000, 10_000]) + "sparse +0 0=5 end";
    let mixed = [bands(8000, 2), (8000..10_000).map(|at| at..at + 1).collect()].concat();
    let request = leaving_out(2, grouping(&[bands(6000, 1), mixed]));
    assert_eq!(values(within(1, "respelled", text, request)), "dense\n5\nend\n");
}

#[test]
fn sixteen_million_missing_totals_are_left_out() {
    let text = headings(&[2; 24]) + "sparse 0 0=.. 16777215=5 end";
    let request = grouping(&vec![vec![0..1, 0..1, 1..2]; 24]);
    assert_eq!(without_empty("24 dimensions", &text, 24, request), "dense\n5\nend\n");
}
