//! Tables of the size that an office keeps. Run with `--nocapture` to see the times.
use std::{fmt::Write, time::Instant};
use stet_cube::{extract, Layout, Request};

fn headings(sizes: &[usize]) -> String {
    let mut text = String::from("table \"Large\"\n");
    for (dimension, size) in sizes.iter().enumerate() {
        write!(text, "row \"D{dimension}\":").unwrap();
        (0..*size).for_each(|category| write!(text, " \"{category}\"").unwrap());
        text.push('\n');
    }
    text
}

/// Reverses the order of the dimensions, and returns the result.
fn transpose(what: &str, text: &str, dimensions: usize) -> String {
    let rows = (0..dimensions).rev().map(|dimension| format!("D{dimension}")).collect();
    let request = Request { layout: Some(Layout { rows, columns: vec![] }), ..Request::default() };
    let start = Instant::now();
    let written = extract(text, &request).unwrap();
    println!("{what}: {} MB in {:.2?}", text.len() / 1_000_000, start.elapsed());
    written
}

#[test]
fn five_million_different_values() {
    let mut text = headings(&[500, 100, 100]) + "dense\n";
    (0..5_000_000).for_each(|position| write!(text, "{position}.0 ").unwrap());
    let written = transpose("dense", &(text + "end"), 3);
    let values = written.split_once("dense\n").unwrap().1.strip_suffix("end\n").unwrap();
    assert_eq!(values.lines().count(), 5_000_000);
    for (at, value) in values.lines().enumerate() {
        let source = at % 500 * 10_000 + at / 500 % 100 * 100 + at / 50_000;
        assert_eq!(value, format!("{source}.0"));
    }
}

#[test]
fn a_million_values_among_a_trillion_cells() {
    let mut text = headings(&[1_000_000, 1_000_000]) + "sparse 0\n";
    (0..1_000_000u64).for_each(|row| writeln!(text, "{}=9c", row * 1_000_000 + 7).unwrap());
    let written = transpose("sparse", &(text + "end"), 2);
    let entries: String = (0..1_000_000).map(|row| format!("{}=c\n", 7_000_000 + row)).collect();
    assert!(written.ends_with(&format!("\nsparse 0\n{entries}end\n")));
}

#[test]
fn a_footnote_on_half_a_million_cells() {
    let mut text = headings(&[100, 100, 100]) + "note \"Small sample\"\n";
    for cell in (0..1_000_000).step_by(2) {
        let (a, b, c) = (cell / 10_000, cell / 100 % 100, cell % 100);
        writeln!(text, r#"on "D0"="{a}" "D1"="{b}" "D2"="{c}""#).unwrap();
    }
    let written = transpose("footnotes", &(text + "sparse 0 end"), 3);
    let places: String = (0..100).step_by(2).map(|c| format!("  on \"D2\"=\"{c}\"\n")).collect();
    assert!(written.ends_with(&format!("note \"Small sample\"\n{places}sparse 0\nend\n")));
}
