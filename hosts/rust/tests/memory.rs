//! What groups repeat has to fit in 4 GB, or be refused promptly.
mod common;

use common::{bands, footnoted, grouping, headings, line_count, Line, Rng, Table};
use std::{ops::Range, sync::Mutex, time::Instant};
use stet_cube::{extract, stet, BadRequest, ExtractFailure, Request};

/// Returns the answer, or `None` if it's too large. Panics if the call needs more than 4 GB, or is
/// slow to refuse.
fn answer(what: &str, text: &str, request: &Request) -> Option<String> {
    static ONE_AT_A_TIME: Mutex<()> = Mutex::new(());
    let _turn = ONE_AT_A_TIME.lock();
    let start = Instant::now();
    match stet::Limits::new().memory(4_000_000_000).run(|| extract(text, request)) {
        Ok(written) => Some(written),
        Err(stet::Error::Failed(ExtractFailure::BadRequest(BadRequest::TooLarge))) => {
            assert!(start.elapsed().as_secs() < 10, "{what}: slow to refuse");
            None
        }
        Err(error) => panic!("{what}: {error}"),
    }
}

/// `count` groups of the first category, and one of the second.
fn copies(count: usize) -> Vec<Range<usize>> {
    [vec![0..1; count], vec![1..2]].concat()
}

/// The line on the first category of the first `count` dimensions.
fn corner(count: usize) -> Line {
    (0..count).map(|at| (at, 0)).collect()
}

/// Repeats a footnote's one line `count` times in each of the dimensions that it names.
fn repeat_line(dimensions: usize, named: usize, count: usize) -> Option<usize> {
    let text = footnoted(&vec![2; dimensions], &[corner(named)]) + "sparse 0 end";
    let written = answer("one line", &text, &grouping(&vec![copies(count); named]))?;
    Some(line_count(&written))
}

#[test]
fn millions_of_lines_from_one_are_refused() {
    assert_eq!(repeat_line(15, 3, 271), None);
    assert_eq!(repeat_line(3, 3, 271), None);
    assert_eq!(repeat_line(14, 14, 3), None);
}

#[test]
fn millions_of_lines_are_refused_promptly_even_if_each_has_thousands_of_parts() {
    let mut rng = Rng(1);
    let lines: Vec<Line> =
        (0..20_000).map(|_| (0..3).map(|at| (at, rng.below(300))).collect()).collect();
    let text = footnoted(&[300; 3], &lines) + "sparse 0 end";
    let nested: Vec<_> = (1..=300).map(|end| 0..end).collect();
    assert!(answer("nested", &text, &grouping(&vec![nested; 3])).is_none());
}

#[test]
fn a_million_lines_from_one_are_written() {
    assert_eq!(repeat_line(15, 3, 100), Some(1_000_000));
}

#[test]
fn the_service_can_cap_a_call_and_go_on() {
    let text = footnoted(&[2; 3], &[corner(3)]) + "sparse 0 end";
    let capped = |count| {
        let request = grouping(&vec![copies(count); 3]);
        stet::Limits::new().memory(50_000_000).run(|| extract(&text, &request))
    };
    assert!(
        matches!(capped(100), Err(stet::Error::Call(stop)) if stop.kind == stet::ErrorKind::TooLarge)
    );
    assert_eq!(line_count(&capped(10).unwrap()), 1000);
}

#[test]
fn ten_million_figures_of_fifty_digits_are_written() {
    let figures = ["1", "2", "3", "4"].map(|digit| digit.repeat(50));
    let text = headings(&[2, 2]) + "dense " + &figures.join(" ") + " end";
    let groups = [vec![0..1; 1581], vec![1..2; 1581]].concat();
    let written = answer("fifty digits", &text, &grouping(&[groups.clone(), groups])).unwrap();
    assert!(written.contains(&format!("\nsparse {}\n0={}\n", figures[2], figures[0])));
    assert!(written.ends_with(&format!("\n9998243={}\nend\n", figures[3])));
}

#[test]
fn what_is_not_repeated_is_not_held_again_for_each_dimension() {
    let sizes = [vec![700_000], vec![2; 40]].concat();
    let total_and_parts = [bands(700_000, 700_000), bands(700_000, 1)].concat();
    let mut request = grouping(&[vec![total_and_parts], vec![vec![0..2, 1..2]; 40]].concat());
    let cells: String = (0..700_000u64).map(|row| format!("{}=1\n", row << 40)).collect();
    let text = headings(&sizes) + "sparse 0 " + &cells + "end";
    let written = answer("cells", &text, &request).unwrap();
    assert!(written.contains("\nsparse 0\n0=700000\n"));

    request.groupings.remove(0);
    let lines: Vec<_> = (0..150_000).map(|row| vec![(0, row)]).collect();
    let text = footnoted(&sizes, &lines) + "sparse 0 end";
    assert_eq!(line_count(&answer("lines", &text, &request).unwrap()), 150_000);
}

/// Finds about the most copies of the first dimension's first category that are let through, beside
/// the groups of the `others`. This knows nothing of the rule. Each group's label ends with `tail`.
fn write_largest(what: &str, text: &str, others: &[Vec<Range<usize>>], tail: &str) {
    let mut count = 40_000;
    loop {
        let mut request = grouping(&[&[copies(count)], others].concat());
        let groups = request.groupings.iter_mut().flat_map(|grouping| &mut grouping.groups);
        groups.for_each(|group| group.label += tail);
        if let Some(written) = answer(what, text, &request) {
            assert!(count < 40_000, "{what}: this isn't near the limit");
            return println!("{what}: {count} copies, {} MB", written.len() / 1_000_000);
        }
        count = count * 19 / 20;
    }
}

/// Each test takes several GB for some seconds, so only slow/memory.sh runs them.
macro_rules! at_the_limit {
    ($($name:ident: $test:expr;)*) => { $(#[test] #[ignore] fn $name() { $test })* };
}

/// Each footnote has one line, which is repeated `counts` times in the dimensions after the first.
fn most_lines(sizes: &[usize], footnotes: usize, counts: &[usize], tail: &str) {
    let (table, lines) = (Table::numbered(sizes), [corner(1 + counts.len())]);
    let notes = (0..footnotes).map(|name| table.footnote(&name.to_string(), &lines));
    let text = table.headings() + &notes.collect::<String>() + "sparse 0 end";
    let others: Vec<_> = counts.iter().map(|&count| copies(count)).collect();
    write_largest("lines", &text, &others, tail);
}

/// One footnote has `count` lines, which name all 44 dimensions and differ only in the last five.
/// Any two differ in two of those, so none is broadened.
fn most_near_twins(count: usize) {
    let ending = |bits: usize| (0..5).map(|at| (39 + at, bits >> at & 1)).collect();
    let lines: Vec<_> = (0..count).map(|at| [corner(39), ending(at ^ at << 1)].concat()).collect();
    let text = footnoted(&[2; 44], &lines) + "sparse 0 end";
    write_largest("near twins", &text, &[copies(100)], "");
}

/// The table's first two rows have two cells each, followed by the dimensions `rest`. There are
/// `count` groups of both cells.
fn most_cells(rest: &[usize], values: &str, count: usize) {
    let text = headings(&[&[2, 2], rest].concat()) + values + " end";
    write_largest("cells", &text, &[vec![0..2; count]], "");
}

/// A thousand different figures of `length` bytes, after `start`, at the positions from `first` on.
fn listed(first: usize, start: &str, length: usize) -> String {
    (0..1000).map(|at| format!("{}={start}{at:1>length$} ", first + at)).collect()
}

at_the_limit! {
    short_lines: most_lines(&[2; 2], 1, &[3000], "");
    lines_in_fives: most_lines(&[2; 3], 1, &[1000, 5], "");
    lines_of_many_labels: most_lines(&[2; 15], 1, &[2; 14], "");
    lines_that_differ_last: most_lines(&[2; 30], 1, &[&[100][..], &[1; 25], &[2; 3]].concat(), "");
    five_near_twins: most_near_twins(5);
    seven_near_twins: most_near_twins(7);
    lines_among_many_dimensions: most_lines(&[vec![2; 2], vec![1; 2000]].concat(), 1, &[100], "");
    lines_of_many_footnotes: most_lines(&[2; 15], 5000, &[10], "");
    lines_of_middling_labels: most_lines(&[2; 2], 1, &[3000], &"x".repeat(35));
    lines_full_of_quotes: most_lines(&[2; 2], 1, &[500], &"\"".repeat(990));
    short_cells: most_cells(&[100_000; 2], &format!("sparse 0 {}", listed(0, "", 4)), 100);
    long_cells: most_cells(&[100_000; 2], &format!("sparse 0 {}", listed(0, "", 50)), 100);
    very_long_cells: most_cells(&[1000], &format!("sparse 0 {}", listed(0, "", 1000)), 10);
    sums_longer_than_their_parts: {
        let values = format!("sparse 0 {}{}", listed(0, "", 1000), listed(1000, "0.", 998));
        most_cells(&[1000], &values, 10)
    };
    cells_and_lines: {
        let start = footnoted(&[2, 1000, 2], &[vec![(0, 0), (2, 0)]]);
        let text = start + "sparse 0 " + &listed(0, "", 50) + "end";
        write_largest("both", &text, &[bands(1000, 1000), copies(1000)], "")
    };
    sums_of_a_long_fill: {
        let text = headings(&[2, 2, 1000]) + "sparse " + &"9".repeat(50) + " ";
        let groups = [vec![0..2; 100], vec![1..2; 10_000]].concat();
        write_largest("fill", &(text + &listed(0, "", 50) + "end"), &[groups], "")
    };
}
