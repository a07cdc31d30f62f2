//! What groups repeat has to fit in 4 GB, or be refused promptly.
mod common;

use common::{footnote, grouping, headings, line_count, Line};
use std::{ops::Range, sync::Mutex, time::Instant};
use stet_cube::{extract, stet, BadRequest, ExtractFailure, Request};

/// Returns the answer, or `None` if it's too large. Panics if the call needs more than 4 GB, or is
/// slow to refuse.
fn answer(what: &str, text: &str, request: &Request) -> Option<String> {
    static ONE_AT_A_TIME: Mutex<()> = Mutex::new(());
    let _turn = ONE_AT_A_TIME.lock();
    let start = Instant::now();
    match stet::Limits::new().memory(4_000_000_000).run(|| extract(text, request)) {
        Ok(written) => Some(written),
        Err(stet::Error::Failed(ExtractFailure::BadRequest(BadRequest::TooLarge))) => {
            assert!(start.elapsed().as_secs() < 10, "{what}: slow to refuse");
            None
        }
        Err(error) => panic!("{what}: {error}"),
    }
}

/// `count` groups of the first category, and one of the second.
fn copies(count: usize) -> Vec<Range<usize>> {
    [vec![0..1; count], vec![1..2]].concat()
}

/// The line on the first category of the first `count` dimensions.
fn corner(count: usize) -> Line {
    (0..count).map(|at| (at, 0)).collect()
}

/// Repeats a footnote's one line `count` times in each of the dimensions that it names.
fn repeat_line(dimensions: usize, named: usize, count: usize) -> Option<usize> {
    let text = headings(&vec![2; dimensions]) + &footnote("N", &[corner(named)]) + "sparse 0 end";
    let written = answer("one line", &text, &grouping(&vec![copies(count); named]))?;
    Some(line_count(&written))
}

#[test]
fn millions_of_lines_from_one_are_refused() {
    assert_eq!(repeat_line(15, 3, 271), None);
    assert_eq!(repeat_line(3, 3, 271), None);
    assert_eq!(repeat_line(14, 14, 3), None);
}

#[test]
fn a_million_lines_from_one_are_written() {
    assert_eq!(repeat_line(15, 3, 100), Some(1_000_000));
}

#[test]
fn ten_million_figures_of_fifty_digits_are_written() {
    let figures = ["1", "2", "3", "4"].map(|digit| digit.repeat(50));
    let text = headings(&[2, 2]) + "dense " + &figures.join(" ") + " end";
    let groups = [vec![0..1; 1581], vec![1..2; 1581]].concat();
    let written = answer("fifty digits", &text, &grouping(&[groups.clone(), groups])).unwrap();
    assert!(written.contains(&format!("\nsparse {}\n0={}\n", figures[2], figures[0])));
    assert!(written.ends_with(&format!("\n9998243={}\nend\n", figures[3])));
}
