//! Builds large tables and requests, and times the calls.
#![allow(dead_code)] // No file of tests uses all of these.
use std::time::{Duration, Instant};
use std::{fmt::Write, ops::Range};
use stet_cube::{extract, Group, Grouping, Request};

pub struct Dimension {
    pub name: String,
    pub labels: Vec<String>,
}

impl Dimension {
    pub fn new(name: &str, size: usize, label: impl Fn(usize) -> String) -> Self {
        Dimension { name: name.into(), labels: (0..size).map(label).collect() }
    }

    /// These are named D0, D1 and so on, and their categories by number.
    fn numbered(at: usize, size: usize) -> Self {
        Dimension::new(&format!("D{at}"), size, |category| category.to_string())
    }

    /// Each group is a label and a range of categories, which may run past the last one.
    pub fn grouping(&self, groups: impl Iterator<Item = (String, Range<usize>)>) -> Grouping {
        let groups = groups.map(|(label, range)| Group {
            label,
            categories: self.labels[range.start..].iter().take(range.len()).cloned().collect(),
        });
        Grouping { dimension: self.name.clone(), groups: groups.collect() }
    }
}

/// Pairs of a dimension's index and a category's.
pub type Line = Vec<(usize, usize)>;

pub struct Table(pub Vec<Dimension>);

impl Table {
    pub fn numbered(sizes: &[usize]) -> Self {
        Table(sizes.iter().enumerate().map(|(at, &size)| Dimension::numbered(at, size)).collect())
    }

    pub fn headings(&self) -> String {
        let mut text = String::from("table \"Large\"\n");
        for Dimension { name, labels } in &self.0 {
            writeln!(text, "row \"{name}\": \"{}\"", labels.join("\" \"")).unwrap();
        }
        text
    }

    pub fn footnote(&self, name: &str, lines: &[Line]) -> String {
        let mut text = format!("note \"{name}\"\n");
        for line in lines {
            text += "  on";
            for &(at, category) in line {
                write!(text, r#" "{}"="{}""#, self.0[at].name, self.0[at].labels[category])
                    .unwrap();
            }
            text.push('\n');
        }
        text
    }
}

/// Returns the headings of a numbered table.
pub fn headings(sizes: &[usize]) -> String {
    Table::numbered(sizes).headings()
}

/// Returns the headings of a numbered table, and its one footnote, N.
pub fn footnoted(sizes: &[usize], lines: &[Line]) -> String {
    let table = Table::numbered(sizes);
    table.headings() + &table.footnote("N", lines)
}

/// Groups a numbered table's first dimensions by ranges of categories, and numbers the groups.
pub fn grouping(dimensions: &[Vec<Range<usize>>]) -> Request {
    let groupings = dimensions.iter().enumerate().map(|(at, ranges)| {
        let size = ranges.iter().map(|range| range.end).max().unwrap_or(0);
        let labels = (0..).map(|index: usize| index.to_string());
        Dimension::numbered(at, size).grouping(labels.zip(ranges.iter().cloned()))
    });
    Request { groupings: groupings.collect(), ..Request::default() }
}

pub fn bands(size: usize, width: usize) -> Vec<Range<usize>> {
    (0..size).step_by(width).map(|start| start..start + width).collect()
}

/// Returns the answer or the refusal, and prints how long the call took.
pub fn timed(what: &str, text: &str, request: &Request) -> Result<String, String> {
    let start = Instant::now();
    let written = extract(text, request);
    println!("{what}: {} MB in {:.2?}", text.len() / 1_000_000, start.elapsed());
    written.map_err(|error| error.to_string())
}

/// Returns the answer, or panics after this many seconds, without waiting for the call to end.
pub fn within(seconds: u64, what: &str, text: String, request: Request) -> String {
    let (sender, receiver) = std::sync::mpsc::channel();
    let name = what.to_string();
    std::thread::spawn(move || sender.send(timed(&name, &text, &request)));
    receiver.recv_timeout(Duration::from_secs(seconds)).expect(what).unwrap()
}

pub fn line_count(text: &str) -> usize {
    text.matches("\n  on ").count()
}

/// The same numbers on every run.
pub struct Rng(pub u64);

impl Rng {
    pub fn below(&mut self, limit: usize) -> usize {
        self.0 = self.0.wrapping_mul(6364136223846793005).wrapping_add(1442695040888963407);
        (self.0 >> 33) as usize % limit
    }

    pub fn pick<T: Copy>(&mut self, choices: &[T]) -> T {
        choices[self.below(choices.len())]
    }

    pub fn shuffled(&mut self, count: usize) -> Vec<usize> {
        let mut order: Vec<_> = (0..count).collect();
        (1..count).for_each(|at| order.swap(at, self.below(at + 1)));
        order
    }
}
