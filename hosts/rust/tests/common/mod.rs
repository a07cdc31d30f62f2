//! Builds large tables and requests. Dimensions are named D0, D1 and so on, and categories by number.
#![allow(dead_code)] // No file of tests uses all of these.
use std::{fmt::Write, ops::Range};
use stet_cube::{Group, Grouping, Request};

pub fn headings(sizes: &[usize]) -> String {
    let mut text = String::from("table \"Large\"\n");
    for (dimension, size) in sizes.iter().enumerate() {
        write!(text, "row \"D{dimension}\":").unwrap();
        (0..*size).for_each(|category| write!(text, " \"{category}\"").unwrap());
        text.push('\n');
    }
    text
}

/// Groups the first dimensions by ranges of their categories.
pub fn grouping(dimensions: &[Vec<Range<usize>>]) -> Request {
    let to_group = |(label, range): (usize, &Range<usize>)| Group {
        label: label.to_string(),
        categories: range.clone().map(|category| category.to_string()).collect(),
    };
    let groupings = dimensions.iter().enumerate().map(|(dimension, ranges)| Grouping {
        dimension: format!("D{dimension}"),
        groups: ranges.iter().enumerate().map(to_group).collect(),
    });
    Request { groupings: groupings.collect(), ..Request::default() }
}

pub fn bands(size: usize, width: usize) -> Vec<Range<usize>> {
    (0..size).step_by(width).map(|start| start..start + width).collect()
}

/// Pairs of a dimension's index and a category's.
pub type Line = Vec<(usize, usize)>;

pub fn footnote(name: &str, lines: &[Line]) -> String {
    let mut text = format!("note \"{name}\"\n");
    for line in lines {
        text += "  on";
        line.iter().for_each(|(at, category)| write!(text, r#" "D{at}"="{category}""#).unwrap());
        text.push('\n');
    }
    text
}

pub fn line_count(text: &str) -> usize {
    text.matches("\n  on ").count()
}

/// The same numbers on every run.
pub struct Rng(pub u64);

impl Rng {
    pub fn below(&mut self, limit: usize) -> usize {
        self.0 = self.0.wrapping_mul(6364136223846793005).wrapping_add(1442695040888963407);
        (self.0 >> 33) as usize % limit
    }

    pub fn pick<T: Copy>(&mut self, choices: &[T]) -> T {
        choices[self.below(choices.len())]
    }

    pub fn shuffled(&mut self, count: usize) -> Vec<usize> {
        let mut order: Vec<_> = (0..count).collect();
        (1..count).for_each(|at| order.swap(at, self.below(at + 1)));
        order
    }
}
