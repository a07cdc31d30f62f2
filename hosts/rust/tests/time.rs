//! Footnotes that have to be broadened in seconds. Run with `--nocapture` to see the times.
mod common;

use common::{bands, footnoted, grouping, headings, line_count, within, Line, Rng};
use std::collections::BTreeSet;
use stet_cube::{Choice, Layout, Request};

const MOST_SECONDS: u64 = 30;

fn random_lines(sizes: &[usize], named: &[usize], count: usize, rng: &mut Rng) -> Vec<Line> {
    (0..count).map(|_| named.iter().map(|&at| (at, rng.below(sizes[at]))).collect()).collect()
}

/// The dimensions are month, reporter, region, mode and product. The request is for rolling totals
/// of 12 months, and a total beside the modes.
fn rolling_totals(sizes: [usize; 5], count: usize, rng: &mut Rng) -> (String, Request) {
    let shapes = [[0, 1, 2], [0, 1, 4], [0, 1, 3], [1, 3, 4]];
    let lines = shapes.map(|named| random_lines(&sizes, &named, count, rng)).concat();
    let months = (12..=sizes[0]).map(|end| end - 12..end).collect();
    let modes = [bands(sizes[3], sizes[3]), bands(sizes[3], 1)].concat();
    let mut request = grouping(&[months, vec![], vec![], modes]);
    request.groupings.retain(|grouping| !grouping.groups.is_empty());
    (footnoted(&sizes, &lines) + "sparse 0 0=1 end", request)
}

/// FNV-1a.
fn checksum(text: &str) -> u64 {
    text.bytes()
        .fold(0xcbf29ce484222325, |sum, byte| (sum ^ byte as u64).wrapping_mul(0x100000001b3))
}

#[test]
fn a_total_that_the_footnote_covers_does_not_slow_rolling_totals() {
    let (text, request) = rolling_totals([240, 40, 2000, 8, 5000], 20_000, &mut Rng(1));
    let written = within(MOST_SECONDS, "rolling totals", text, request);
    assert!(written.contains("\n  on \"D3\"=\"0\"\n"));

    // These are of the answer that the slow search at commit 9f9cb34 gave, when it was left to
    // finish. No model checked it, so they only show that the text hasn't changed since.
    assert_eq!((line_count(&written), checksum(&written)), (171376, 13542686964400831639));
}

/// The dimensions are month, reporter, partner and product. The last of each of the first three is
/// empty, and the request leaves those out. The footnote is on all that remains, but it has each
/// product in `pieced` month by month, reporter by reporter or partner by partner.
fn pieced_products(sizes: [usize; 4], pieced: &[usize], mut lines: Vec<Line>) -> (String, Request) {
    for product in 0..sizes[3] {
        match pieced.iter().position(|&one| one == product).map(|index| index % 3) {
            Some(at) => lines.extend((0..sizes[at] - 1).map(|one| vec![(at, one), (3, product)])),
            None => lines.push(vec![(3, product)]),
        }
    }
    let position = |index: usize| {
        sizes[..3].iter().fold(0, |row, size| row * size + index % (size - 1)) * sizes[3]
            + index % sizes[3]
    };
    let positions: BTreeSet<_> = (0..*sizes.iter().max().unwrap()).map(position).collect();
    let cells: String = positions.iter().map(|position| format!("{position}=1 ")).collect();
    let text = footnoted(&sizes, &lines) + "sparse 0 " + &cells + "end";
    let leave_out_empty = ["D0", "D1", "D2"].map(String::from).to_vec();
    (text, Request { leave_out_empty, ..Request::default() })
}

#[test]
fn leaving_out_three_categories_lifts_a_footnote_to_the_table() {
    let (text, request) = pieced_products([24, 200, 200, 5000], &[0, 1, 2], vec![]);
    let written = within(MOST_SECONDS, "leaving out", text.clone(), request);
    let cells = written.strip_prefix(&(headings(&[23, 199, 199, 5000]) + "note \"N\"\nsparse 0\n"));
    assert_eq!(cells.unwrap().matches("=1\n").count(), 5000);

    let selection = [("D0", 23), ("D1", 199), ("D2", 199)].map(|(name, size)| Choice {
        dimension: name.into(),
        categories: (0..size).map(|category| category.to_string()).collect(),
    });
    let request = Request { selection: selection.to_vec(), ..Request::default() };
    assert!(within(MOST_SECONDS, "choosing", text, request) == written);
}

fn in_any_order(request: Request, dimensions: usize, rng: &mut Rng) -> Request {
    let rows = rng.shuffled(dimensions).iter().map(|at| format!("D{at}")).collect();
    Request { layout: Some(Layout { rows, columns: vec![] }), ..request }
}

#[test]
fn rolling_totals_are_quick_with_any_sizes_in_any_order() {
    for seed in 0..12 {
        let rng = &mut Rng(seed);
        let choices =
            [[60, 240, 480], [10, 40, 200], [30, 500, 5000], [2, 8, 50], [50, 2000, 9000]];
        let sizes = choices.map(|sizes| rng.pick(&sizes));
        let (text, request) = rolling_totals(sizes, rng.pick(&[5000, 20_000]), rng);
        within(MOST_SECONDS, &format!("rolling {sizes:?}"), text, in_any_order(request, 5, rng));
    }
}

#[test]
fn pieces_add_up_quickly_with_any_sizes_in_any_order() {
    for seed in 0..60 {
        let rng = &mut Rng(seed);
        let sizes = [0; 4].map(|_| rng.pick(&[24, 200, 1000, 10_000]));
        let pieced = &rng.shuffled(sizes[3])[..rng.pick(&[1, 3, 20])];

        // These lines add nothing, but can lead a search astray.
        let needless = random_lines(&sizes, &[0, 1, 2], rng.pick(&[0, 20_000]), rng);
        let (text, request) = pieced_products(sizes, pieced, needless);
        let request = in_any_order(request, 4, rng);
        let written = within(MOST_SECONDS, &format!("pieces {sizes:?}"), text, request);
        assert!(written.contains("\nnote \"N\"\nsparse 0\n"));
    }
}
