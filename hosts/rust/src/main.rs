//! Stands in for the download service: prints the requested part of a stored table.
use std::{env, error::Error, fs, io::Write, path::PathBuf, process::ExitCode};
use stet_cube::{extract, Choice, Group, Grouping, Layout, Request};

const USAGE: &str = "usage: download FILE [--keep DIMENSION CATEGORY]... \
    [--group DIMENSION LABEL CATEGORY]... [--leave-out-empty DIMENSION]... \
    [--row DIMENSION]... [--column DIMENSION]...";

/// Groups and their categories keep the order in which they are first named.
fn add_to_group(groups: &mut Vec<Group>, label: String, category: String) {
    match groups.iter_mut().find(|group| group.label == label) {
        Some(group) => group.categories.push(category),
        None => groups.push(Group { label, categories: vec![category] }),
    }
}

fn parse_request(mut args: impl Iterator<Item = String>) -> Option<Request> {
    let mut selection: Vec<Choice> = Vec::new();
    let mut groupings: Vec<Grouping> = Vec::new();
    let (mut rows, mut columns) = (Vec::new(), Vec::new());
    let mut leave_out_empty = Vec::new();
    while let Some(flag) = args.next() {
        let dimension = args.next()?;
        match flag.as_str() {
            "--row" => rows.push(dimension),
            "--column" => columns.push(dimension),
            "--leave-out-empty" => leave_out_empty.push(dimension),
            "--keep" => {
                let category = args.next()?;
                match selection.iter_mut().find(|choice| choice.dimension == dimension) {
                    Some(choice) => choice.categories.push(category),
                    None => selection.push(Choice { dimension, categories: vec![category] }),
                }
            }
            "--group" => {
                if groupings.iter().all(|grouping| grouping.dimension != dimension) {
                    groupings.push(Grouping { dimension: dimension.clone(), groups: vec![] });
                }
                let grouping = groupings.iter_mut().find(|one| one.dimension == dimension)?;
                add_to_group(&mut grouping.groups, args.next()?, args.next()?);
            }
            _ => return None,
        }
    }
    let has_layout = !rows.is_empty() || !columns.is_empty();
    let layout = has_layout.then_some(Layout { rows, columns });
    Some(Request { selection, layout, groupings, leave_out_empty })
}

fn run() -> Result<(), Box<dyn Error>> {
    let mut args = env::args_os().skip(1);
    let path = PathBuf::from(args.next().ok_or(USAGE)?);
    let words = args
        .map(|arg| arg.into_string().map_err(|arg| format!("{arg:?} isn't UTF-8")))
        .collect::<Result<Vec<_>, _>>()?;
    let request = parse_request(words.into_iter()).ok_or(USAGE)?;
    let text = fs::read_to_string(&path).map_err(|error| format!("{}: {error}", path.display()))?;
    Ok(std::io::stdout().write_all(extract(&text, &request)?.as_bytes())?)
}

fn main() -> ExitCode {
    match run() {
        Ok(()) => ExitCode::SUCCESS,
        Err(error) => {
            eprintln!("{error}");
            ExitCode::FAILURE
        }
    }
}
