use std::ffi::OsStr;
use std::os::unix::ffi::OsStrExt;
use std::process::{Command, Output};
use stet_cube::{
    describe, extract, stet, BadRequest, Choice, ExtractFailure, Fault, Request, Side,
};

const POPULATION: &str = include_str!("../../../examples/population.txt");

fn keeping(dimension: &str, category: &str) -> Request {
    let choice = Choice { dimension: dimension.into(), categories: vec![category.into()] };
    Request { selection: vec![choice], ..Request::default() }
}

fn download(args: impl AsRef<[u8]>) -> Output {
    download_from("population", args)
}

fn download_from(example: &str, args: impl AsRef<[u8]>) -> Output {
    let file = format!("{}/../../examples/{example}.txt", env!("CARGO_MANIFEST_DIR"));
    let args = args.as_ref().split(|byte| *byte == b' ').map(OsStr::from_bytes);
    Command::new(env!("CARGO_BIN_EXE_download")).arg(file).args(args).output().unwrap()
}

#[test]
fn the_headings_arrive_as_rust_values() {
    let year = &describe(POPULATION).unwrap().dimensions[2];
    assert_eq!((year.name.as_str(), year.side), ("Year", Side::Column));
    assert_eq!(year.categories, ["2020", "2021", "2022"]);
}

#[test]
fn a_bad_request_and_a_bad_table_are_told_apart() {
    assert!(matches!(
        extract(POPULATION, &keeping("Sex", "F")),
        Err(stet::Error::Failed(ExtractFailure::BadRequest(BadRequest::UnknownDimension(_))))
    ));

    let misspelled = POPULATION.replace("47.11c", "47.11C");
    let error = extract(&misspelled, &keeping("Year", "2020")).unwrap_err();
    assert!(!format!("{error} {error:?}").contains("47"));
    assert!(matches!(
        error,
        stet::Error::Failed(ExtractFailure::BadTable(bad)) if bad.fault == Fault::BadCell
    ));
}

#[test]
fn downloads_on_several_threads_get_their_own_answers() {
    std::thread::scope(|scope| {
        for (year, cells) in
            [("2020", "101.0\n0\n"), ("2021", "102.50\n..\n"), ("2022", "103p\nc\n")]
        {
            scope.spawn(move || {
                for _ in 0..200 {
                    assert!(extract(POPULATION, &keeping("Year", year)).unwrap().contains(cells));
                }
            });
        }
    });
}

#[test]
fn the_command_prints_a_pivoted_slice() {
    let output = download("--keep Region North --keep Year 2022 --keep Year 2021 --row Year --column Region --column Age");
    assert!(output.status.success());
    assert_eq!(
        String::from_utf8(output.stdout).unwrap(),
        r#"table "Population by region, age and year, in thousands"
row "Year": "2022" "2021"
column "Region": "North"
column "Age": "0-64" "65+"
note "Boundary changed."
  on "Year"="2022"
dense
103p c
102.50 ..
end
"#
    );
}

#[test]
fn the_command_prints_a_total_beside_its_part() {
    let output = download("--group Region All North --group Region South South --group Age Any 0-64 --group Region All South --group Age Any 65+ --keep Year 2020");
    assert!(output.status.success());
    assert_eq!(
        String::from_utf8(output.stdout).unwrap(),
        r#"table "Population by region, age and year, in thousands"
row "Region": "All" "South"
row "Age": "Any"
column "Year": "2020"
note "Census count."
dense
513.0
412
end
"#
    );
}

#[test]
fn the_command_names_the_group_that_it_refuses() {
    let output = download("--group Region All North --group Region All North");
    assert_eq!((output.status.code(), output.stdout.len()), (Some(1), 0));
    let message = String::from_utf8(output.stderr).unwrap();
    assert_eq!(message, "the group \"All\" of \"Region\" has \"North\" twice\n");
    assert!(download("--group Region All").stderr.starts_with(b"usage:"));
}

#[test]
fn the_command_leaves_out_empty_categories() {
    let output = download_from("exports", "--leave-out-empty Product --leave-out-empty Partner");
    assert!(output.status.success());
    assert_eq!(
        String::from_utf8(output.stdout).unwrap(),
        r#"table "Exports"
row "Product": "Fish" "Ore" "Silk"
column "Partner": "A" "C"
note "By sea."
  on "Product"="Fish"
dense
12 7.5p
0 -0.001
+000 0.001
end
"#
    );
}

#[test]
fn the_command_names_a_dimension_whose_empty_categories_it_cannot_leave_out() {
    for (names, message) in [
        ("Year", "the table has no dimension \"Year\"\n"),
        (
            "Product --leave-out-empty Product",
            "the empty categories of \"Product\" are left out twice\n",
        ),
    ] {
        let output = download_from("exports", format!("--leave-out-empty {names}"));
        assert_eq!((output.status.code(), output.stdout.len()), (Some(1), 0));
        assert_eq!(String::from_utf8(output.stderr).unwrap(), message);
    }
    assert!(download("--leave-out-empty").stderr.starts_with(b"usage:"));
}

#[test]
fn the_command_says_why_it_refuses() {
    let output = download("--row Year");
    assert_eq!((output.status.code(), output.stdout.len()), (Some(1), 0));
    assert_eq!(String::from_utf8(output.stderr).unwrap(), "the layout leaves out \"Region\"\n");
}

#[test]
fn the_command_refuses_a_label_in_latin_1() {
    let output = download(b"--keep Region \xC5land");
    assert_eq!((output.status.code(), output.stdout.len()), (Some(1), 0));
    assert_eq!(String::from_utf8(output.stderr).unwrap(), "\"\\xC5land\" isn't UTF-8\n");
}

#[test]
fn the_command_looks_for_a_file_whose_name_is_in_latin_1() {
    let file = OsStr::from_bytes(b"\xC5land.txt");
    let output = Command::new(env!("CARGO_BIN_EXE_download")).arg(file).output().unwrap();
    assert_eq!(output.status.code(), Some(1));
    assert!(String::from_utf8(output.stderr).unwrap().contains("land.txt: No such file"));
}
