//! Runs the built caller on the sample chapters.

use std::fs::File;
use std::process::Command;

fn preview(args: &[&str]) -> (i32, String, String) {
    preview_of("sample.txt", args)
}

/// Returns the exit code, the output and the errors.
fn preview_of(chapter: &str, args: &[&str]) -> (i32, String, String) {
    let output = Command::new(env!("CARGO_BIN_EXE_preview"))
        .args(args)
        .stdin(File::open(chapter).unwrap())
        .output()
        .unwrap();
    let text = |bytes| String::from_utf8(bytes).unwrap();
    (
        output.status.code().unwrap(),
        text(output.stdout),
        text(output.stderr),
    )
}

#[test]
fn prints_each_post() {
    let (code, output, errors) = preview(&["240", "CW: grief"]);
    assert_eq!((code, errors.as_str()), (0, ""));
    assert_eq!(output.matches("===== post").count(), 4);
    assert!(output.contains("CW: grief\nPart 4/4\n\n[spoiler=What she found]"));
    assert!(!output.contains("mid-sentence"));
}

#[test]
fn follows_the_authors_marks() {
    let expected = "===== post 1: 26 characters | The door opened.\n\
        Part 1/3\n\nThe door opened.\n\
        ===== post 2: 56 characters | Nobody was there, but someone had left a\n\
        Part 2/3\n\nNobody was there, but someone had left a card.\n\
        ===== post 3: 42 characters | Roses are red. The sea is gray.\n\
        Part 3/3\n\nRoses are red.\n\nThe sea is gray.\n";
    assert_eq!(
        preview_of("marked.txt", &["80"]),
        (0, expected.into(), String::new())
    );
}

#[test]
fn shows_no_title_for_a_post_that_starts_in_a_spoiler() {
    let output = preview(&["240", "CW: grief"]).1;
    let lines: Vec<_> = output.lines().filter(|l| l.starts_with("=====")).collect();
    assert!(lines[0].ends_with(" characters | Chapter 9: The Lamp Room The ferry left"));
    assert!(lines[3].ends_with(" characters"));
}

#[test]
fn warns_of_a_divided_sentence() {
    assert!(preview(&["90"]).1.contains("ends mid-sentence"));
}

#[test]
fn reports_a_refusal_and_prints_no_posts() {
    let message = "preview: the note and the label are 10 long, and fill the post\n";
    assert_eq!(preview(&["5"]), (1, String::new(), message.into()));
}

#[test]
fn explains_its_arguments() {
    let message = "preview: usage: preview LIMIT [NOTE] < CHAPTER\n";
    for args in [&[][..], &["many"], &["90", "note", "extra"]] {
        assert_eq!(preview(args), (1, String::new(), message.into()));
    }
}
