//! Runs the built caller on the sample chapter.

use std::fs::File;
use std::process::Command;

/// Returns the exit code, the output and the errors.
fn preview(args: &[&str]) -> (i32, String, String) {
    let output = Command::new(env!("CARGO_BIN_EXE_preview"))
        .args(args)
        .stdin(File::open("sample.txt").unwrap())
        .output()
        .unwrap();
    let text = |bytes| String::from_utf8(bytes).unwrap();
    (
        output.status.code().unwrap(),
        text(output.stdout),
        text(output.stderr),
    )
}

#[test]
fn prints_each_post() {
    let (code, output, errors) = preview(&["240", "CW: grief"]);
    assert_eq!((code, errors.as_str()), (0, ""));
    assert_eq!(output.matches("===== post").count(), 4);
    assert!(output.contains("CW: grief\nPart 4/4\n\n[spoiler=What she found]"));
    assert!(!output.contains("mid-sentence"));
}

#[test]
fn warns_of_a_divided_sentence() {
    assert!(preview(&["90"]).1.contains("ends mid-sentence"));
}

#[test]
fn reports_a_refusal_and_prints_no_posts() {
    let message = "preview: the note and the label are 10 long, and fill the post\n";
    assert_eq!(preview(&["5"]), (1, String::new(), message.into()));
}

#[test]
fn explains_its_arguments() {
    let message = "preview: usage: preview LIMIT [NOTE] < CHAPTER\n";
    for args in [&[][..], &["many"], &["90", "note", "extra"]] {
        assert_eq!(preview(args), (1, String::new(), message.into()));
    }
}
