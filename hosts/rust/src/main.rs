//! Shows the posts that a chapter would become. A posting tool would send each one instead.

use std::error::Error;
use std::io::{self, Write};
use std::process::ExitCode;

use stet_postsplit::{split, Boundary, Options, TagKind, TagRule};

fn main() -> ExitCode {
    match run() {
        Ok(()) => ExitCode::SUCCESS,
        Err(error) => {
            eprintln!("preview: {error}");
            ExitCode::FAILURE
        }
    }
}

fn run() -> Result<(), Box<dyn Error>> {
    let options = read_options().ok_or("usage: preview LIMIT [NOTE] < CHAPTER")?;
    let chapter = io::read_to_string(io::stdin())?;

    let mut out = io::stdout().lock();
    for post in split(&chapter, &options)? {
        let length = post.text.chars().count();
        let warning = match post.ends_at {
            Boundary::Character | Boundary::Word | Boundary::Clause => ", ends mid-sentence",
            _ => "",
        };
        let separator = if post.title.is_empty() { "" } else { " | " };
        writeln!(
            out,
            "===== post {}: {length} characters{warning}{separator}{}",
            post.number, post.title
        )?;
        writeln!(out, "{}", post.text)?;
    }
    Ok(())
}

fn read_options() -> Option<Options> {
    let mut args = std::env::args_os().skip(1);
    let limit = args.next()?.to_str()?.parse().ok()?;
    let note = args.next().unwrap_or_default().into_string().ok()?;
    let mark = |name: &str, kind| TagRule {
        name: name.into(),
        kind,
    };
    let options = Options {
        note,
        tags: vec![mark("split", TagKind::Break), mark("keep", TagKind::Keep)],
        ..Options::with_defaults(limit)
    };
    args.next().is_none().then_some(options)
}
