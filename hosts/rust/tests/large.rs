//! Splits chapters of a few megabytes, in shapes that would take hours if a step were quadratic.

use std::time::{Duration, Instant};

use stet_postsplit::{split, Options};

const SIZE: usize = 2_000_000;

fn filled_with(piece: &str) -> String {
    piece.repeat(SIZE / piece.len())
}

/// Checks that the posts fit, and skip nothing but whitespace.
fn check(chapter: &str, limit: usize) {
    let mut covered = 0;
    for post in split(chapter, &Options::with_defaults(limit)).unwrap() {
        assert!(post.text.chars().count() <= limit);
        assert!(post.title.chars().count() <= 40);
        assert!(post.text.contains(&chapter[post.start..post.end]));
        assert_eq!(chapter[covered..post.start].trim(), "");
        covered = post.end;
    }
    assert_eq!(chapter[covered..].trim(), "");
}

#[test]
fn a_whole_novel() {
    let novel = filled_with(include_str!("../sample.txt"));
    for limit in [200, 20_000, 10 * SIZE] {
        check(&novel, limit);
    }
}

#[test]
fn one_piece_repeated() {
    for piece in [
        "a", "[", "\"", "\"\u{a0}", "a.", "*\n", "🇳🇿", "[x=\"", "[x a='", "[sic]", "。」",
    ] {
        check(&filled_with(piece), 20_000);
    }
}

#[test]
fn deep_nesting() {
    let depth = 100_000;
    let chapter = "[i]".repeat(depth) + &filled_with("Down. ") + &"[/i]".repeat(depth);
    check(&chapter, 1_000_000);
}

#[test]
fn unknown_tags_inside_each_others_values() {
    let started = Instant::now();
    check(&filled_with(" a=\"[x=b\""), 20_000);
    assert!(started.elapsed() < Duration::from_secs(30));
}
