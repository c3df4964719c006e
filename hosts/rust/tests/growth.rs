//! Looks for any piece of markup whose repeats take more than their share of time.

use std::time::{Duration, Instant};

use stet_postsplit::{split, Options};

const FRAGMENTS: [&str; 16] = [
    "",
    "[",
    "]",
    "[/x",
    "[x=b",
    " a=\"",
    "\"",
    " ",
    "\n",
    "a.",
    "*",
    "[i][/i]",
    "[i]\u{301}[/i]",
    "[i]🇳[/i]",
    "\u{a0}",
    "[code][/[/code]",
];

const QUOTATION_FRAGMENTS: [&str; 10] = ["", "«", "»", "“", "”", ".", ",", "—", " ", "\u{a0}"];

/// A refusal has to be quick too, so the outcome doesn't matter.
fn time_to_split(piece: &str, size: usize) -> Duration {
    let chapter = format!("A{}Z", piece.repeat(size / piece.len()));
    let started = Instant::now();
    let _ = split(&chapter, &Options::with_defaults(1_000));
    started.elapsed()
}

/// Eight times the text takes 8 times as long if every step is linear, and 64 if one is quadratic.
/// A busy machine only adds time, so this goes by the best of several tries.
fn grows_in_proportion(piece: &str) -> bool {
    let (mut short, mut long) = (Duration::MAX, Duration::MAX);
    (0..20).any(|_| {
        short = short.min(time_to_split(piece, 5_000));
        long = long.min(time_to_split(piece, 40_000));
        long < 24 * short + Duration::from_millis(5)
    })
}

/// Tries every piece of up to three fragments. The first fragment has to be empty.
fn check_pieces_of(fragments: &[&str]) {
    for &first in &fragments[1..] {
        for second in fragments {
            for third in fragments {
                let piece = [first, second, third].concat();
                assert!(grows_in_proportion(&piece), "{piece:?} is too slow");
            }
        }
    }
}

#[test]
fn time_grows_in_proportion_to_the_chapter() {
    check_pieces_of(&FRAGMENTS);
    check_pieces_of(&QUOTATION_FRAGMENTS);
}
