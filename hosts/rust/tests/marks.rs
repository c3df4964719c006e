//! Uses the author's marks as a posting tool would.

use std::time::{Duration, Instant};

use stet_postsplit::{split, stet, Boundary, Options, Problem, TagKind, TagRule};

fn with_marks(limit: usize) -> Options {
    let mark = |name: &str, kind| TagRule {
        name: name.into(),
        kind,
    };
    Options {
        tags: vec![mark("split", TagKind::Break), mark("keep", TagKind::Keep)],
        ..Options::with_defaults(limit)
    }
}

#[test]
fn a_marked_break_ends_a_post() {
    let chapter = "The door opened.\n\n[split]\n\nNobody was there.";
    let posts = split(chapter, &with_marks(1_000)).unwrap();
    let parts: Vec<_> = posts.iter().map(|p| (p.start, p.end, p.ends_at)).collect();
    assert_eq!(
        parts,
        [(0, 16, Boundary::Author), (27, 44, Boundary::Chapter)]
    );
}

#[test]
fn an_impossible_break_has_its_place_as_a_value() {
    let outcome = split("[keep]One. [split]Two.[/keep]", &with_marks(1_000));
    let Err(stet::Error::Failed(Problem::ImpossibleBreak { place })) = outcome else {
        panic!("expected an impossible break, and got {outcome:?}");
    };
    assert_eq!((place.line, place.column), (1, 12));
}

#[test]
fn a_passage_with_no_room_has_its_place_as_a_value() {
    let outcome = split("Hi.\n[keep]\nOne. Two.[/keep]", &with_marks(15));
    let Err(stet::Error::Failed(Problem::NoRoom {
        place,
        kept: Some(kept),
        ..
    })) = outcome
    else {
        panic!("expected no room for a passage, and got {outcome:?}");
    };
    assert_eq!((place.line, kept.line), (3, 2));
}

/// Each of these would take minutes if a step were quadratic.
#[test]
fn many_marks_are_quick() {
    let count = 200_000;
    for (opening, closing, posts) in [
        ("[split]", "", 2),
        ("[split] \n", "", 2),
        ("[split][i][/i]", "", 2),
        ("a[split]", "", count + 1),
        ("[x[split] ", "", count + 1),
        ("[keep]a", "[/keep]", 1),
        ("[keep][/keep]x", "", 1),
        ("[[keep]x=\"[/keep]", "", 1),
    ] {
        let chapter = format!("A[{}{}Z", opening.repeat(count), closing.repeat(count));
        let started = Instant::now();
        let outcome = split(&chapter, &with_marks(chapter.len()));
        assert_eq!(outcome.unwrap().len(), posts, "{opening:?}");
        assert!(started.elapsed() < Duration::from_secs(30), "{opening:?}");
    }
}
