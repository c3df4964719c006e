//! Calls the library as a posting tool would.

use stet_postsplit::{split, stet, Boundary, Flaw, Options, Problem, TagKind, TagRule, Unit};

const SAMPLE: &str = include_str!("../sample.txt");

#[test]
fn posts_are_numbered_under_the_note() {
    let options = Options {
        note: "CW: grief".into(),
        ..Options::with_defaults(240)
    };
    let posts = split(SAMPLE, &options).unwrap();

    let endings: Vec<_> = posts.iter().map(|post| post.ends_at).collect();
    assert_eq!(
        endings,
        [
            Boundary::Scene,
            Boundary::Paragraph,
            Boundary::Sentence,
            Boundary::Chapter
        ]
    );
    for (post, number) in posts.iter().zip(1..) {
        assert_eq!(post.number, number);
        assert!(post
            .text
            .starts_with(&format!("CW: grief\nPart {number}/4\n\n")));
        assert!(post.text.contains(&SAMPLE[post.start..post.end]));
        assert!(post.text.chars().count() <= 240);
    }
}

#[test]
fn each_unit_fills_a_post_as_rust_counts_it() {
    for unit in [Unit::Characters, Unit::Utf16Units, Unit::Bytes] {
        let options = Options {
            unit,
            ..Options::with_defaults(50)
        };
        let text = &split(&"🦊".repeat(60), &options).unwrap()[0].text;
        let length = match unit {
            Unit::Characters => text.chars().count(),
            Unit::Utf16Units => text.encode_utf16().count(),
            Unit::Bytes => text.len(),
        };
        assert_eq!(length, 50);
    }
}

#[test]
fn a_forums_own_tag_can_be_declared() {
    let tags = vec![TagRule {
        name: "blur".into(),
        kind: TagKind::Span,
    }];
    let options = Options {
        tags,
        ..Options::with_defaults(35)
    };
    let posts = split("[blur]He lied. She knew.[/blur]", &options).unwrap();
    assert_eq!(posts[1].text, "Part 2/2\n\n[blur]She knew.[/blur]");
}

#[test]
fn broken_markup_is_an_error_to_match_on() {
    let outcome = split("One.\n[spoiler]Two.", &Options::with_defaults(100));
    let Err(stet::Error::Failed(Problem::BrokenChapter(error))) = outcome else {
        panic!("expected a broken chapter, and got {outcome:?}");
    };
    assert_eq!(error.flaw, Flaw::NeverClosed);
    assert_eq!((error.tag.as_str(), error.place.line), ("spoiler", 2));
}

#[test]
fn a_refusal_gives_its_unknown_pair_as_values() {
    let chapter =
        "[User joined]\n\nAnn waved at us.\n\nBob waved back.\n\nThanks to [user=1]Ann[/user].";
    let error = split(chapter, &Options::with_defaults(60)).unwrap_err();
    assert_eq!(
        error.to_string(),
        "what's at line 1, column 1 can't be divided, and needs a post of 88; \
         it holds the undeclared tag [User], which closes at line 7, column 22"
    );
    let stet::Error::Failed(Problem::NoRoom {
        place,
        length,
        pair: Some(pair),
        kept: None,
    }) = error
    else {
        panic!("expected no room for a pair, and got {error:?}");
    };
    assert_eq!((place.line, place.column, length), (1, 1, 88));
    assert_eq!(pair.name, "User");
    assert_eq!((pair.closes_at.line, pair.closes_at.column), (7, 22));
}
