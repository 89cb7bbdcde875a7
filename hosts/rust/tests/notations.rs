//! Moves and changes notations, which no answer lists, while a file is open and while it's closed.

mod dice;
mod screen;

use screen::statuses;
use std::collections::HashSet;
use std::time::Duration;
use stet_recheck::{Answer, Scheduler, Status, View};
use toy_editor::line::Line;
use toy_editor::server::{Result, Server};
use toy_editor::{blocks, checker};

const N: &str = "notation base 2";

/// This is only true below N.
const T: &str = "theorem t 1 + 1 = 10 by compute";

fn all_of(line_count: usize) -> View {
    View { start: 0, end: line_count, cursor: 0 }
}

fn with_both_verified() -> Result<Server> {
    let mut server = Server::new(8, Duration::ZERO)?;
    server.edit(0..0, &[N, T], all_of(2))?;
    server.settle()?;
    assert!(matches!(statuses(&server)[..], [Status::Verified(_), Status::Verified(_)]));
    Ok(server)
}

fn reopened(server: &Server, texts: &[&str]) -> Result<Server> {
    let mut server = Server::load(&server.save()?, 8, Duration::ZERO)?;
    server.edit(0..0, texts, all_of(texts.len()))?;
    Ok(server)
}

fn assert_is_checked_and_fails(mut server: Server, position: usize) -> Result<()> {
    assert_eq!(statuses(&server)[position], Status::Checking);
    server.settle()?;
    assert!(matches!(statuses(&server)[position], Status::Failed(_)));
    Ok(())
}

#[test]
fn a_theorem_that_is_moved_above_a_notation_is_checked() -> Result<()> {
    let mut server = with_both_verified()?;
    server.edit(0..2, &[T, N], all_of(2))?;
    assert_is_checked_and_fails(server, 0)
}

/// The toy server leaves ids in their places, where a real one moves them with their blocks.
#[test]
fn a_theorem_that_takes_its_id_above_a_notation_is_checked() -> Result<()> {
    let file = with_both_verified()?.file().to_vec();
    let mut scheduler = Scheduler::new(8)?;
    let opening = blocks::edit(&[], 0..0, &file);
    for check in scheduler.report_edit(&opening, &all_of(2))?.check {
        scheduler.report_answer(check.id, &Answer::Verified(vec![]))?;
    }

    let swap = blocks::edit(&file, 0..2, &[file[1].clone(), file[0].clone()]);
    let checks = scheduler.report_edit(&swap, &all_of(2))?.check;
    assert!(checks.len() == 1 && checks[0].block == file[1].id);
    assert_eq!(scheduler.status(file[1].id)?, Some(Status::Checking));
    Ok(())
}

#[test]
fn a_theorem_that_is_cut_and_pasted_above_a_notation_is_checked() -> Result<()> {
    let mut server = with_both_verified()?;
    server.edit(1..2, &[], all_of(1))?;
    server.edit(0..0, &[T], all_of(2))?;
    assert_is_checked_and_fails(server, 0)
}

#[test]
fn a_reopened_theorem_is_checked_just_when_the_notations_above_it_have_changed() -> Result<()> {
    let first = with_both_verified()?;
    let same = reopened(&first, &[N, T])?;
    assert!(same.started.is_empty() && statuses(&same) == [Status::Loaded, Status::Loaded]);

    for texts in [&[T][..], &["notation base 3", T], &[N, "notation base 3", T]] {
        assert_is_checked_and_fails(reopened(&first, texts)?, texts.len() - 1)?;
    }
    Ok(())
}

#[test]
fn fingerprints_are_those_that_an_earlier_build_saved() -> Result<()> {
    // It saved this for `with_both_verified`.
    let saved = b"\x69\x00\x00\x00\x00\x00\x00\x00\x70\x6f\x21\xb9\x72\x82\xc8\x37\x83\x0d\x58\x4f\
        \x62\xf3\xb7\x03\xa2\x05\xaa\x0a\x55\x85\x9b\x96\x36\xaf\x23\xc1\xe0\xe0\x83\xc4\x04\x6a\
        \x97\xd8\xf3\x01\x60\x1f\xce\x49\x2d\xb2\x7a\x6e\x2a\xda\x00\x40\x01\x1f\xd8\x79\x2d\x72\
        \x7a\xa9\xc7\x1f\x83\xc4\x04\x6a\x97\xd8\xf3\x00\x61\x41\x74\x1f\x0d\xa0\x26\xa9\x65\xe1\
        \xd2\x34\x01\x40\x62\x01\x82\xdf\x5b\x9b\x96\xc1\x18\xfc\x40\x83\xc4\x04\x6a\x97\xd8\xf3\
        \x00\x61\x41\x74\x1f\x0d\xa0\x26\xa9\x65\xe1\xd2\x34\x48\x46\x2c\xfb\x64\xd9\x58\x84";
    let mut server = Server::load(saved, 8, Duration::ZERO)?;
    server.edit(0..0, &[N, T], all_of(2))?;
    assert_eq!(statuses(&server), [Status::Loaded, Status::Loaded]);
    Ok(())
}

#[test]
fn a_new_notation_rechecks_only_the_lines_below_it_and_an_undo_none() -> Result<()> {
    let mut server = with_both_verified()?;
    server.edit(0..0, &["def one = 1"], all_of(3))?;
    server.settle()?;
    let before = statuses(&server);
    server.edit(2..2, &["notation base 3"], all_of(4))?;
    server.settle()?;
    server.edit(2..3, &[], all_of(3))?;
    assert_eq!(server.started, ["notation", "t", "one", "notation", "t"]);
    assert_eq!(statuses(&server), before);
    Ok(())
}

#[test]
fn respacing_a_notation_rechecks_from_there_down_with_the_same_verdicts() -> Result<()> {
    let file = ["def two = 2", N, "theorem a two = 10 by compute", "theorem b two = 11 by compute"];
    let mut server = Server::new(8, Duration::ZERO)?;
    server.edit(0..0, &file, all_of(4))?;
    server.settle()?;
    let before = statuses(&server);

    server.edit(1..2, &["notation  base 2"], all_of(4))?;
    assert_eq!(statuses(&server)[1..], vec![Status::Checking; 3]);
    server.settle()?;
    assert_eq!(statuses(&server)[0], before[0]);
    for verdicts in [before, statuses(&server)] {
        use Status::{Failed, Verified};
        assert!(matches!(verdicts[..], [Verified(_), Verified(_), Verified(_), Failed(_)]));
    }
    Ok(())
}

/// A line's text, after those of the notations above it.
type Reading = Vec<String>;

fn reading(server: &Server, position: usize) -> Reading {
    let file = server.file();
    let notations = file[..position].iter().filter(|line| line.text.starts_with("notation"));
    notations.chain([&file[position]]).map(|line| line.text.clone()).collect()
}

/// Call this after each report. `checked` has the readings of all the checks that have started.
fn assert_no_stale_verdict(server: &Server, checked: &mut HashSet<Reading>) {
    for (position, status) in statuses(server).into_iter().enumerate() {
        let reading = reading(server, position);
        let is_right = matches!(checker::check(server.file(), position), Answer::Verified(_));
        match status {
            Status::Checking => _ = checked.insert(reading),
            Status::Failed(_) => assert!(!is_right, "{reading:?}"),
            Status::Waiting => {}
            _ => assert!(is_right && checked.contains(&reading), "{reading:?}"),
        }
    }
}

/// Reports just the lines that differ.
fn change_to(server: &mut Server, texts: &[&str]) -> Result<()> {
    let is_same = |(line, text): &(&Line, &&str)| line.text == **text;
    let file = server.file();
    let start = file.iter().zip(texts).take_while(is_same).count();
    let tails = file[start..].iter().rev().zip(texts[start..].iter().rev());
    let kept = tails.take_while(is_same).count();
    server.edit(start..file.len() - kept, &texts[start..texts.len() - kept], all_of(texts.len()))
}

#[test]
fn no_line_is_verified_under_other_notations_than_it_was_checked_under() -> Result<()> {
    let notations = [N, N, "notation base 3", "notation base 10", "notation half typed"];
    let others = [
        "def two = 1 + 1",
        "def base = 10",
        T,
        "theorem a two = base by compute",
        "theorem b base = two by a",
        "theorem c 10 = 1 + 1 by t",
        "theorem d 1 = 1 by compute",
    ];
    let mut below = dice::seeded(1);
    for _ in 0..100 {
        let (mut texts, mut checked) = ([&[N], &others[..]].concat(), HashSet::new());
        let mut server = Server::new(1 + below(8) as i64, Duration::ZERO)?;
        for _ in 0..30 {
            // Take out a line, put in one that's missing or a notation, or both.
            if below(3) > 0 && !texts.is_empty() {
                texts.remove(below(texts.len()));
            }
            let missing = others.into_iter().find(|text| !texts.contains(text));
            let notation = notations.get(below(2 * notations.len())).copied();
            if let Some(text) = missing.filter(|_| below(4) > 0).or(notation) {
                texts.insert(below(texts.len() + 1), text);
            }

            if below(4) == 0 {
                server = reopened(&server, &texts)?;
            } else {
                change_to(&mut server, &texts)?;
            }
            assert_no_stale_verdict(&server, &mut checked);
            for _ in 0..below(12) {
                server.take_answer()?;
                assert_no_stale_verdict(&server, &mut checked);
            }

            // An unchanged file reopens with all that was verified.
            for (before, after) in
                statuses(&server).iter().zip(statuses(&reopened(&server, &texts)?))
            {
                assert!(
                    after == Status::Loaded
                        || !matches!(before, Status::Verified(_) | Status::Loaded)
                );
            }
        }
    }
    Ok(())
}
