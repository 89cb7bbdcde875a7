//! Moves and changes notations, which no answer lists, while a file is open and while it's closed.

use std::time::Duration;
use stet_recheck::{Status, View};
use toy_editor::server::{Result, Server};

const N: &str = "notation base 2";

/// This is only true below N.
const T: &str = "theorem t 1 + 1 = 10 by compute";

fn all_of(line_count: usize) -> View {
    View { start: 0, end: line_count, cursor: 0 }
}

fn statuses(server: &Server) -> Vec<Status> {
    server.file().iter().map(|line| server.status(line).clone()).collect()
}

fn with_both_verified() -> Result<Server> {
    let mut server = Server::new(8, Duration::ZERO)?;
    server.edit(0..0, &[N, T], all_of(2))?;
    server.settle()?;
    assert!(matches!(statuses(&server)[..], [Status::Verified(_), Status::Verified(_)]));
    Ok(server)
}

fn reopened(server: &Server, texts: &[&str]) -> Result<Server> {
    let mut server = Server::load(&server.save()?, 8, Duration::ZERO)?;
    server.edit(0..0, texts, all_of(texts.len()))?;
    Ok(server)
}

fn assert_is_checked_and_fails(mut server: Server, position: usize) -> Result<()> {
    assert_eq!(statuses(&server)[position], Status::Checking);
    server.settle()?;
    assert!(matches!(statuses(&server)[position], Status::Failed(_)));
    Ok(())
}

#[test]
fn a_theorem_that_is_moved_above_a_notation_is_checked() -> Result<()> {
    let mut server = with_both_verified()?;
    server.edit(0..2, &[T, N], all_of(2))?;
    assert_is_checked_and_fails(server, 0)
}

#[test]
fn a_theorem_that_is_cut_and_pasted_above_a_notation_is_checked() -> Result<()> {
    let mut server = with_both_verified()?;
    server.edit(1..2, &[], all_of(1))?;
    server.edit(0..0, &[T], all_of(2))?;
    assert_is_checked_and_fails(server, 0)
}

#[test]
fn a_reopened_theorem_is_checked_just_when_the_notations_above_it_have_changed() -> Result<()> {
    let first = with_both_verified()?;
    let same = reopened(&first, &[N, T])?;
    assert!(same.started.is_empty() && statuses(&same) == [Status::Loaded, Status::Loaded]);

    for texts in [&[T][..], &["notation base 3", T], &[N, "notation base 3", T]] {
        assert_is_checked_and_fails(reopened(&first, texts)?, texts.len() - 1)?;
    }
    Ok(())
}
