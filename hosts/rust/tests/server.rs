//! Drives the built library through the toy server and its threads.

mod dice;
mod screen;

use screen::statuses;
use std::collections::HashSet;
use std::time::Duration;
use stet_recheck::{stet, Answer, CheckId, LoadProblem, Problem, Scheduler, Status, View};
use toy_editor::server::{Result, Server};
use toy_editor::{blocks, checker};

const FILE: [&str; 4] = [
    "def two = 1 + 1",
    "theorem unrelated 1 = 1 by compute",
    "theorem double two + two = 4 by compute",
    "theorem flipped 4 = two + two by double",
];

fn looking_at(line: usize) -> View {
    View { start: line, end: line + 1, cursor: line }
}

#[test]
fn a_visible_block_and_its_prerequisites_go_first() -> Result<()> {
    let mut server = Server::new(1, Duration::ZERO)?;
    server.edit(0..0, &FILE, looking_at(3))?;
    server.settle()?;
    assert_eq!(server.started, ["flipped", "double", "two", "unrelated"]);
    Ok(())
}

#[test]
fn users_are_rechecked_for_a_statement_and_not_for_a_proof() -> Result<()> {
    let mut server = Server::new(3, Duration::ZERO)?;
    server.edit(0..0, &FILE, looking_at(2))?;
    server.settle()?;
    server.started.clear();

    server.edit(2..3, &["theorem double two + two = 4 by sorry"], looking_at(2))?;
    server.settle()?;
    assert_eq!(server.started, ["double"]);
    assert!(matches!(server.status(&server.file()[3]), Status::Verified(_)));

    server.edit(2..3, &["theorem double two = 2 by compute"], looking_at(2))?;
    server.settle()?;
    assert_eq!(server.started, ["double", "double", "flipped"]);
    assert!(matches!(server.status(&server.file()[3]), Status::Failed(_)));
    Ok(())
}

#[test]
fn deleting_a_whole_proof_leaves_its_user_verified() -> Result<()> {
    let mut server = Server::new(1, Duration::ZERO)?;
    server.edit(0..0, &FILE, looking_at(2))?;
    server.settle()?;
    server.started.clear();

    server.edit(2..3, &["theorem double two + two = 4 by"], looking_at(2))?;
    server.settle()?;
    assert_eq!(server.started, ["double"]);
    assert!(matches!(server.status(&server.file()[2]), Status::Failed(_)));
    assert!(matches!(server.status(&server.file()[3]), Status::Verified(_)));
    Ok(())
}

#[test]
fn no_text_after_by_disturbs_another_block() -> Result<()> {
    let mut server = Server::new(1, Duration::ZERO)?;
    server.edit(0..0, &FILE, looking_at(2))?;
    server.settle()?;
    let user_status = server.status(&server.file()[3]).clone();
    let mut passed = HashSet::from([FILE[2].to_string()]);

    // Each proof is typed a key at a time, from nothing. Some look like part of a statement.
    let words = ["compute", "by", "=", "two + 1", "theorem", "∀"];
    let pieces: Vec<String> =
        [" ", "  ", "\t"].iter().flat_map(|gap| words.map(|word| format!("{gap}{word}"))).collect();
    for proof in pieces.iter().flat_map(|one| pieces.iter().map(move |two| format!("{one}{two}"))) {
        for typed in (0..=proof.len()).filter_map(|end| proof.get(..end)) {
            let text = format!("theorem double two + two = 4 by{typed}");
            server.started.clear();
            server.edit(2..3, &[&text], looking_at(2))?;
            server.settle()?;
            let due: &[&str] = if passed.contains(&text) { &[] } else { &["double"] };
            assert_eq!(server.started, due, "{text:?}");
            assert_eq!(server.status(&server.file()[3]), &user_status, "{text:?}");
            if matches!(checker::check(server.file(), 2), Answer::Verified(_)) {
                passed.insert(text);
            }
        }
    }
    Ok(())
}

#[test]
fn an_undo_brings_back_the_answers_while_the_checks_are_still_running() -> Result<()> {
    let mut server = Server::new(2, Duration::ZERO)?;
    server.edit(0..0, &FILE, looking_at(0))?;
    server.settle()?;
    let before = statuses(&server);

    server.edit(0..1, &["def two = 3"], looking_at(0))?;
    server.started.clear();
    server.edit(0..1, &FILE[..1], looking_at(0))?;
    assert_eq!(statuses(&server), before);
    server.settle()?;
    assert!(server.started.is_empty() && statuses(&server) == before);
    Ok(())
}

#[test]
fn a_reopened_file_is_checked_only_where_it_has_changed() -> Result<()> {
    let mut server = Server::new(2, Duration::ZERO)?;
    server.edit(0..0, &FILE, looking_at(0))?;
    server.settle()?;
    let saved = server.save()?;

    let mut server = Server::load(&saved, 2, Duration::ZERO)?;
    server.edit(0..0, &[&["def one = 1"], &FILE[..]].concat(), looking_at(0))?;
    server.settle()?;
    assert_eq!(server.started, ["one"]);
    assert_eq!(statuses(&server)[1..], vec![Status::Loaded; 4]);

    let refused = Scheduler::load(&saved, 2, checker::VERSION + 1);
    assert!(matches!(refused, Err(stet::Error::Failed(LoadProblem::OtherChecker))));
    Ok(())
}

#[test]
fn scrolling_interrupts_a_slow_hidden_check() -> Result<()> {
    let mut server = Server::new(1, Duration::from_secs(60))?;
    server.edit(0..0, &FILE, looking_at(0))?;
    server.scroll(looking_at(3))?;
    server.take_answer()?;
    assert_eq!(server.started, ["two", "flipped"]);
    assert_eq!(server.status(&server.file()[0]), &Status::Waiting);
    Ok(())
}

/// Opens six theorems that use nothing. All are visible, and the cursor is on the first.
fn six_theorems(worker_count: i64) -> Result<Server> {
    let texts = [0, 1, 2, 3, 4, 5].map(|n| format!("theorem t{n} 1 = 1 by compute"));
    let mut server = Server::new(worker_count, Duration::ZERO)?;
    server.edit(
        0..0,
        &texts.each_ref().map(String::as_str),
        View { start: 0, end: 6, cursor: 0 },
    )?;
    Ok(server)
}

#[test]
fn added_workers_start_at_once_and_extra_ones_go_as_their_checks_end() -> Result<()> {
    let mut server = six_theorems(2)?;
    server.use_workers(4)?;
    assert_eq!(server.started, ["t0", "t1", "t2", "t3"]);

    server.use_workers(1)?;
    let mut counts = vec![server.thread_count()];
    while server.take_answer()? {
        counts.push(server.thread_count());
    }
    assert_eq!(counts, [4, 3, 2, 1, 1, 1, 0]);
    assert_eq!(server.started, ["t0", "t1", "t2", "t3", "t4", "t5"]);
    assert!(statuses(&server).iter().all(|status| matches!(status, Status::Verified(_))));
    Ok(())
}

#[test]
fn fewer_than_one_worker_is_refused_and_changes_nothing() -> Result<()> {
    let mut scheduler = Scheduler::new(2)?;
    let opening = blocks::edit(&[], 0..0, six_theorems(1)?.file());
    let all_six = View { start: 0, end: 6, cursor: 0 };
    let opened = scheduler.report_edit(&opening, &all_six)?;
    for count in [0, -1, i64::MIN] {
        for refused in [Scheduler::new(count).err(), scheduler.report_workers(count).err()] {
            assert!(refused.is_some_and(|error| error.kind == stet::ErrorKind::InvalidArgument));
        }
    }

    let next = scheduler.report_answer(opened.check[0].id, &Answer::Verified(vec![]))?;
    assert!(next.check.len() == 1 && next.check[0].position == 2);
    Ok(())
}

#[test]
fn the_screen_stays_true_while_edits_race_with_the_workers() -> Result<()> {
    race(|_| Ok(()))
}

#[test]
fn the_screen_stays_true_while_the_number_of_workers_changes_too() -> Result<()> {
    let mut counts = [1, 4, 2, 2, 3, 1, 4].into_iter().cycle();
    race(|server| {
        let (count, running) = (counts.next().unwrap(), server.thread_count());
        server.use_workers(count)?;
        assert!(server.thread_count() <= running.max(count as usize));
        Ok(())
    })
}

/// Makes random edits while up to four threads are checking.
fn race(mut before_answer: impl FnMut(&mut Server) -> Result<()>) -> Result<()> {
    let mut below = dice::seeded(1);
    let mut server = Server::new(4, Duration::from_micros(100))?;
    server.edit(0..0, &["def d0 = 1"; 20], looking_at(0))?;
    for _ in 0..3000 {
        let (line, a, b, value) = (below(20), below(4), below(4), below(2));
        let text = match below(4) {
            0 => format!("def d{a} = {value}"),
            1 => format!("def d{a} = d{b} + {value}"),
            2 => format!("theorem t{a} d{b} = {value} by compute"),
            _ => format!("theorem t{a} {value} = d{b} by t{}", below(4)),
        };
        server.edit(line..line + 1, &[&text], looking_at(line))?;
        assert_screen_is_true(&server);
        for _ in 0..below(12) {
            before_answer(&mut server)?;
            server.take_answer()?;
            assert_screen_is_true(&server);
        }
    }

    server.settle()?;
    assert_screen_is_true(&server);
    for line in server.file() {
        assert!(matches!(server.status(line), Status::Verified(_) | Status::Failed(_)));
    }
    Ok(())
}

fn assert_screen_is_true(server: &Server) {
    assert!(server.thread_count() <= 4);
    for (position, line) in server.file().iter().enumerate() {
        let is_right = matches!(checker::check(server.file(), position), Answer::Verified(_));
        match server.status(line) {
            Status::Verified(_) | Status::Loaded => assert!(is_right, "{}", line.text),
            Status::Failed(_) => assert!(!is_right, "{}", line.text),
            Status::Waiting | Status::Checking => {}
        }
    }
}

#[test]
fn a_mistake_is_an_error_that_leaves_the_scheduler_usable() -> Result<()> {
    assert!(Scheduler::new(0).is_err());
    let mut scheduler = Scheduler::new(1)?;
    let refused = scheduler.report_answer(CheckId(5), &Answer::Stopped);
    assert!(matches!(refused, Err(stet::Error::Failed(Problem::NotRunning(CheckId(5))))));
    assert!(scheduler.report_view(&View { start: 0, end: usize::MAX, cursor: 0 }).is_err());
    scheduler.report_view(&View { start: 0, end: 0, cursor: 0 })?;
    Ok(())
}
