//! Checks a long file from end to end, and prints how long each kind of report takes.

mod dice;

use std::collections::VecDeque;
use std::time::{Duration, Instant};
use stet_recheck::{Answer, Block, BlockId, Content, Edit, Instructions, Scheduler, Status, View};
use toy_editor::server::Result;

const SIZE: usize = 10_000;

/// The cursor is at the end, where nearly all of the file is a prerequisite.
const VIEW: View = View { start: SIZE - 20, end: SIZE, cursor: SIZE - 1 };

fn theorem(position: usize, statement: u64, proof: u64) -> Block {
    let names = vec![format!("lemma_{position}")];
    Block { id: BlockId(position as i64), names, content: Content::Theorem { statement, proof } }
}

fn definition(position: usize, text: u64) -> Block {
    Block { content: Content::Definition(text), ..theorem(position, 0, 0) }
}

/// Each block uses those 1, 2, 4, ... 512 places above it.
fn uses(position: usize) -> Vec<BlockId> {
    (0..10)
        .filter_map(|power| position.checked_sub(1 << power))
        .map(|used| BlockId(used as i64))
        .collect()
}

/// Lets every check pass, listing what `uses` gives for its position. Returns how many there were.
fn pass_all(
    scheduler: &mut Scheduler,
    told: Instructions,
    mut uses: impl FnMut(usize) -> Vec<BlockId>,
) -> Result<u32> {
    let (mut running, mut count) = (VecDeque::from(told.check), 0);
    while let Some(check) = running.pop_front() {
        let answer = Answer::Verified(uses(check.position));
        running.extend(scheduler.report_answer(check.id, &answer)?.check);
        assert!(running.len() <= 8);
        count += 1;
    }
    Ok(count)
}

/// Times an edit and the answers that follow it, and returns how many there were.
fn checks_after(title: &str, scheduler: &mut Scheduler, edit: Edit) -> Result<u32> {
    let began = Instant::now();
    let told = scheduler.report_edit(&edit, &VIEW)?;
    let edit_time = began.elapsed();

    let count = pass_all(scheduler, told, uses)?;
    let answer_time = (began.elapsed() - edit_time) / count;
    println!(
        "{title}: {edit_time:.1?} for the edit, and {answer_time:.1?} for each of {count} answers"
    );
    Ok(count)
}

#[test]
fn an_edit_to_a_long_file_rechecks_only_what_it_affects() -> Result<()> {
    let mut scheduler = Scheduler::new(8)?;
    let blocks = (0..SIZE).map(|position| theorem(position, 0, 0)).collect();
    assert_eq!(
        checks_after("open", &mut scheduler, Edit { start: 0, end: 0, blocks })?,
        SIZE as u32
    );

    let first_becomes = |block| Edit { start: 0, end: 1, blocks: vec![block] };
    assert_eq!(checks_after("proof", &mut scheduler, first_becomes(theorem(0, 0, 1)))?, 1);
    assert_eq!(checks_after("statement", &mut scheduler, first_becomes(theorem(0, 1, 1)))?, 11);
    for id in 0..SIZE as i64 {
        assert!(matches!(scheduler.status(BlockId(id))?, Some(Status::Verified(_))));
    }
    Ok(())
}

fn within_a_second<T>(title: &str, work: impl FnOnce() -> T) -> T {
    let began = Instant::now();
    let result = work();
    println!("{title}: {:.1?}", began.elapsed());
    assert!(began.elapsed() < Duration::from_secs(1), "{title} was too slow");
    result
}

/// Each of these definitions rests on all those above it, and the memory is full of other answers.
#[test]
fn a_long_file_comes_back_after_an_undo_or_a_reopening() -> Result<()> {
    let mut scheduler = Scheduler::new(8)?;
    let one_block = View { start: 0, end: 1, cursor: 0 };
    for text in 1..=50_000 {
        let edit = Edit { start: 0, end: usize::from(text > 1), blocks: vec![definition(0, text)] };
        let check = scheduler.report_edit(&edit, &one_block)?.check[0].id;
        scheduler.report_answer(check, &Answer::Verified(vec![]))?;
    }

    let blocks: Vec<_> = (0..SIZE).map(|position| definition(position, 0)).collect();
    checks_after("definitions", &mut scheduler, Edit { start: 0, end: 1, blocks: blocks.clone() })?;
    let saved = within_a_second("save", || scheduler.save(7))?;

    let first_becomes = |text| Edit { start: 0, end: 1, blocks: vec![definition(0, text)] };
    let typo = within_a_second("typo", || scheduler.report_edit(&first_becomes(u64::MAX), &VIEW))?;
    let undone = within_a_second("undo", || scheduler.report_edit(&first_becomes(0), &VIEW))?;
    assert!(undone.check.is_empty() && undone.cancel.len() == typo.check.len());
    assert_eq!(undone.display.len(), SIZE);
    assert!(undone.display.iter().all(|shown| matches!(shown.status, Status::Verified(_))));

    let mut scheduler = within_a_second("load", || Scheduler::load(&saved, 8, 7))?;
    let opening = Edit { start: 0, end: 0, blocks };
    let opened = within_a_second("reopen", || scheduler.report_edit(&opening, &VIEW))?;
    assert!(opened.check.is_empty() && opened.display.len() == SIZE);
    assert!(opened.display.iter().all(|shown| shown.status == Status::Loaded));
    Ok(())
}

#[test]
fn a_long_file_goes_from_a_worker_for_each_block_to_one() -> Result<()> {
    let mut scheduler = Scheduler::new(2)?;
    let blocks = (0..SIZE).map(|position| theorem(position, 0, 0)).collect();
    scheduler.report_edit(&Edit { start: 0, end: 0, blocks }, &VIEW)?;
    assert_eq!(within_a_second("eight", || scheduler.report_workers(8))?.check.len(), 6);
    assert_eq!(scheduler.report_workers(i64::MAX)?.check.len(), SIZE - 8);
    assert!(scheduler.report_workers(1)?.cancel.is_empty());

    // The block that's typed in needs every hidden check gone.
    let blocks = vec![theorem(SIZE - 1, 0, 1)];
    let typed = scheduler.report_edit(&Edit { start: SIZE - 1, end: SIZE, blocks }, &VIEW)?;
    assert_eq!(typed.cancel.len(), 1 + VIEW.start);
    Ok(())
}

/// The imports, then two definitions, and then theorems that all have this proof.
fn file_with_imports(size: usize, name_count: usize, proof: u64) -> Vec<Block> {
    let names = (0..name_count).map(|n| format!("Library.imported_{n}")).collect();
    let mut blocks = vec![Block { names, ..definition(0, 0) }, definition(1, 0), definition(2, 0)];
    blocks.extend((3..size).map(|position| theorem(position, 0, proof)));
    blocks
}

/// Returns the imports, and those of these positions that are above the user's.
fn imports_and(others: impl IntoIterator<Item = usize>, user: usize) -> Vec<BlockId> {
    let above = [0].into_iter().chain(others).filter(|&used| used < user);
    above.map(|used| BlockId(used as i64)).collect()
}

#[test]
fn second_proofs_do_not_slow_an_undo_or_a_reopening_under_many_imported_names() -> Result<()> {
    let view = View { start: 0, end: 40, cursor: 0 };
    let mut scheduler = Scheduler::new(8)?;
    for (proof, end, definitions) in [(0, 0, &[1][..]), (1, SIZE, &[1, 2])] {
        let edit = Edit { start: 0, end, blocks: file_with_imports(SIZE, 200_000, proof) };
        let told = scheduler.report_edit(&edit, &view)?;
        pass_all(&mut scheduler, told, |at| match at {
            ..=2 => imports_and([], at),
            3 => imports_and(definitions.to_vec(), at),
            _ => imports_and([definitions, &[at - 1]].concat(), at),
        })?;
    }

    let second_becomes = |text| Edit { start: 1, end: 2, blocks: vec![definition(1, text)] };
    within_a_second("typo", || scheduler.report_edit(&second_becomes(1), &view))?;
    let undone = within_a_second("undo", || scheduler.report_edit(&second_becomes(0), &view))?;
    assert!(undone.check.is_empty());
    for id in 0..SIZE as i64 {
        assert!(matches!(scheduler.status(BlockId(id))?, Some(Status::Verified(_))));
    }

    let saved = scheduler.save(7)?;
    let mut scheduler = within_a_second("load", || Scheduler::load(&saved, 8, 7))?;
    let opening = Edit { start: 0, end: 0, blocks: file_with_imports(SIZE, 200_000, 1) };
    let opened = within_a_second("reopen", || scheduler.report_edit(&opening, &view))?;
    assert!(opened.check.is_empty() && opened.display.len() == SIZE);
    assert!(opened.display.iter().all(|shown| shown.status == Status::Loaded));
    Ok(())
}

/// Plays a random session in which one of the first blocks has these names, and any answer may list
/// it. Returns how long each step took, along with its answers.
fn step_times(seed: u64, name_count: usize) -> Result<Vec<Duration>> {
    let (size, view) = (500, View { start: 0, end: 0, cursor: 0 });
    let mut below = dice::seeded(seed);
    let mut blocks = file_with_imports(size, name_count, 0);
    let names = std::mem::replace(&mut blocks[0].names, vec!["imports".into()]);
    blocks[seed as usize % 4].names = names;

    let (mut scheduler, mut end, mut times) = (Scheduler::new(8)?, 0, Vec::new());
    for _ in 0..12 {
        let began = Instant::now();
        let told = scheduler.report_edit(&Edit { start: 0, end, blocks: blocks.clone() }, &view)?;
        pass_all(&mut scheduler, told, |at| {
            let others = [1, 2, 3, at.saturating_sub(1)].into_iter();
            imports_and(others.filter(|&used| used > 0 && below(2) == 0), at)
        })?;

        // With only a few texts, many of these edits are undos.
        end = size;
        match below(5) {
            0 => (scheduler, end) = (Scheduler::load(&scheduler.save(7)?, 8, 7)?, 0),
            1 | 2 => blocks[below(3)].content = Content::Definition(below(2) as u64),
            _ => {
                let content = Content::Theorem { statement: 0, proof: below(3) as u64 };
                blocks[3..].iter_mut().for_each(|block| block.content = content.clone());
            }
        }
        times.push(began.elapsed());
    }
    Ok(times)
}

/// An edit may go through the names a few times, but not once for each block or answer.
#[test]
fn a_block_with_many_names_costs_nothing_for_each_of_its_users() -> Result<()> {
    for seed in 0..8 {
        for (few, many) in step_times(seed, 1)?.into_iter().zip(step_times(seed, 200_000)?) {
            assert!(many < 2 * few + Duration::from_secs(1), "seed {seed}: {many:?}, not {few:?}");
        }
    }
    Ok(())
}
