# recheck

Decides which definitions and proofs an editor should recheck after each edit. It starts near the
cursor, and discards answers about outdated text. It's a Stet library that a Rust editor server
calls. The server keeps the text, the checker and the worker threads.

## Try it

    stet release recheck.stet --lib rust -o dist/rust
    cargo run --manifest-path hosts/rust/Cargo.toml

That builds the crate, and plays a short session in a toy editor with real threads. Start your own
server from hosts/rust/src/server.rs. `test/hosts.sh` runs the Rust tests.

## Call it

Add `stet_recheck = { path = "dist/rust" }` to your dependencies. Make one `Scheduler` for each file.

```rust
use stet_recheck::{Answer, Block, BlockId, Content, Edit, Scheduler, Status, View};

fn theorem(id: i64, name: &str, statement: u64, proof: u64) -> Block {
    Block { id: BlockId(id), names: vec![name.into()], content: Content::Theorem { statement, proof } }
}

fn main() -> Result<(), Box<dyn std::error::Error>> {
    let mut scheduler = Scheduler::new(2)?; // two workers
    let view = View { start: 0, end: 2, cursor: 0 };

    // Opening a file is an edit that inserts its blocks. The numbers stand for hashes of their text.
    let blocks = vec![theorem(1, "lemma", 10, 11), theorem(2, "user", 20, 21)];
    let opened = scheduler.report_edit(&Edit { start: 0, end: 0, blocks }, &view)?;
    scheduler.report_answer(opened.check[0].id, &Answer::Verified(vec![]))?;
    scheduler.report_answer(opened.check[1].id, &Answer::Verified(vec![BlockId(1)]))?;

    // A new proof of the lemma rechecks the lemma alone.
    let blocks = vec![theorem(1, "lemma", 10, 12)];
    let typed = scheduler.report_edit(&Edit { start: 0, end: 1, blocks }, &view)?;
    assert!(typed.check.len() == 1 && typed.check[0].block == BlockId(1));
    assert!(matches!(scheduler.status(BlockId(2))?, Some(Status::Verified(_))));
    Ok(())
}
```

| Call | When |
|-|-|
| `report_edit(edit, view)` | A range of blocks was replaced. The view is of the file after the edit. |
| `report_view(view)` | The user scrolled, or moved the cursor. |
| `report_answer(check, answer)` | A check ended: `Verified(used)`, `Failed(used)` or `Stopped`. |

Each returns `Instructions`, which list the statuses to `display`, the checks to `cancel` and the
blocks to `check`. The server has to:
- Carry out each report's instructions before it makes the next report.
- Give each check the text as it was when the check was asked for.
- Answer each check once, even a canceled one, whose worker is busy until then. If an answer is
  refused, send a corrected one.
- Report a check that was cut short by a `cancel` as `Stopped`, even if the checker was killed or
  panicked to do it. As `Failed`, it would leave a right block shown as failed. Report any other
  crash, or a timeout, as `Failed`, since a `Stopped` check is started again.
- List in `used` every earlier block that the checked block's own statement or proof refers to, even
  if a lemma that it uses does too, or its statement was cached. A definition that the check reached
  only through a listed block may be left out. Repeats are ignored.
- Report the file's imports, if it has any, as a definition at the top that every answer lists, with
  a fingerprint of all that they bring in. An answer can't list a block of another file.
- Give different texts different fingerprints, and keep a block's id while it's edited or moved. The
  toy server gives out an edit's ids by position, so it rechecks the lines that shift within one.

Each report goes through all of the file's blocks and their uses, and hundreds of workers slow it
further. With 8 workers, and 10,000 blocks that each use 10 others, an edit takes about 5 ms and an
answer about 1 ms. Taking in an answer for every block then adds up to about 10 s, and for 100,000
blocks to several minutes.

## What's proved

These hold for any series of reports, taking fingerprints for text and the checker at its word.
"Verified" means right given the statements used. A lemma that was used may itself have failed.

**Verdicts**
- A block is shown as verified only by a check that saw its current text, and the current statement
  of each block that the answer listed.
- The same goes for the definitions behind those statements, to any depth. A theorem's statement is
  taken to rest on the definitions that all of its passing checks have listed, and a definition on
  every block that they have. One that has never passed is taken to rest on all that's above it.
- A block doesn't stay verified once its name is declared again above it, or once the name of one of
  those statements or definitions is declared again above the block that uses it.
- A failure is shown only for the block's current text, and the current statements above it.

**Edits**
- An edit that changes only the bodies of proofs leaves every other block's verdict on display. It
  starts no check of another block that has a verdict, or whose check is under way and hasn't been
  canceled. It cancels such a check only to make way, as below.
- An answer isn't discarded if only the proofs of other blocks were edited during its check.
- No edit drops the verdict of a block above the range that was reported.

**Order**
- No check starts ahead of a more urgent block that needs one. Visible blocks come first, then their
  known prerequisites, then the rest, each from the cursor outward.
- A block's known prerequisites are what its last verified answer listed, and what later answers
  have added, failed ones too. An answer adds nothing if its check was outdated, or if it lists a
  block that's no longer above. Prerequisites outlast any edit that leaves them above the block.
  Each is kept once, however often it was listed.

**Workers**
- Running checks, counting canceled ones that haven't ended, never outnumber the workers. No worker
  is idle while a block is waiting for a check, and once none is running, every block has a verdict.
- `cancel` names only running checks, and each only once. It has every check whose block an edit has
  changed or removed, or whose known prerequisites it has restated or taken from above it.
- A check is outdated once its block has a verdict, or an edit has called for a new check, which the
  proofs let any change to a statement above it do. Any other is canceled only when every worker is
  busy, and blocks of a more urgent kind need its worker. Just as many give way as those need, and a
  visible block's check never does.

**Reports**
- An edit or a view is refused just when it's outside the file, or would give two blocks one id.
- An answer is refused if its check isn't running. Otherwise it's accepted, if the blocks that it
  lists came earlier in the file that the check was given.
- A refused report changes nothing.

## What's only tested

Random sessions against a toy checker, and examples, test that:
- What's shown agrees with a checker that works everything out from the text. The proofs only know
  what the answers listed, so they can't tell if a checker leaves out a block that it has to list.
- Changing a statement spares a verified block below it that doesn't use it, even indirectly, as
  long as all that the block does use is verified too. Unless names clash, it doesn't discard the
  answer of a check above it. The proofs would allow needless rechecks of both, and NOTES.md lists
  the cases where the library does recheck to be safe.
- The checks come to an end once the edits stop. The proofs cover each step, but not their number.

Only examples test that the newest check gives way first, that the upper of two blocks as near to
the cursor goes first, the order in each list of instructions, and which problem a refusal names.

The Rust caller is only tested too. Two lookups of stored ids and two counters are checked at run
time. If one failed, the call would return an error and the scheduler would be closed.
