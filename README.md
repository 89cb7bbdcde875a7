# recheck

A proof checker can take minutes on a long file, which makes typing painful. This library decides
which definitions and proofs an editor should recheck after each edit. It starts near the cursor,
discards answers about outdated text, and brings earlier answers back after an undo, a paste or a
reopening. Editing only the body of a proof never rechecks the proofs that use it.

It's written in Stet, for an editor's server in Rust to call. The server keeps the text, the checker
and the worker threads. It reports what has happened, and the library tells it what to do next.

- A *block* is one definition or theorem. The server describes it by an id, the names that it
  declares, and *fingerprints*, which are hashes of its text. A theorem has one for its statement
  and one for its proof, and all of a definition's text counts as its statement.
- A *check* is one run of the checker on one block. Its *answer* says whether the block is right,
  and lists the earlier blocks that it used. Those are the block's *prerequisites*.

## Try it

Run these in the project's folder:

```sh
stet release recheck.stet --lib rust -o dist/rust
cargo run --manifest-path hosts/rust/Cargo.toml
```

The first proves and builds the crate, which takes about two minutes. The second plays a short
session in a toy editor with real threads, including an undo, a reopening, and the number of workers
going up and down. To run all of the tests, in Stet and in Rust, use `stet test --scripts`.

## Call it

Add `stet_recheck = { path = "dist/rust" }` to your dependencies, with the path from your own crate.
Make one `Scheduler` for each file. This is a whole program, and the tests run it as it's shown.

```rust
use stet_recheck::{Answer, Block, BlockId, Content, Edit, Scheduler, Status, View};

fn theorem(id: i64, name: &str, statement: u64, proof: u64) -> Block {
    Block { id: BlockId(id), names: vec![name.into()], content: Content::Theorem { statement, proof } }
}

fn main() -> Result<(), Box<dyn std::error::Error>> {
    let mut scheduler = Scheduler::new(2)?; // two workers
    let view = View { start: 0, end: 2, cursor: 0 };

    // Opening a file is an edit that inserts its blocks. The numbers stand for hashes of their text.
    let blocks = vec![theorem(1, "lemma", 10, 11), theorem(2, "user", 20, 21)];
    let opened = scheduler.report_edit(&Edit { start: 0, end: 0, blocks }, &view)?;
    scheduler.report_answer(opened.check[0].id, &Answer::Verified(vec![]))?;
    scheduler.report_answer(opened.check[1].id, &Answer::Verified(vec![BlockId(1)]))?;

    // A new proof of the lemma rechecks the lemma alone.
    let blocks = vec![theorem(1, "lemma", 10, 12)];
    let typed = scheduler.report_edit(&Edit { start: 0, end: 1, blocks }, &view)?;
    assert!(typed.check.len() == 1 && typed.check[0].block == BlockId(1));
    assert!(matches!(scheduler.status(BlockId(2))?, Some(Status::Verified(_))));

    // Another run starts from the saved answers, so the file as it first was needs no check.
    let checker_version = 7;
    let saved = scheduler.save(checker_version)?;
    let mut scheduler = Scheduler::load(&saved, 2, checker_version)?;
    let blocks = vec![theorem(3, "lemma", 10, 11), theorem(4, "user", 20, 21)];
    let reopened = scheduler.report_edit(&Edit { start: 0, end: 0, blocks }, &view)?;
    assert!(reopened.check.is_empty() && reopened.display[1].status == Status::Loaded);
    Ok(())
}
```

The server has five things to report. Each report returns `Instructions`, which list the statuses to
`display`, the checks to `cancel` and the blocks to `check`.

| Call | When to make it |
|-|-|
| `report_edit(edit, view)` | A range of blocks was replaced. The view is of the file after the edit. |
| `report_view(view)` | The user scrolled, or moved the cursor. |
| `report_answer(check, answer)` | A check ended, as `Verified(used)`, `Failed(used)` or `Stopped`. |
| `report_recheck(position)` | Each block from there down needs a new check, though no fingerprint has changed. |
| `report_workers(count)` | The user wants another number of workers. It may come at any time, even before a file is opened. |

A number of workers below one is refused with `InvalidArgument`, as `Scheduler::new` refuses it, and
the scheduler carries on as it was.

Each answer that was shown as verified is remembered. An edit that makes one fit again shows it at
once, whatever the ids and positions, and NOTES.md says exactly when one fits. So reporting blocks
as new doesn't force a check of one that has passed, and only a recheck does. `save(checker)`
returns all that's remembered, including what's on display, as bytes to store.
`Scheduler::load(bytes, workers, checker)` starts from those, and the file is then opened as usual.

Start your own server from hosts/rust/src. There, server.rs carries out the instructions, and
blocks.rs makes the fingerprints.

## What the server has to do

The library never sees the text or the checker, so its verdicts are only right if the server does
all of this.

**Describing the file**
- Give different texts different fingerprints, and keep a block's id while it's edited or moved.
  Fingerprints must stay the same between runs, or saved answers will be matched to the wrong text.
  So hash the text with a fixed function, and not with a counter or Rust's `DefaultHasher`.
- Report the file's imports, if it has any, as a definition at the top that every answer lists, with
  a fingerprint of all that they bring in. An answer can't list a block of another file.
- List among the names of the imports' block every name that the imports bring in.
- With namespaces, list every name by which a block can be meant, short ones too, as in `N.foo` and
  `foo`.
- Make the notations and hints above a block part of its statement: hash their texts, in order, into
  the fingerprint of each definition and of each theorem's statement. These are whatever acts on
  later blocks without being listed in their answers, such as a notation, a hint, an instance, an
  option, or a line that opens or closes a scope. When in doubt, count it. Of a hint that's also a
  theorem, hash the statement and leave out the proof.
- When an edit changes the notations or hints, include every block whose fingerprint it changes.
  There's no need to report a recheck.

**Carrying out instructions**
- Carry out each report's instructions before making the next report.
- Give each check the text as it was when the check was asked for.
- Show `Loaded` as verified. It has no check to name, so it has no messages from this run.

**Answering**
- Answer each check once, even a canceled one, whose worker is busy until then. If an answer is
  refused, send a corrected one.
- Report a check that was cut short by a `cancel` as `Stopped`, even if the checker was killed or
  panicked to do it. As `Failed`, it would leave a right block shown as failed. Report any other
  crash, or a timeout, as `Failed`, since a `Stopped` check is started again.
- List in `used` every earlier block that the checked block's own statement or proof refers to, even
  if a lemma that it uses does too, or its statement was cached. That includes a block that it uses
  through a notation or a hint. A definition that the check reached only through a listed block may
  be left out. Repeats are ignored.
- If a theorem's statement takes its meaning from a theorem T, as in "the x that T says exists",
  list T in the answer of each check that reads that statement. The library assumes that a theorem's
  statement takes its meaning only from definitions.

**Changing the number of workers**
- Have any added workers ready for that report's instructions, since waiting blocks start at once.
- Let busy workers carry on when the number goes down, and report their answers as usual. Retire
  idle ones first, and then each whose check ends, until `count` are left. No check starts until
  fewer than `count` are running, so after going from eight to two, up to eight may run for a while.
- Carry out `cancel` as ever. Lowering the number cancels no check by itself. But a visible block or
  a prerequisite that's waiting needs the extra checks gone too, so several may give way to it.
- Keep the number itself, and pass it to the next `new` or `load`. It isn't in the saved value.

**Saving and loading**
- Pass a fingerprint of the checker's version as `checker`. If the server saved answers before it
  hashed notations and hints, change `checker` once, since those answers don't say which ones they
  were checked under. That costs one check of each block.
- After loading, open the file in one edit. All that was loaded is kept until then, and the answers
  beyond 50,000 that don't fit are forgotten after the first edit.
- If loading fails, with `OtherChecker`, `CutShort` or `Damaged`, start from `Scheduler::new`.

## Limits

**What "verified" can't tell you**
- A theorem is verified even while a lemma that it uses has a broken proof. The whole file is right
  only when every block is verified.
- A block is taken to be affected by one that it didn't use only through a clash of names, or
  through the notations and hints above it. The scheduler can't tell if the server overlooks one of
  those.
- The hash of the notations and hints only has their text. If a block that one of them names is
  changed, that reaches just the blocks whose answers list it.
- Mutually recursive definitions have to be one block, since an answer can only list earlier blocks.
  If an answer just leaves out the lower one, its block stays verified when that one changes.

**Saved values**
- A value that was saved before a recheck brings its answers back, unless the server replaces it.
- The checksum finds accidents, and not forgery.
- A value from an earlier version of the library loads, but an earlier version may refuse a later
  one's as `Damaged`.

**Checks that you might not expect**
- Only the answers on display, and the last 50,000 to leave it, are remembered.
- Adding, removing or changing a notation or a hint rechecks every block below it, even those that
  it doesn't affect. So may moving one. A block that's moved past one is rechecked, along with its
  users. An undo still brings the answers back, and reopening an unchanged file needs no check.
- A statement that has never passed, such as an unfinished lemma, rests on all that's above it,
  since an answer can't say that a statement is well formed though its proof fails. Any change to
  the statements above it rechecks its users, whose answers come back only if the same statements
  are above it, in the same order.
- Where two blocks share a name or a whole statement, when an answer was given or now, they and
  whatever rests on them may be checked in place of getting that answer back.
- A nameless block that's pasted higher up, and then cut from its old place, is checked again.

**Shared names**

Two blocks share a name if both list it, as `M.foo` and `N.foo` do `foo`. The scheduler can't tell
which one a user meant, so it checks them.
- Declaring the name again rechecks the lower block, and the users of either from there down.
- While it's shared, no answer comes back to the lower block, to a user of either below it, or to a
  block that has one of those behind a statement that it used. They're checked at each reopening,
  even of an unchanged file, and after an undo. They may also be rechecked for a definition that
  only a lemma's proof used.
- Every answer lists the imports. So if a block shares a name with them, all of that goes for every
  block from there down.

**Other limits**
- No report retries just one block that timed out, but giving it a new id does.
- An answer that used one of two adjacent nameless blocks with the same statement can come back for
  the other, when the upper one is removed.
- The library is meant for files of up to about 10,000 blocks, which don't use hundreds of others.

## Times

Each report goes through all of the file's blocks and their uses, and hundreds of workers slow it
further. These times are for 8 workers, and 10,000 blocks that each use 10 others, even with the
memory full.

| What happens | About how long it takes |
|-|-|
| A keystroke | 2 to 6 ms |
| A keystroke in a definition that only some of a lemma's proofs used | As long as an undo |
| An answer | 1 ms |
| An answer for every block | 10 s in all, or several minutes for 100,000 blocks |
| An edit that drops or brings back all 10,000, such as an undo | Up to 50 ms |
| Saving or loading | Up to 50 ms |
| Going from two workers to eight | 1 ms |
| Going from two workers to 10,000 | 0.1 s |
| A keystroke, with 200,000 imported names | 15 ms |
| An undo, with 200,000 imported names | 60 ms |
| A reopening, with 200,000 imported names | 0.15 s |

## What's proved

The compiler proves that these rules hold for any series of reports. The proofs take fingerprints
for text, and the checker at its word. "Verified" means right given the statements used.

The proofs only know the names that the server reports and the blocks that answers list. They don't
cover a block that hides an imported or a short name, unless both blocks list that name. They know
of notations and hints only as part of a statement's fingerprint. That a server which puts them
there shows no stale verdict is only tested, by random sessions of the Rust caller.

**Verdicts**
- A block is shown as verified only by a check of it, or by a remembered answer that fitted it. Its
  text, and each statement that the answer listed, are as they were when that check began or that
  answer came back.
- So are the definitions behind those statements, to any depth. Behind a theorem's statement are the
  definitions that all of its passing checks listed. Behind a definition are the blocks of either
  kind that all of its passing checks listed. Behind a block that has never passed is everything
  above it.
- A block doesn't stay verified once its name is declared again above it, or once the name of one of
  those statements or definitions is declared again above the block that uses it.
- A failure is shown only for the block's current text, and the current statements above it.

**Remembered answers**

These rules go by the library's record of each answer. It's proved that the record starts with the
right text and listed statements. It's only tested that it has the right definitions behind them,
and that it stays right through later edits, through coming back, and through saving and loading.
- An answer is remembered just when it's shown as verified. Nothing else adds one, apart from
  loading. After an edit, at most 50,000 are kept besides those on display.
- An answer comes back only to a block with the recorded names, kind, statement and proof. Each
  recorded statement has to be above that block, with its recorded definitions above it in turn.
- It doesn't come back if its block shares a name with one above it, or if one of those statements
  or definitions shares a name with another block above its user.
- The edit that brings an answer back starts no check of its block, and cancels any that's under
  way. The recorded statements become the block's prerequisites. Its status names the original
  check, or is `Loaded`.
- A recheck leaves the blocks from its position down with no verdict and no prerequisites, and
  outdates their checks. It forgets every answer but those on display above it.

**Edits**
- An edit that changes only the bodies of proofs leaves every other block's verdict on display. It
  starts no check of another block that has a verdict, or whose check is under way and hasn't been
  canceled. It cancels such a check only to make way, as below.
- An answer isn't discarded if only the proofs of other blocks were edited during its check.
- No edit drops the verdict of a block above the range that was reported.

**Order**
- No check starts ahead of a more urgent block that needs one. Visible blocks come first, then their
  known prerequisites, then the rest, each from the cursor outward.
- A block's known prerequisites are what its last verified answer listed, and what later answers
  have added, failed ones too. An answer adds nothing if its check was outdated, or if it lists a
  block that's no longer above. Prerequisites outlast any edit that leaves them above the block,
  unless it brings back an answer. Each is kept once, however often it was listed.

**Workers**
- No check starts that would leave more running than the number of workers that the server last
  asked for. A canceled check counts until it has ended. So running checks never outnumber the
  workers, counting busy ones that are left from a higher number.
- No worker is idle while a block is waiting for a check, and once none is running, every block has
  a verdict.
- Changing the number leaves the view, the verdicts, the prerequisites and the remembered answers as
  they were. Giving the number that's in use changes nothing, and its instructions are empty.
- `cancel` names only running checks, and each only once. It has every check whose block an edit has
  changed or removed, or whose known prerequisites it has restated or taken from above it.
- A check is canceled when it's outdated: its block already has a verdict, or a recheck or an edit
  has called for a new check. As far as the proofs go, any change to a statement above the block may
  call for one.
- Any other check is canceled only to give way to blocks of a more urgent kind, when every worker is
  busy. Just enough give way for those blocks to start, which takes more while there are extra
  workers to retire. A visible block's check never gives way.

**Reports**
- An edit or a view is refused just when it's outside the file, or would give two blocks one id.
  A recheck is refused just when its position is past the end.
- An answer is refused if its check isn't running. Otherwise it's accepted, if the blocks that it
  lists came earlier in the file that the check was given.
- A refused report changes nothing.

## What's only tested

These rules aren't proved. They're tested by examples, and by random sessions against a toy checker.
- What's shown agrees with a checker that works everything out from the text. The proofs only know
  what the answers listed, so they can't tell if a checker leaves out a block that it has to list.
- Changing a statement spares a verified block below it that doesn't use it, even indirectly, as
  long as all that the block does use is verified too. Unless names clash, it doesn't discard the
  answer of a check above it. The proofs would allow needless rechecks of both, and "Limits" and
  NOTES.md list the cases where the library does recheck to be safe.
- An answer that's brought back or loaded is for the block's current text, the current statements
  that its check used, and the definitions that are now behind them. For a statement that has never
  passed, a 64-bit hash stands for all that's above it.
- Answers do come back. If no names are shared, a block that was verified is verified again when the
  statements above it are the same, or when all that it used is, having been verified too. The
  proofs would allow a library that never brought one back.
- A lemma's users stay verified when a definition that only some of its proofs used is changed, even
  after a reopening or an undo, and are rechecked for one that its statement needs. The users that
  are spared have their answers brought back, so this rests on the library's record.
- The checks come to an end once the edits stop, even if the number of workers changes between every
  two answers. The proofs cover each step, but not their number.
- Raising the number of workers cancels nothing, and no change to it alters what's saved.

Only examples test the following:
- The newest check gives way first, and the upper of two blocks as near to the cursor goes first.
- Each list of instructions is in its order, and a refusal names the right problem.
- The full 50,000 answers are kept, and the oldest is forgotten first.
- A value that's cut short, damaged or from another checker is refused, and one that an earlier
  version saved still loads. The random sessions also save and load.
- Fewer than one worker is refused.

The Rust caller is only tested too, and so are the times above. A few lookups of stored ids and a
few counters are checked at run time. If one failed, the call would return an error and the
scheduler would be closed.
