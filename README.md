# recheck

Decides which definitions and proofs an editor should recheck after each edit. It starts near the
cursor, discards answers about outdated text, and brings earlier ones back after an undo, a paste or
a reopening. It's a Stet library that a Rust editor server calls. The server keeps the text, the
checker and the worker threads.

## Try it

    stet release recheck.stet --lib rust -o dist/rust
    cargo run --manifest-path hosts/rust/Cargo.toml

That builds the crate, and plays a short session in a toy editor with real threads, including an
undo, a reopening, and the number of workers going up and down. Start your own server from
hosts/rust/src/server.rs. `test/hosts.sh` runs the Rust tests.

## Call it

Add `stet_recheck = { path = "dist/rust" }` to your dependencies. Make one `Scheduler` for each file.

```rust
use stet_recheck::{Answer, Block, BlockId, Content, Edit, Scheduler, Status, View};

fn theorem(id: i64, name: &str, statement: u64, proof: u64) -> Block {
    Block { id: BlockId(id), names: vec![name.into()], content: Content::Theorem { statement, proof } }
}

fn main() -> Result<(), Box<dyn std::error::Error>> {
    let mut scheduler = Scheduler::new(2)?; // two workers
    let view = View { start: 0, end: 2, cursor: 0 };

    // Opening a file is an edit that inserts its blocks. The numbers stand for hashes of their text.
    let blocks = vec![theorem(1, "lemma", 10, 11), theorem(2, "user", 20, 21)];
    let opened = scheduler.report_edit(&Edit { start: 0, end: 0, blocks }, &view)?;
    scheduler.report_answer(opened.check[0].id, &Answer::Verified(vec![]))?;
    scheduler.report_answer(opened.check[1].id, &Answer::Verified(vec![BlockId(1)]))?;

    // A new proof of the lemma rechecks the lemma alone.
    let blocks = vec![theorem(1, "lemma", 10, 12)];
    let typed = scheduler.report_edit(&Edit { start: 0, end: 1, blocks }, &view)?;
    assert!(typed.check.len() == 1 && typed.check[0].block == BlockId(1));
    assert!(matches!(scheduler.status(BlockId(2))?, Some(Status::Verified(_))));

    // Another run starts from the saved answers, so the file as it first was needs no check.
    let checker_version = 7;
    let saved = scheduler.save(checker_version)?;
    let mut scheduler = Scheduler::load(&saved, 2, checker_version)?;
    let blocks = vec![theorem(3, "lemma", 10, 11), theorem(4, "user", 20, 21)];
    let reopened = scheduler.report_edit(&Edit { start: 0, end: 0, blocks }, &view)?;
    assert!(reopened.check.is_empty() && reopened.display[1].status == Status::Loaded);
    Ok(())
}
```

| Call | When |
|-|-|
| `report_edit(edit, view)` | A range of blocks was replaced. The view is of the file after the edit. |
| `report_view(view)` | The user scrolled, or moved the cursor. |
| `report_answer(check, answer)` | A check ended: `Verified(used)`, `Failed(used)` or `Stopped`. |
| `report_recheck(position)` | Each block from there down needs a new check, though no fingerprint has changed. |
| `report_workers(count)` | The user wants another number of workers. It may come at any time, even before a file is opened. |

Each returns `Instructions`, which list the statuses to `display`, the checks to `cancel` and the
blocks to `check`. The server has to:
- Carry out each report's instructions before it makes the next report.
- Give each check the text as it was when the check was asked for.
- Answer each check once, even a canceled one, whose worker is busy until then. If an answer is
  refused, send a corrected one.
- Report a check that was cut short by a `cancel` as `Stopped`, even if the checker was killed or
  panicked to do it. As `Failed`, it would leave a right block shown as failed. Report any other
  crash, or a timeout, as `Failed`, since a `Stopped` check is started again.
- List in `used` every earlier block that the checked block's own statement or proof refers to, even
  if a lemma that it uses does too, or its statement was cached. That includes a block that it uses
  through a notation or a hint. A definition that the check reached only through a listed block may
  be left out. Repeats are ignored.
- Report the file's imports, if it has any, as a definition at the top that every answer lists, with
  a fingerprint of all that they bring in. An answer can't list a block of another file.
- List among the names of the imports' block every name that the imports bring in.
- With namespaces, list every name by which a block can be meant, short ones too, as in `N.foo` and
  `foo`. "Shared names" says what it costs when two blocks then have one name.
- Give different texts different fingerprints, and keep a block's id while it's edited or moved.
  Fingerprints must stay the same between runs, or saved answers will be matched to the wrong text.
  So hash the text with a fixed function, and not with a counter or Rust's `DefaultHasher`.
- Make the notations and hints above a block part of its statement: hash their texts, in order, into
  the fingerprint of each definition and of each theorem's statement. An edit that changes them has
  to include every block whose fingerprint it changes. The next section has the cost and the limits.
- Show `Loaded` as verified. It has no check to name, so it has no messages from this run.

Each report goes through all of the file's blocks and their uses, and hundreds of workers slow it
further. With 8 workers, and 10,000 blocks that each use 10 others, a keystroke takes 2 to 6 ms and
an answer about 1 ms, even with the memory full. Taking in an answer for every block then adds up to
about 10 s, and for 100,000 blocks to several minutes. Saving, loading, and an edit that drops or
brings back all 10,000 each take up to about 50 ms. With 200,000 imported names, a keystroke takes
about 15 ms, an undo about 60 ms and a reopening about 0.15 s. A keystroke in a definition that only
some of a lemma's proofs used costs about as much as an undo.

## Notations and hints

These are whatever acts on later blocks without being listed in their answers, such as a notation, a
hint, an instance, an option, or a line that opens or closes a scope. Of a hint that's also a
theorem, hash the statement and leave out the proof. hosts/rust/src/blocks.rs follows the rule.

The cost is that adding, removing or changing one rechecks every block below it, even those that it
doesn't affect. So may moving one. A block that's moved past one is rechecked, along with its users.
An undo still brings the answers back, reopening an unchanged file needs no check, and there's no
need to report a recheck.

There are three limits:
- The scheduler can't tell if the server overlooks one. When in doubt, count it.
- The hash only has their text. If a block that one of them names is changed, that reaches just the
  blocks whose answers list it.
- Answers that were saved before the server followed this rule don't say which notations they were
  checked under. So change `checker` once when you adopt it, which costs one check of each block.

## Shared names

Two blocks share a name if both list it, as `M.foo` and `N.foo` do `foo`. The scheduler can't tell
which one a user meant, so it checks:
- Declaring the name again rechecks the lower block, and the users of either from there down.
- While it's shared, no answer comes back to the lower block, to a user of either below it, or to a
  block that has one of those behind a statement that it used. They're checked at each reopening,
  even of an unchanged file, and after an undo. They may also be rechecked for a definition that
  only a lemma's proof used.
- Every answer lists the imports. So if a block shares a name with them, all of that goes for every
  block from there down.

## Changing the number of workers

After `report_workers(count)`, the server has to:
- Have any added workers ready for that report's instructions, since waiting blocks start at once.
- Let busy workers carry on when the number goes down, and report their answers as usual. Retire
  idle ones first, and then each whose check ends, until `count` are left. No check starts until
  fewer than `count` are running, so after going from eight to two, up to eight may run for a while.
- Carry out `cancel` as ever. Lowering the number cancels no check by itself. But a visible block or
  a prerequisite that's waiting needs the extra checks gone too, so several may give way to it.
- Keep the number itself, and pass it to the next `new` or `load`. It isn't in the saved value.

A number below one is refused with `InvalidArgument`, as `Scheduler::new` refuses it, and the
scheduler carries on as it was. The number that's already in use gives empty instructions. With
10,000 blocks, going from two workers to eight takes about 1 ms, and from two to 10,000 about 0.1 s.

## Remembered answers

Each answer that was shown as verified is remembered: those on display, and the last 50,000 to leave
it. An edit that makes one fit again shows it at once, whatever the ids and positions. NOTES.md says
when one fits. So reporting blocks as new doesn't force a check, and only a recheck does.

`save(checker)` returns them all as bytes to store, where `checker` is a fingerprint of the
checker's version. `Scheduler::load(bytes, workers, checker)` starts from those, and the file is
then opened as usual. Open it in one edit, since the answers beyond 50,000 that don't fit are
forgotten after the first. If loading fails, with `OtherChecker`, `CutShort` or `Damaged`, start
from `Scheduler::new`. The checksum finds accidents, and not forgery. A value from an earlier
version of the library loads, but an earlier version may refuse a later one's as `Damaged`.

There are two limits:
- Where two blocks share a name or a whole statement, when an answer was given or now, they and
  whatever rests on them may be checked instead.
- A statement that has never passed, such as an unfinished lemma, rests on all that's above it. Its
  users' answers come back only if the same statements are above it, in the same order.

## What's proved

These hold for any series of reports, taking fingerprints for text and the checker at its word.
"Verified" means right given the statements used. A lemma that was used may itself have failed.

The proofs only know the names that the server reports and the blocks that answers list. They don't
cover a block that hides an imported or a short name, unless both blocks list that name. They know
of notations and hints only as part of a statement's fingerprint. That a server which puts them
there shows no stale verdict is only tested, by random sessions of the Rust caller.

**Verdicts**
- A block is shown as verified only by a check of it, or by a remembered answer that fitted it. Its
  text, and each statement that the answer listed, are as they were when that check began or that
  answer came back.
- So are the definitions behind those statements, to any depth. Behind a theorem's statement are the
  definitions that all of its passing checks listed. Behind a definition are the blocks of either
  kind that all of its passing checks listed. Behind a block that has never passed is everything
  above it.
- A block doesn't stay verified once its name is declared again above it, or once the name of one of
  those statements or definitions is declared again above the block that uses it.
- A failure is shown only for the block's current text, and the current statements above it.

**Remembered answers**

These rules go by the library's record of each answer. It's proved that the record starts with the
right text and listed statements. It's only tested that it has the right definitions behind them,
and that it stays right through later edits, through coming back, and through saving and loading.
- An answer is remembered just when it's shown as verified. Nothing else adds one, apart from
  loading. After an edit, at most 50,000 are kept besides those on display.
- An answer comes back only to a block with the recorded names, kind, statement and proof. Each
  recorded statement has to be above that block, with its recorded definitions above it in turn.
- It doesn't come back if its block shares a name with one above it, or if one of those statements
  or definitions shares a name with another block above its user.
- The edit that brings an answer back starts no check of its block, and cancels any that's under
  way. The recorded statements become the block's prerequisites. Its status names the original
  check, or is `Loaded`.
- A recheck leaves the blocks from its position down with no verdict and no prerequisites, and
  outdates their checks. It forgets every answer but those on display above it.

**Edits**
- An edit that changes only the bodies of proofs leaves every other block's verdict on display. It
  starts no check of another block that has a verdict, or whose check is under way and hasn't been
  canceled. It cancels such a check only to make way, as below.
- An answer isn't discarded if only the proofs of other blocks were edited during its check.
- No edit drops the verdict of a block above the range that was reported.

**Order**
- No check starts ahead of a more urgent block that needs one. Visible blocks come first, then their
  known prerequisites, then the rest, each from the cursor outward.
- A block's known prerequisites are what its last verified answer listed, and what later answers
  have added, failed ones too. An answer adds nothing if its check was outdated, or if it lists a
  block that's no longer above. Prerequisites outlast any edit that leaves them above the block,
  unless it brings back an answer. Each is kept once, however often it was listed.

**Workers**
- Running checks, counting canceled ones that haven't ended, never outnumber the workers. No worker
  is idle while a block is waiting for a check, and once none is running, every block has a verdict.
- There are as many workers as the server last asked for, apart from busy ones left from a higher
  number. No check starts that would leave more running than it asked for.
- Changing the number leaves the view, the verdicts, the prerequisites and the remembered answers as
  they were. Giving the number that's in use changes nothing, and its instructions are empty.
- `cancel` names only running checks, and each only once. It has every check whose block an edit has
  changed or removed, or whose known prerequisites it has restated or taken from above it.
- A check is canceled when it's outdated: its block already has a verdict, or a recheck or an edit
  has called for a new check. As far as the proofs go, any change to a statement above the block may
  call for one.
- Any other check is canceled only to give way to blocks of a more urgent kind, when every worker is
  busy. Just enough give way for those blocks to start, which takes more while there are extra
  workers to retire. A visible block's check never gives way.

**Reports**
- An edit or a view is refused just when it's outside the file, or would give two blocks one id.
  A recheck is refused just when its position is past the end.
- An answer is refused if its check isn't running. Otherwise it's accepted, if the blocks that it
  lists came earlier in the file that the check was given.
- A refused report changes nothing.

## What's only tested

Random sessions against a toy checker, and examples, test that:
- What's shown agrees with a checker that works everything out from the text. The proofs only know
  what the answers listed, so they can't tell if a checker leaves out a block that it has to list.
- Changing a statement spares a verified block below it that doesn't use it, even indirectly, as
  long as all that the block does use is verified too. Unless names clash, it doesn't discard the
  answer of a check above it. The proofs would allow needless rechecks of both, and NOTES.md lists
  the cases where the library does recheck to be safe.
- An answer that's brought back or loaded is for the block's current text, the current statements
  that its check used, and the definitions that are now behind them. For a statement that has never
  passed, a 64-bit hash stands for all that's above it.
- Answers do come back. If no names are shared, a block that was verified is verified again when the
  statements above it are the same, or when all that it used is, having been verified too. The
  proofs would allow a library that never brought one back.
- A lemma's users stay verified when a definition that only some of its proofs used is changed, even
  after a reopening or an undo, and are rechecked for one that its statement needs. The users that
  are spared have their answers brought back, so this rests on the library's record.
- The checks come to an end once the edits stop, even if the number of workers changes between every
  two answers. The proofs cover each step, but not their number.
- Raising the number of workers cancels nothing, and no change to it alters what's saved.

Only examples test that the newest check gives way first, that the upper of two blocks as near to
the cursor goes first, the order in each list of instructions, and which problem a refusal names.
The same goes for keeping the full 50,000 and forgetting the oldest first, and for refusing a value
that's cut short, damaged or from another checker, for loading one that an earlier version saved,
and for refusing fewer than one worker. The random sessions also save and load.

The Rust caller is only tested too, and so are the times above. A few lookups of stored ids and a
few counters are checked at run time. If one failed, the call would return an error and the
scheduler would be closed.
