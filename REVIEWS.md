# Reviews

## 2027-01-07, after the number of workers became changeable

I found three small bugs. None shows a wrong block as verified, or loses a verdict. The first two
gaps under "For the owner to decide" matter more, since they can leave a wrong block verified.

### What I tried
All of it went through the Rust crate, from callers that aren't committed.
- About 300,000 random sessions against a checker of my own, with blocks of several names or none,
  and names that hide or can't be repeated. They mixed edits, moves, pastes, undos, reopenings,
  rechecks, late answers and changes to the number of workers. Within README.md's and NOTES.md's
  limits, no verdict was wrong, no check started over the number, every session settled, and each
  undo or reopening brought back what had been verified.
- Extreme ids, positions and numbers of workers, and names that are empty, repeated, 5 MB long, or
  have a NUL or an emoji. Each was accepted, or refused with the scheduler still usable.
- 10,000 blocks that each use 10 others, with the memory full: with distinct names, with one name,
  and all nameless and alike. I changed, undid, reversed, pasted twice, saved and reopened them. The
  slowest was a save and a reopening, at 0.4 s together.

### Bugs, worst first
Each starts from `Scheduler::new(8)`, with every block visible.

1. **A lemma's users can be rechecked for a definition that only one of its proofs used.**
   - Input: open a definition E and a theorem L, and let both pass, listing nothing. Give L a second
     proof, and let it pass, listing E. Save, load, and open the same file. Add a theorem U at the
     end, and let it pass, listing only L. Change E's text.
   - Right answer: E and L are checked, and U stays verified. NOTES.md says of such a definition
     that "the lemma's users stay verified", and that's what happens without the reopening.
   - What it did: U lost its verdict and was checked too, and again at each later change to E. It's
     the same if, in place of the reopening, you mistype L's statement and undo that, or change E
     once and let the checks pass.
2. **A nameless block that's pasted higher up, and then cut from its old place, is checked again.**
   - Input: open one nameless definition, and let it pass. Insert a copy above it, with a new id.
     Before the copy's check answers, remove the original.
   - Right answer: the removal shows the copy as verified and cancels its check, as "the edit that
     makes an answer fit" does in NOTES.md. README.md's limit doesn't apply, since no statement was
     shared when the answer was given, and none is now. With a name, the copy is verified at once.
   - What it did: the copy stayed `Checking`.
3. **An answer that used one of two nameless twins can come back for the other.**
   - Input: open two nameless definitions with the same text, one right after the other, and then a
     theorem U. Let all pass, with U listing only the upper one. Remove the upper one.
   - Right answer: U is checked, since NOTES.md says that its answer "doesn't come back for the
     other". It is checked if another block stood between the twins.
   - What it did: U stayed verified by its first check. I see no harm in that, so it may be the
     note that should change.

### For the owner to decide
I saw each of these. They follow from limits that README.md or NOTES.md gives.

These can leave a wrong block shown as verified, with no warning:
- **Declaring a name that an import also has.** README.md asks for the imports as one definition
  with a fingerprint, and doesn't ask for their names. Let T use an imported `foo`, and then define
  your own `foo` above T: T stays verified. If the imports' block lists `foo` among its names, T is
  rechecked. Should the server have to list them all? With 200,000 names and 600 blocks, a keystroke
  and its answer took 4 ms.
- **A notation, hint or nameless instance that changes without a recheck.** README.md asks for a
  recheck after a new one, but three other changes need one too. Let T pass below a notation that
  its answer doesn't list. T stays verified if it's moved above the notation. It's shown as `Loaded`
  if the notation was removed while the file was closed, as by a checkout, or if one was added then.
  The saved value can't tell the server that, so should notations be part of `checker`?
- **A lemma with a broken proof.** Its users stay verified, as NOTES.md says. Nothing in their
  status tells them from theorems that are fully proved.

These only cost time:
- **Typing just after lowering the number of workers can throw away work for little gain.** Run four
  visible checks and four hidden ones, use two workers, and type in a visible proof. All four hidden
  checks are canceled, though the new check still waits for two visible ones to end. Meanwhile more
  cores are busy than you asked for, which is the open question in NOTES.md.
- **A reopening can forget that a lemma's statement has passed.** Let L pass, break its proof, and
  reopen. Add a user of L, and let it pass. Changing an unrelated definition above L then rechecks
  both, as if L had never passed.

## 2027-01-07, a second look, where the first didn't go

I found one bug in the library, which is one of speed, and two in the Rust caller's toy checker. The
library gave no wrong verdict within its limits. The bugs and gaps above are still open.

### What I tried
All of it went through the Rust crate, from callers that aren't committed.
- One scheduler shared by 80,000 short-lived threads with small stacks, and 4,000 schedulers at a
  time, made on eight threads and dropped on another. Nothing failed, and memory leveled off.
- 20,000 edits to 300 definitions that rest on each other, with the memory full, about half of them
  undone, and eight reopenings. Each undo and reopening brought everything back. The process leveled
  off at about 110 MB, and the saved value at 6 MB.
- A saved value cut, changed or zeroed from each of its bytes, and written twice. Each was refused.
- Files shaped like real ones: imports with many names, namespaces, mutual recursion, a timeout, an
  unfinished lemma under a definition, and one repeated name among 10,000.
- The Rust caller, on long files and odd spacing.

### Bugs, worst first
1. **If the imports' block lists its names, one undo or reopening can take over a minute.**
   - Input: open 10,000 blocks with 8 workers: the imports, as a definition with 200,000 names, then
     definitions D and E, and then theorems. Let all pass. D and E list the imports, and each theorem
     lists the imports, D and the theorem before it, if any. Give each theorem a second proof, and
     let it pass, listing E too. Change D's text, and change it back.
   - Right answer: the undo takes about 50 ms, as README.md says of an edit that brings back all
     10,000. Before the second proofs it took 46 ms. Neither README.md nor NOTES.md limits a block's
     names, and listing the imported ones is how README.md says to cover a block that hides one.
   - What it did: that one `report_edit` took 77 s, and reopening the saved file took 76 s. The
     verdicts were right. It's about 8 ms for each theorem that has had such a second proof, so 2,000
     blocks took 15 s. With 10,000 blocks and 20,000 names it took 8 s, and with one name 23 ms.
2. **A long chain of definitions kills the Rust caller, or holds a worker for minutes.**
   - Input: through `Server::edit`, open `def d0 = 0`, `def d1 = d0 + 1` and so on, with the cursor
     on the last line. That takes 2,000 lines in a debug build, and I saw it with 10,000 in a release
     build.
   - Right answer: each line is verified, or at worst failed. NOTES.md allows 10,000 blocks, and
     server.rs, which README.md says to start from, says that "a crash is a failure".
   - What it did: a worker overflowed its stack, and the whole process aborted. Also, with 40 lines
     like `def f9 = f8 + f7`, from `f0` and `f1` of 1, the last two checks took 44 s in a release
     build. With 44 lines I gave up after 100 s.
3. **The Rust caller's verdict depends on spacing, and it can verify a false theorem.**
   - Input: `theorem e<TAB>1+ 1 = 1 by compute`. Or, below `def two = 2`, the line
     `theorem a two = 2 by compute`, indented or with two spaces before its name.
   - Right answer: the first fails, since 1 + 1 isn't 1, and the second is verified.
   - What it did: the first was verified, and the second failed.

### For the owner to decide
I saw each of these. They follow from limits that README.md or NOTES.md gives.

These can leave a wrong block shown as verified, with no warning:
- **README.md doesn't say what a block's names should be in a language with namespaces.** Let `N.t`
  use a top-level `foo`, and then define `N.foo` between them. If the server reports full names,
  `N.t` stays verified, though its `foo` now means another block, and it's `Loaded` after a
  reopening. If it reports `foo` for both, `N.t` is rechecked, but at the cost of the repeated name
  below. Which should the server do?
- **A value that was saved before a recheck brings its answers back.** Let T pass, and save. Report
  a recheck, and let T fail. Load that value, as after a crash, and T is `Loaded`. So rule 10 holds
  across a restart only if the server replaces the stored value at each recheck, which isn't among
  its duties in README.md.
- **Mutual recursion has to be one block, and README.md doesn't say so.** With `even` above `odd`,
  an answer for `even` that lists `odd` is refused, and README.md says to send a corrected one. If
  that just leaves `odd` out, `even` stays verified when `odd` changes.

These only cost time:
- **One repeated name can cost nearly a whole reopening.** In 10,000 blocks, where each definition
  rests on those above it, give the third and fourth definitions one name, and let all pass. After
  saving and reopening the same file, 9,996 need a check. With distinct names, none does.
- **An unfinished lemma under a definition spreads every change above it.** Let a lemma L fail, and
  let a definition that lists L pass, with its user U and U's user V. Changing the statement of an
  unrelated theorem above L rechecks all four.
- **No report just retries one block that timed out.** It's shown as failed, and reporting the same
  block again starts nothing. A recheck also forgets all that's below it. Reporting the block with a
  new id does start a check, though README.md says to keep a block's id.
