# Reviews

## 2027-01-07, after the number of workers became changeable

I found three small bugs. None shows a wrong block as verified, or loses a verdict. The first two
gaps under "For the owner to decide" matter more, since they can leave a wrong block verified.

### What I tried
All of it went through the Rust crate, from callers that aren't committed.
- About 300,000 random sessions against a checker of my own, with blocks of several names or none,
  and names that hide or can't be repeated. They mixed edits, moves, pastes, undos, reopenings,
  rechecks, late answers and changes to the number of workers. Within README.md's and NOTES.md's
  limits, no verdict was wrong, no check started over the number, every session settled, and each
  undo or reopening brought back what had been verified.
- Extreme ids, positions and numbers of workers, and names that are empty, repeated, 5 MB long, or
  have a NUL or an emoji. Each was accepted, or refused with the scheduler still usable.
- 10,000 blocks that each use 10 others, with the memory full: with distinct names, with one name,
  and all nameless and alike. I changed, undid, reversed, pasted twice, saved and reopened them. The
  slowest was a save and a reopening, at 0.4 s together.

### Bugs, worst first
Each starts from `Scheduler::new(8)`, with every block visible.

1. **A lemma's users can be rechecked for a definition that only one of its proofs used.**
   - Input: open a definition E and a theorem L, and let both pass, listing nothing. Give L a second
     proof, and let it pass, listing E. Save, load, and open the same file. Add a theorem U at the
     end, and let it pass, listing only L. Change E's text.
   - Right answer: E and L are checked, and U stays verified. NOTES.md says of such a definition
     that "the lemma's users stay verified", and that's what happens without the reopening.
   - What it did: U lost its verdict and was checked too, and again at each later change to E. It's
     the same if, in place of the reopening, you mistype L's statement and undo that, or change E
     once and let the checks pass.
2. **A nameless block that's pasted higher up, and then cut from its old place, is checked again.**
   - Input: open one nameless definition, and let it pass. Insert a copy above it, with a new id.
     Before the copy's check answers, remove the original.
   - Right answer: the removal shows the copy as verified and cancels its check, as "the edit that
     makes an answer fit" does in NOTES.md. README.md's limit doesn't apply, since no statement was
     shared when the answer was given, and none is now. With a name, the copy is verified at once.
   - What it did: the copy stayed `Checking`.
3. **An answer that used one of two nameless twins can come back for the other.**
   - Input: open two nameless definitions with the same text, one right after the other, and then a
     theorem U. Let all pass, with U listing only the upper one. Remove the upper one.
   - Right answer: U is checked, since NOTES.md says that its answer "doesn't come back for the
     other". It is checked if another block stood between the twins.
   - What it did: U stayed verified by its first check. I see no harm in that, so it may be the
     note that should change.

### For the owner to decide
I saw each of these. They follow from limits that README.md or NOTES.md gives.

These can leave a wrong block shown as verified, with no warning:
- **Declaring a name that an import also has.** README.md asks for the imports as one definition
  with a fingerprint, and doesn't ask for their names. Let T use an imported `foo`, and then define
  your own `foo` above T: T stays verified. If the imports' block lists `foo` among its names, T is
  rechecked. Should the server have to list them all? With 200,000 names and 600 blocks, a keystroke
  and its answer took 4 ms.
- **A notation, hint or nameless instance that changes without a recheck.** README.md asks for a
  recheck after a new one, but three other changes need one too. Let T pass below a notation that
  its answer doesn't list. T stays verified if it's moved above the notation. It's shown as `Loaded`
  if the notation was removed while the file was closed, as by a checkout, or if one was added then.
  The saved value can't tell the server that, so should notations be part of `checker`?
- **A lemma with a broken proof.** Its users stay verified, as NOTES.md says. Nothing in their
  status tells them from theorems that are fully proved.

These only cost time:
- **Typing just after lowering the number of workers can throw away work for little gain.** Run four
  visible checks and four hidden ones, use two workers, and type in a visible proof. All four hidden
  checks are canceled, though the new check still waits for two visible ones to end. Meanwhile more
  cores are busy than you asked for, which is the open question in NOTES.md.
- **A reopening can forget that a lemma's statement has passed.** Let L pass, break its proof, and
  reopen. Add a user of L, and let it pass. Changing an unrelated definition above L then rechecks
  both, as if L had never passed.
