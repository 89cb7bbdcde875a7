# Notes

## Open questions
None.

## Rules that must always hold
1. A block is shown as verified only for its current text and the current statements it used. That
   takes in the definitions behind those statements, and which block each name means. If the server
   does the duties in README.md, it also takes in the notations and hints above the block. An answer
   that's brought back is as trustworthy as a fresh one, and no check is spared at this rule's cost.
2. Editing only the body of a proof never rechecks its users.
3. Visible blocks and their prerequisites go first, starting near the cursor.
4. Running checks never outnumber the workers. A canceled check counts until it has stopped.
   When the number is lowered, a busy worker stays until its check has ended.
5. Once I stop typing, every block gets an answer about the file as it now is, however often I
   change the number of workers.
6. A valid report is accepted, and one that's refused changes nothing.
7. Only a running check is canceled, and only once: when it's outdated, or when a more urgent block
   needs its worker.
8. Within README.md's limits, undoing an edit, or saving and reopening the same file, shows every
   block that was verified as verified again, with no check of it.
9. No answer from before a recheck comes back, unless it stayed on display then, or the server loads
   a value that it saved before the recheck.
10. Changing the number of workers never costs me a verdict or a remembered answer.
11. Spacing between words never changes a verdict of the small caller.

## Other rules that a user would notice

### What an edit rechecks
Wherever a block would be rechecked, a remembered answer that fits it is shown instead.
- A block's names and kind are part of its statement.
- Changing a theorem's statement rechecks its users, and goes no further through a theorem that has
  passed. Changing a definition also rechecks the users of each block that used it, even in a proof.
- A failed block is rechecked when any statement above it is added, removed, moved or changed.
- Declaring a name that another block has discards the answer of any check under way that used
  either, even one further up.
- A block that's moved within one edit keeps its verified status if all that it used is still above
  it, and unaffected. One that's removed and later put back is new, unless an answer comes back.
- An edit that reorders blocks counts as declaring each name in its range again, so blocks there
  that already shared a name may be rechecked.

### Remembered answers
- When there are too many, those that left the display longest ago are forgotten first, once an edit
  has brought back those that fit.
- An answer fits a block that has the names, kind, statement and proof that its check saw, if each
  statement that it listed is above the block, with the same definitions behind it to any depth, and
  no name involved means another block or newly clashes.
- A definition that only some of a lemma's passing proofs have used isn't behind its statement. So
  changing it may recheck the lemma, but the lemma's users stay verified, even those added later.
- What a lemma's proofs have shown of its statement is kept, and saved, with their answers. It
  counts wherever the statement and the definitions still behind it are the same, with no clash of
  names. If one of those has changed, the next passing proof starts afresh, with all that it lists.
- Once an answer has come back, a late answer from its block's canceled check changes no verdict.
- An answer that used one of two nameless blocks with the same statement needs the same statements
  above that block, in the same order. So it comes back for the other twin if that takes its place,
  as when they're adjacent and the upper is removed, but not if a block stood between them. If the
  two had a name, it comes back once that name can only mean the one that's left.
- Of several answers that fit a block, the one that was on display last comes back.
- A value that's cut short or damaged is refused as that, whichever checker it's from.
- A recheck counts as declaring again the names of the blocks from its position down.

### The order of checks
- Checks run side by side, and a prerequisite needn't be checked before its user. A block that has
  never been checked has no prerequisites, since they're learned from answers.
- Of two blocks as near to the cursor, the upper goes first.
- Background checks give way before prerequisites, and of either kind the newest is canceled first.
- The block being typed in may wait for other visible blocks, whose checks never give way. After the
  number of workers is lowered, hidden checks give way to it even while it waits for those.
- Typing in a proof may interrupt a hidden user's unfinished check, if no other worker is free.
- A canceled check's answer still counts if it's about the current text.

### The small Rust caller
- Any run of spaces and tabs reads as one space, and those at either end of a line as none. A line
  that's respaced is checked again like any other edit, and gets the same verdict.
- Its checker's version goes up whenever a verdict could change, so older saved values are refused.
- `notation base N`, for N from 2 to 10, sets the base of the numbers below it. It has no name.
