# Notes

## Open questions
None.

## Rules that must always hold
1. A block is shown as verified only for its current text and the current statements it used. That
   takes in the definitions behind those statements, and which block each name means.
2. Editing only the body of a proof never rechecks its users.
3. Visible blocks and their prerequisites go first, starting near the cursor.
4. Running checks never outnumber the workers. A canceled check counts until it has stopped.
   When the number is lowered, a busy worker stays until its check has ended.
5. Once I stop typing, every block gets an answer about the file as it now is.
6. A valid report is accepted, and one that's refused changes nothing.
7. Only a running check is canceled, and only once: when it's outdated, or when a more urgent block
   needs its worker.
8. A brought-back answer is as trustworthy as a fresh one: it's for the block's current text, the
   current statements it used and the definitions behind them.
9. Within README.md's limits, undoing an edit, or saving and reopening the same file, shows every
   block that was verified as verified again, with no check of it.
10. No answer from before a recheck comes back, unless it stayed on display then.
11. Changing the number of workers never costs me a verdict or a remembered answer.
12. However often I change it, every block gets its answer once I stop typing.
13. Spacing between words never changes a verdict of the small caller.
14. If the server does the duties in README.md, no block is shown as verified under notations or
    hints other than those it was checked under.
15. A check is never spared at the price of a stale verdict: changing a definition that a lemma's
    statement needs still rechecks the lemma's users.

## Other rules that a user would notice

### The checker and the file
- The checker lists every block that the checked text refers to, on every check.
- The imports' block lists every name that the imports bring in.
- With namespaces, a block lists every name by which it can be meant, short ones too.
- A theorem is verified even while a lemma that it uses has a broken proof. The whole file is right
  only when every block is verified.
- Checks run in any order, and side by side. A prerequisite needn't be checked before its user.
- A block is affected by one that it didn't use only through a clash of names, or through the
  notations and hints above it, which the server makes part of its statement.
- A theorem's statement takes its meaning only from definitions. If it takes it from a theorem, as
  in "the x that T says exists", each check that reads that statement has to list T.
- The checker can't say that a statement is well formed though its proof fails.
- No file is much longer than 10,000 blocks, and blocks don't use hundreds of others.

### What an edit rechecks
Wherever a block would be rechecked, a remembered answer that fits it is shown instead.
- All of a definition's text counts as its statement. A block's names and kind are part of its
  statement too.
- Changing a theorem's statement rechecks its users, and goes no further through a theorem that has
  passed. Changing a definition also rechecks the users of each block that used it, even in a proof.
- Until a block's statement has passed a check, any change to the statements above it rechecks its
  users, since nothing says yet what it rests on.
- A failed block is rechecked when any statement above it is added, removed, moved or changed.
- Declaring a name that another block has rechecks the lower of the two, and the users of either
  from there down. It also discards the answer of any check under way that used either, even one
  further up.
- A block that's moved within one edit keeps its verified status if all that it used is still above
  it, and unaffected. One that's removed and later put back is new, unless an answer comes back.
- An edit that reorders blocks counts as declaring each name in its range again, so blocks there
  that already shared a name may be rechecked.

### Remembered answers
- Each answer that was shown as verified is remembered, but no failure or discarded answer. Besides
  those on display, 50,000 are kept. Those that left the display longest ago are forgotten first,
  once an edit has brought back those that fit.
- An answer fits a block that has the names, kind, statement and proof that its check saw, if each
  statement that it listed is above the block, with the same definitions behind it to any depth, and
  no name involved means another block or newly clashes. Ids and positions don't matter.
- A definition that only some of a lemma's passing proofs have used isn't behind its statement. So
  changing it may recheck the lemma, but the lemma's users stay verified, even those added later.
- What a lemma's proofs have shown of its statement is kept, and saved, with their answers. It
  counts wherever the statement and the definitions still behind it are the same, with no clash of
  names. If one of those has changed, the next passing proof starts afresh, with all that it lists.
- A statement that had never passed rests on all that was above it, in that order. An answer that
  used it fits only under those same statements.
- The edit that makes an answer fit shows it, and cancels any check of that block, whose answer then
  changes no verdict. The block has the prerequisites that the answer listed.
- An answer that used one of two nameless blocks with the same statement doesn't come back for the
  other. If the two had a name, it does once that name can only mean the one that's left.
- Of several answers that fit a block, the one that was on display last comes back.
- A saved value has all that's remembered, including what's on display. Loading keeps it all until
  the first edit has brought back what fits. A loaded answer names no check.
- A value that's cut short or damaged is refused as that, whichever checker it's from.
- A recheck treats each block from its position down as never checked, with no prerequisites, and
  forgets every answer but those on display above it. It counts as declaring their names again.

### The order of checks
- Prerequisites are learned from answers, so a block that has never been checked has none. They
  outlast edits to the block. A check that passes replaces them, and one that fails adds to them.
- Of two blocks as near to the cursor, the upper goes first.
- When no worker is free, background checks give way to visible blocks and prerequisites, and
  prerequisites give way to visible blocks. The newest is canceled first. A visible block's check
  never gives way, so the block being typed in may wait for other visible blocks.
- Typing in a proof may interrupt a hidden user's unfinished check, if no other worker is free.
- A canceled check's answer still counts if it's about the current text.

### The number of workers
- It may be changed at any time, to any whole number from one up. The number that's already in use
  gives empty instructions. The view and the prerequisites stay, and the number is never saved.
- Waiting blocks start on added workers at once, in the usual order.
- Lowering the number stops no check, so the extra cores stay busy until their checks end.
- While more checks are running than the number, each that ends takes its worker with it. No check
  starts until fewer are running than the number.
- In that time, a more urgent block needs the extra checks gone as well as a worker of its own, so
  that many give way, in the usual order. They do so even if it also has to wait for visible blocks.

### The small Rust caller
- Any run of spaces and tabs reads as one space, and those at either end of a line as none. A line
  that's respaced is checked again like any other edit, and gets the same verdict.
- Its checker's version goes up whenever a verdict could change, so older saved values are refused.
- `notation base N`, for N from 2 to 10, sets the base of the numbers below it. It has no name.
