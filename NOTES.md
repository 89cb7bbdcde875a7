# Notes

## Open questions
- **Does the checker list every block that a statement mentions, on every check?** Here it has to.
  If a theorem's statement mentions a definition, and its answer lists only a lemma about that
  definition, then changing the definition rechecks the theorem but leaves its users verified. If a
  recheck of its proof reuses the statement and lists neither, the theorem stays verified too. The
  library could remember definitions from earlier checks, at the cost of needless rechecks.
- **Is a theorem verified while a lemma that it uses has a broken proof?** Here it is. SPEC.md ties
  "verified" to the statements used, so the lemma alone shows as failed. The whole file is right
  only when every block is verified.
- **Must a prerequisite be checked before its user?** Here it needn't be. The checker is taken to
  work from the text of earlier statements, so checks can run in any order, and side by side.
- **Can a block be affected by one that it didn't use?** Here only by a clash of names. If a new
  notation or hint can break a proof that never used it, the server has to report the later blocks
  as new.
- **Can a theorem's statement take its meaning from another theorem?** Here only from definitions.
  If it can, as in "the x that theorem T says exists", the checker has to list T among the uses of
  each check that reads that statement, or those blocks stay verified when T changes. The other way
  is for a changed statement to recheck all its users' users, to any depth.
- **May typing in a proof interrupt a hidden user's unfinished check?** Here it may, if no other
  worker is free, because visible blocks go first. That check starts again later, perhaps after each
  keystroke. The other way is for the proof to wait until a check ends. A user that already has its
  answer is never rechecked for a proof.
- **May the block being typed in wait for other visible blocks?** Here it does, however slow they
  are, if their checks hold every worker. The other way is to interrupt one, and lose its work.
- **Can the checker say that a statement is well formed, though its proof fails?** Here it can't, so
  an unfinished lemma's users are rechecked for any change to a statement above that lemma.
- **Is any file much longer than 10,000 blocks, or do blocks use hundreds of others?** Here not.
  Otherwise an answer would have to update the order of checks, and not work it out afresh.

## Rules that must always hold
1. A block is shown as verified only for its current text and the current statements it used. That
   takes in the definitions behind those statements, and which block each name means.
2. Editing only the body of a proof never rechecks its users.
3. Visible blocks and their prerequisites go first, starting near the cursor.
4. Running checks never outnumber the workers. A canceled check counts until it has stopped.
5. Once I stop typing, every block gets an answer about the file as it now is.
6. A valid report is accepted, and one that's refused changes nothing.
7. Only a running check is canceled, and only once: when it's outdated, or when a more urgent block
   needs its worker.

## Other rules that a user would notice
- All of a definition's text counts as its statement. A block's names and kind are part of its
  statement too.
- Changing a theorem's statement rechecks its users, and goes no further through a theorem that has
  passed. Changing a definition also rechecks the users of each block that used it, even in a proof.
- Until a block's statement has passed a check, any change to the statements above it rechecks its
  users, since nothing says yet what it rests on.
- A failed block is rechecked when any statement above it is added, removed, moved or changed.
- Declaring a name that another block has rechecks the lower of the two, and the users of either
  from there down. It also discards the answer of any check under way that used either, even one
  further up.
- A block that's moved within one edit keeps its verified status if all that it used is still above
  it, and unaffected. One that's removed and later put back is new.
- An edit that reorders blocks counts as declaring each name in its range again, so blocks there
  that already shared a name may be rechecked.
- Undoing an edit is another edit. Earlier answers aren't brought back.
- Prerequisites are learned from answers, so a block that has never been checked has none. They
  outlast edits to the block. A check that passes replaces them, and one that fails adds to them.
- Of two blocks as near to the cursor, the upper goes first.
- When no worker is free, background checks give way to visible blocks and prerequisites, and
  prerequisites give way to visible blocks. The newest is canceled first. A visible block's check
  never gives way.
- A canceled check's answer still counts if it's about the current text.
