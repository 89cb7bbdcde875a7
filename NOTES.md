# Notes

## Open questions
- **Is a theorem verified while a lemma that it uses has a broken proof?** Here it is. SPEC.md ties
  "verified" to the statements used, so the lemma alone shows as failed. The whole file is right
  only when every block is verified.
- **Must a prerequisite be checked before its user?** Here it needn't be. The checker is taken to
  work from the text of earlier statements, so checks can run in any order, and side by side.
- **Can a block be affected by one that it didn't use?** Here only by a clash of names. If a new
  notation or hint can break a proof that never used it, the server has to report the later blocks
  as new.
- **Can a theorem's statement take its meaning from another theorem?** Here only from definitions.
  If it can, the checker has to list that other theorem among the uses of each check that reads it.

## Rules that must always hold
1. A block is shown as verified only for its current text and the current statements it used.
2. Editing only the body of a proof never rechecks its users.
3. Visible blocks and their prerequisites go first, starting near the cursor.
4. Running checks never outnumber the workers. A canceled check counts until it has stopped.
5. Once I stop typing, every block gets an answer about the file as it now is.
6. A report that's refused changes nothing.
