// Decides which definitions and proofs an editor should recheck after each edit.

pub module
