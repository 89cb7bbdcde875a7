# recheck

Decides which definitions and proofs an editor should recheck after each edit. It's a Stet library
that a Rust editor server calls.
