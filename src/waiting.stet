// Lets an answer or a meaning that's been set aside wait for one thing that it needs, so that an
// edit only has to try the few that it may have made fit.

import ./digests { Digest }
import ./ledger { Ledger }

// Each is met by an edit that touches such a block, as `Ledger.has_touched` says.
pub type Need =
  // A block has this statement.
  | statement(Digest)
  // The file has this outline, down to a block.
  | outline(Digest)
  // A block has this statement and proof, and no verdict.
  | text(Digest)
  // A block has just come to have this statement, or to mean something else by it.
  | restating(Digest)

// Either waits for a statement or an outline that it lacks. If none is known to be lacking, an
// answer waits for its own text, and a meaning for its own statement's restating.
pub fn Need.wakes_answers(self) -> Bool { self is :statement(_) | :outline(_) | :text(_) }

pub fn Need.wakes_meanings(self) -> Bool { self is :statement(_) | :outline(_) | :restating(_) }

// Calls `meet` with each need that the last edit has met, from the top of the file.
pub fn for_each_met(ledger: Ledger, outlines: [Digest], meet: fn(Need)) {
  proved require outlines.size == ledger.entries.size

  for position in 0..ledger.entries.size {
    entry = ledger.entries.value_at(position)
    if not ledger.has_touched(entry) { continue }

    statement = digests.of_statement_in(entry.block)
    meet(:statement(statement))
    meet(:outline(outlines[position]))
    if entry.verdict is none {
      meet(:text(digests.of_text(statement, entry.block.proof_text())))
    }

    if not ledger.has_kept_statement(entry.block.id) { meet(:restating(statement)) }
  }
}

// Needs that share a key wake each other's waiters, as the first block's outline and its restating
// do. That's safe, since whatever is woken still has to be tried.
fn Need.key(self) -> Digest {
  match self {
    :statement(digest) | :outline(digest) | :text(digest) => digest
    :restating(statement) => digests.of_restating(statement)
  }
}

pub type Waitlist<Waiter: Key + Plain> { waiters: Map<Digest, Set<Waiter>> }

pub fn Waitlist.new() -> Waitlist<Waiter> { Waitlist { waiters: Map() } }

// Counts the needs that something is waiting for.
pub fn Waitlist.need_count(self) -> Size { @waiters.size }

pub fn Waitlist.add(edit self, waiter: Waiter, need: Need) {
  @waiters.get_or_insert(need.key(), Set()).add(waiter)
}

// Moves those that wait for this need to `woken`. Each has to be added again if it's still to wait.
pub fn Waitlist.wake(edit self, need: Need, edit woken: List<Waiter>) {
  if @waiters.swap_remove(need.key()) is some(waiters) { woken.append(waiters.into_list()) }
}

pub fn Waitlist.remove(edit self, waiter: Waiter, need: Need) {
  key = need.key()
  edit waiters = @waiters.get(key) else return
  waiters.swap_remove(waiter)
  if waiters.is_empty() { @waiters.swap_remove(key) }
}

pub fn Waitlist.retain(edit self, is_kept: fn(Waiter) -> Bool) {
  for _, edit waiters in @waiters { waiters.retain(is_kept) }
  @waiters.retain((_, waiters) => not waiters.is_empty())
}
