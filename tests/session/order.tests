// Judges the order of checks, by its own record of what each block is known to use.

import /src/instructions { Check }
import /src/reports { BlockId }
import ../toy
import ./server { Server, Task, is_verified }

pub data OrderJudge {
  // Each use that any answer has reported, as (user, used).
  reported: Set<(BlockId, BlockId)> = Set(),
  // Those of them that the scheduler has to go by.
  learned: Set<(BlockId, BlockId)> = Set(),
}

// A verified block has the prerequisites that its answer listed, even if that was brought back.
pub fn OrderJudge.after_edit(edit self, server: Server) {
  @learned.retain(((user, used)) => server.is_above(used, user))
  for position in 0..server.file.size {
    if is_verified(server.status_at(position))
        and toy.check(server.file, position) is :verified(used) {
      @learn(server, Task { file: server.file, position }, used, has_passed: true)
    }
  }
}

pub fn OrderJudge.before_recheck(edit self, server: Server, position: Int) {
  @learned.retain(((user, _)) => server.file[..position].any(source => source.id == user))
}

// A canceled check may have been outdated, so it needn't teach the scheduler anything.
pub fn OrderJudge.learn(edit self, server: Server, task: Task, used: [BlockId], has_passed: Bool) {
  block = task.block()
  @reported.extend(used.map(id => (block, id)))
  if has_passed { @learned.retain(((user, _)) => user != block) }
  if has_passed or (not task.is_canceled and used.all(id => server.is_above(id, block))) {
    @learned.extend(used.map(id => (block, id)))
  }
}

// Returns the positions of the visible blocks, and of all that they reach through these uses.
fn reached(server: Server, known_uses: Set<(BlockId, BlockId)>) -> List<Int> {
  var found = List<Int>()
  for position in reverse 0..server.file.size {
    id = server.file[position].id
    if server.is_visible(position)
        or found.any(user => known_uses.has((server.file[user].id, id))) {
      found.push(position)
    }
  }

  found
}

pub fn OrderJudge.perhaps_needed(self, server: Server) -> List<Int> { reached(server, @reported) }

pub fn OrderJudge.judge(self, server: Server, started: [Check]) {
  waiting = List
    .filled_by(server.file.size, position => position)
    .filter(position => server.status_at(position) == :waiting)
  expect waiting.is_empty() or server.is_busy()

  (perhaps_needed, surely_needed) = (@perhaps_needed(server), reached(server, @learned))
  view = server.view
  for first in started.map(check => Int(check.position)) {
    for later in waiting {
      is_nearer = (first - view.cursor).abs() <= (later - view.cursor).abs()
      if server.is_visible(later) { expect server.is_visible(first) and is_nearer }
      if surely_needed.has(later) { expect perhaps_needed.has(first) }
      if not perhaps_needed.has(first) { expect is_nearer }
    }
  }

  // No visible block is left waiting for hidden work to finish.
  active = server.active_blocks()
  coming_free = max(server.running.size - active.size - server.extra_workers, 0)
  if waiting.count(position => server.is_visible(position)) > coming_free {
    expect active.all(id => server.file[view.start..view.end].any(source => source.id == id))
  }
}
