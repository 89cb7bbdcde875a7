// Judges that outdated checks are canceled, and that no other is canceled or discarded for nothing.

import /src/reports { CheckId }
import ../toy { Source }
import ./server { Server, is_verdict }

// It's about one scheduler's checks, so a new judge takes over at a restart.
pub data CancelJudge {
  // The checks whose answers an edit or a recheck could have made untrue.
  disturbed: Set<CheckId> = Set(),
}

// An edit disturbs a check by changing its text or a statement above it, or perhaps by a clash of
// names anywhere in the file.
pub fn CancelJudge.before_edit(edit self, server: Server, edited: [Source]) {
  may_clash = toy.outline(server.file) != toy.outline(edited) and toy.has_shared_name(edited)
  for check in server.running {
    task = server.tasks[check]
    at = task.position
    if may_clash
        or edited.get(at) != task.file[at]
        or toy.outline(edited[..at]) != toy.outline(task.file[..at]) {
      @disturbed.add(check)
    }
  }
}

pub fn CancelJudge.before_recheck(edit self, server: Server, position: Int) {
  may_clash = toy.has_shared_name(server.file)
  for check in server.running {
    is_above = server.file[..position].any(source => source.id == server.tasks[check].block())
    if may_clash or not is_above { @disturbed.add(check) }
  }
}

// Call this when a check has passed or failed.
pub fn CancelJudge.judge_answer(self, server: Server, check: CheckId) {
  status = server.scheduler.status(server.tasks[check].block())
  expect @disturbed.has(check) or (status is some(shown) and is_verdict(shown))
}

// `needed` has the positions of the visible blocks, and of any that may be their prerequisites.
pub fn CancelJudge.judge(self, server: Server, canceled: [CheckId], needed: [Int]) {
  for check in server.running {
    task = server.tasks[check]
    expect task.is_canceled or server.file.has(task.file[task.position])
  }

  // A check that was still of use was hidden, and held a worker that another block is waiting for.
  for check in canceled {
    task = server.tasks[check]
    if @disturbed.has(check) or server.screen[task.block()] != :waiting { continue }
    expect not server.is_visible(task.position) and server.is_busy()
    expect needed.any(at => at != task.position and server.status_at(at) == :waiting)
  }
}
