// Judges that all that's on the screen is true, and comes from an answer that may still be shown.

import /src/reports { CheckId }
import ../toy
import ./server { Server, is_verified }

pub data TruthJudge {
  // The readings of the answers that have been on display since the last recheck, and of those that
  // had been when the scheduler was loaded.
  remembered: Set<Text> = Set(),
  loaded: Set<Text> = Set(),
  // The checks whose answers a recheck has ruled out.
  forgotten: Set<CheckId> = Set(),
}

pub fn TruthJudge.before_recheck(edit self, server: Server, position: Int) {
  above = server.file[..position].map(source => source.id)
  for check, task in server.tasks {
    is_spared = above.has(task.block()) and server.running.has(check)
    is_on_display = above.any(id => server.screen[id] == :verified(check))
    if not is_spared and not is_on_display { @forgotten.add(check) }
  }

  @remembered.clear()
}

// Call this once the recheck has been judged, so that `remembered` has what stayed on display.
pub fn TruthJudge.after_recheck(edit self) { @loaded.retain_all(@remembered) }

pub fn TruthJudge.after_restart(edit self) {
  @loaded = @remembered
  @forgotten.clear()
}

pub fn TruthJudge.judge(edit self, server: Server) {
  file = server.file
  expect server.screen.size == file.size
  for position, source in file {
    status = server.screen[source.id]
    expect server.scheduler.status(source.id) == status
    expect server.active_blocks().count(id => id == source.id) == Int(status == :checking)
    match status {
      :verified(check) => {
        task = server.tasks[check]
        expect toy.reading(task.file, task.position) == toy.reading(file, position)
        expect toy.check(file, position) is :verified(_) and not @forgotten.has(check)
      }
      :loaded => {
        expect @loaded.has(toy.reading(file, position))
        expect toy.check(file, position) is :verified(_)
      }
      :failed(check) => {
        task = server.tasks[check]
        expect task.file[task.position] == source and toy.check(file, position) is :failed(_)
      }
      :waiting | :checking => {}
    }

    if is_verified(status) { @remembered.add(toy.reading(file, position)) }
  }
}
