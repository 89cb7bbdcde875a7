// Keeps track of the checks that the server's workers are running.

import ./agenda { Agenda, Tier }
import ./ledger { Job, Ledger, Revision }
import ./reports { BlockId, CheckId }

pub type WorkerCount = Int where it >= 1

// A canceled run keeps its worker until the server reports that it has ended.
pub data Run { job: Job, is_canceled: Bool = false }

pub type Workers {
  // The number of workers that the server last asked for. After it's lowered, more checks than that
  // may be running, and each of those takes its worker with it when it ends.
  pub readonly requested: WorkerCount,
  // The oldest comes first.
  pub readonly runs: List<Run> = [],
  next_check: Int = 0,
  // Each job that has been started, at the number of its check.
  pub readonly started: ProofOnly<List<Job>> = proof_only([]),
}
  // Running checks never outnumber the workers. Only those that were already running can be over
  // the number that was requested.
  claim every pub method { @runs.size <= max(@requested, old @runs.size) }
  // No id is given out twice, so an answer frees just the worker that it came from.
  claim @started.size == @next_check and every number, job in @started { Int(job.check) == number }
  claim every run in @runs { @has_started(run.job) }
  claim every later in 0..@runs.size {
    every earlier in 0..later { @runs[earlier].job.check != @runs[later].job.check }
  }

pub spec fn Workers.has_started(self, job: Job) -> Bool { @started.get(Int(job.check)) == job }

// The request is the same, and so is the number of busy workers that are left beyond it.
pub spec fn Workers.has_same_size(self, before: Workers) -> Bool {
  @requested == before.requested
    and max(@runs.size, @requested) == max(before.runs.size, before.requested)
}

pub spec fn Workers.are_all_busy(self) -> Bool { @runs.size >= @requested }

pub spec fn Workers.has_same_jobs(self, before: Workers) -> Bool {
  @has_same_size(before)
    and @started == before.started
    and @runs.size == before.runs.size
    and every index, run in @runs { run.job == before.runs[index].job }
}

// The list names each check that has been canceled since `before`, once, and no other.
pub spec fn are_canceled(checks: [CheckId], before: [Run], after: [Run]) -> Bool {
  before.size <= after.size
    and (every later in 0..checks.size {
      every earlier in 0..later { checks[earlier] != checks[later] }
    })
    and (every check in checks {
      any run in before { run.job.check == check and not run.is_canceled }
    })
    and every index, run in after {
      if before.get(index) is some(was) {
        run.job == was.job and run.is_canceled == (was.is_canceled or checks.has(run.job.check))
      } else {
        not run.is_canceled
      }
    }
}

pub spec fn Workers.canceled_count(self) -> Int { @runs.count(run => run.is_canceled) }

// How many checks could start if each canceled one stopped now.
pub spec fn Workers.coming_free(self) -> Int {
  min(@canceled_count(), max(@requested - (@runs.size - @canceled_count()), 0))
}

pub fn Workers.new(requested: WorkerCount) -> Workers { Workers { requested } }

// Adds workers, or retires idle ones. A busy one can't retire until its check has ended.
pub fn Workers.resize(edit self, requested: WorkerCount) { @requested = requested }

pub fn Workers.has_room(self) -> Bool { @runs.size < @requested }

// Counts the workers that will be free once the canceled checks have stopped, and won't retire.
fn Workers.on_their_way(self) -> Int {
  claim result == @coming_free()

  retiring = max(@runs.size - @requested, 0)
  max(@runs.count(run => run.is_canceled) - retiring, 0)
}

pub fn Workers.is_checking(self, block: BlockId) -> Bool {
  @runs.any(run => run.job.block == block and not run.is_canceled)
}

pub fn Workers.find(self, check: CheckId) -> Size? {
  @runs.find_where(run => run.job.check == check)
}

pub fn Workers.start(edit self, block: BlockId, revision: Revision) -> CheckId {
  require @has_room()

  check = CheckId(@next_check)
  @next_check += 1
  job = Job { check, block, revision }
  @runs.push(Run { job })
  @started = proof_only(@started + [job])
  check
}

pub fn Workers.release(edit self, index: Size) {
  require index < @runs.size

  _ = @runs.remove(index)
}

// Cancels the runs whose answers would be discarded, and returns their checks.
pub fn Workers.cancel_unwanted(edit self, ledger: Ledger) -> List<CheckId> {
  claim @has_same_jobs(old self) and are_canceled(result, old @runs, @runs)
  claim every index, run in old @runs {
    @runs[index].is_canceled == (run.is_canceled or not ledger.wants(run.job))
  }

  var canceled = List<CheckId>()
  for edit run in @runs {
    if run.is_canceled or ledger.wants(run.job) { continue }
    run.is_canceled = true
    canceled.push(run.job.check)
  }

  canceled
}

// Cancels runs until a worker is on its way for each waiting block of a more urgent tier, since one
// slow proof could otherwise hold up the screen for minutes. Returns their checks.
pub fn Workers.make_way(
  edit self,
  waiting: [Size],
  ledger: Ledger,
  agenda: Agenda,
) -> List<CheckId> {
  proved require agenda.tiers.size == ledger.entries.size
  proved require every position in waiting { position < agenda.tiers.size }
  claim @has_same_jobs(old self) and are_canceled(result, old @runs, @runs)

  claim every index, run in @runs {
    if not (old @runs)[index].is_canceled and agenda.tier_of(run.job.block, ledger) is some(tier) {
      more_urgent = waiting.count(position => agenda.preempts(position, tier))
      if run.is_canceled {
        0 < more_urgent and @coming_free() <= more_urgent
      } else {
        more_urgent <= @coming_free()
      }
    }
  }

  background =
    @cancel_newest(:background, agenda.count_preempting(waiting, :background), ledger, agenda)
  background
    + @cancel_newest(:prerequisite, agenda.count_preempting(waiting, :prerequisite), ledger, agenda)
}

// Cancels runs of one tier until `needed` workers are on their way. The newest lose the least work.
fn Workers.cancel_newest(
  edit self,
  tier: Tier,
  needed: Size,
  ledger: Ledger,
  agenda: Agenda,
) -> List<CheckId> {
  proved require agenda.tiers.size == ledger.entries.size
  claim @has_same_jobs(old self) and are_canceled(result, old @runs, @runs)
  claim @canceled_count() == (old self).canceled_count() + result.size
  claim result.is_empty() or (0 < needed and @coming_free() <= needed)
  claim every index, run in @runs {
    if agenda.tier_of(run.job.block, ledger) == tier {
      run.is_canceled or needed <= @coming_free()
    } else {
      run == (old @runs)[index]
    }
  }

  var canceled = List<CheckId>()
  for index in reverse 0..@runs.size {
    if @on_their_way() >= needed { break }
    edit run = @runs[index]
    if run.is_canceled or agenda.tier_of(run.job.block, ledger) != tier { continue }
    run.is_canceled = true
    canceled.push(run.job.check)
  }

  canceled
}
