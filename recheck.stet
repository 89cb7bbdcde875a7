// Decides which definitions and proofs an editor should recheck after each edit.
//
// The server keeps the text, the checker and its worker threads. It reports edits, the visible
// region and answers to a Scheduler, and carries out the Instructions that each report returns.

// A panic would cost the server its scheduler, so each index and lookup has to be proved.
must only panic explicitly

import ./src/agenda { Agenda }
import ./src/instructions {
  Instructions, Status, are_displayed, are_most_urgent, are_needed, are_started,
  gives_way_as_needed, has_no_outdated_run, instruct, is_up_to_date, spares_visible,
}
import ./src/ledger {
  Ledger, Recalls, Verdict, has_same_reading, keeps_uses, spares_above, untouched_is_spared,
  verified_is_kept_or_recalled, verified_uses_had_meaning,
}
import ./src/memory { Memory }
import ./src/reports { Answer, BlockId, CheckId, Edit, Fingerprint, LoadProblem, Problem, View }
import ./src/saving
import ./src/workers { Run, WorkerCount, Workers, are_canceled }

// Schedules the checks of one file.
pub type Scheduler {
  ledger: Ledger,
  memory: Memory,
  workers: Workers,
  view: View,
  // What the server was last told to display for each block.
  screen: Map<BlockId, Status>,
}
  claim @view.fits(@ledger.entries.size)
  claim @memory.glossary.describes(@ledger.entries)
  // The memory has an answer on display for each verified block, and for no other.
  claim every id: BlockId { @memory.verified.has(id) == @ledger.is_verified(id) }
  claim is_up_to_date(@screen, @ledger, @workers)
  claim has_no_outdated_run(@workers, @ledger)
  // The workers never all fall idle while a block has no answer.
  claim if @workers.runs.is_empty() {
    every _, status in @screen { status is :verified(_) | :loaded | :failed(_) }
  }
  claim every job in @workers.started { job.revision <= @ledger.revision }
  claim every _, entry in @ledger.entries {
    if entry.verdict is some(verdict) and verdict.source is :fresh(job) {
      @workers.has_started(job)
    }
  }
  // The number of workers to use is the last one that the server gave.
  claim every pub method except [report_workers] { @workers.requested == old @workers.requested }

// Starts with an empty file. To open one, report an edit that inserts all of its blocks.
export fn Scheduler.new(worker_count: WorkerCount) -> Scheduler {
  claim result.workers.requested == worker_count and result.workers.runs.is_empty()
  claim result.ledger.entries.is_empty()
  claim result.memory.verified.is_empty() and result.memory.shelf.items.is_empty()

  Scheduler {
    ledger: Ledger.new(),
    memory: Memory.new(),
    workers: Workers.new(worker_count),
    view: View { start: 0, end: 0, cursor: 0 },
    screen: Map(),
  }
}

// Starts with an empty file, and with the answers in a value that `save` returned. `checker` stands
// for the checker's version, and has to be the one that was given to `save`.
export fn Scheduler.load(saved: [u8], worker_count: WorkerCount, checker: Fingerprint) -> Scheduler
    fails LoadProblem {
  claim if succeeds {
    result.workers.requested == worker_count
      and result.workers.runs.is_empty()
      and result.ledger.entries.is_empty()
  }

  // A loaded answer is never taken for one of this scheduler's checks.
  claim if succeeds {
    every _, item in result.memory.shelf.items { item.memo.check is none }
  }

  Scheduler { ..Scheduler.new(worker_count), memory: Memory.load(saving.decode(saved, checker)) }
}

// Returns every answer that's remembered, including those on display, as a value to store on disk.
export fn Scheduler.save(self, checker: Fingerprint) -> List<u8> { @memory.save(checker).encode() }

// Reports an edit, and the view of the file as it is after that edit. Remembered answers that now
// fit are shown at once.
export fn Scheduler.report_edit(edit self, change: Edit, view: View) -> Instructions fails Problem {
  claim if fails { identical(self, old self) }
  claim succeeds == ((old @ledger).allows(change) and view.fits((old @ledger).size_after(change)))
  claim if succeeds { @is_after_edit(old self, change) and @view == view }
  claim if succeeds { @has_instructed(old self, result, old @workers.runs) }

  claim if succeeds { @memory.shelf.items.size <= 50_000 }

  // An edit drops no verdict above it.
  claim if succeeds { spares_above(change, old @ledger.entries, @ledger.entries) }

  // A check is canceled if the edit changes its block, or a statement that the block is known to
  // use.
  claim every run in old @workers.runs {
    if succeeds and not run.is_canceled and not result.cancel.has(run.job.check) {
      has_same_reading(old @ledger.entries, @ledger.entries, run.job.block)
    }
  }

  // Editing only the bodies of proofs leaves each other verdict on display, with no new check.
  claim if (old @ledger).is_proof_edit(change) and view.fits(old @ledger.entries.size) {
    succeeds and every id, entry in @ledger.entries {
      (old @ledger.entries).get(id) is some(was)
        and if was.block == entry.block and was.verdict is not none {
          @screen.get(id) == (old @screen).get(id)
            and every check in result.check { check.block != id }
        }
    }
  }

  // Nor does it outdate or repeat another block's check. So by `has_instructed`, that's only
  // canceled if it has to give way.
  claim if succeeds and (old @ledger).is_proof_edit(change) {
    every run in old @workers.runs {
      if not run.is_canceled and (old @ledger).has_same_text(@ledger, run.job.block) {
        @ledger.wants(run.job) and (every check in result.check { check.block != run.job.block })
      }
    }
  }

  if not change.fits(@ledger.entries.size) { fail :edit_outside_file }
  if not view.fits(@ledger.size_after(change)) { fail :view_outside_file }

  @ledger.apply(change)
  recalls = @memory.follow_edit(@ledger)
  spec edited = @ledger
  @ledger.bring_back(recalls)
  prove @has_edited(old self, change, edited, recalls)
  proof untouched_is_spared(old @ledger, edited, @ledger, recalls)

  // A verified block either was so before, or has had an answer brought back.
  proof verified_is_kept_or_recalled(old @ledger, edited, @ledger, recalls)

  @view = view
  @screen.retain((id, _) => @ledger.entries.has(id))
  instruct(@ledger, @view, edit @workers, edit @screen)
}

// Reports that the user has scrolled, or moved the cursor.
export fn Scheduler.report_view(edit self, view: View) -> Instructions fails Problem {
  claim fails == not view.fits(@ledger.entries.size)
  claim if fails { identical(self, old self) }
  claim identical(@ledger, old @ledger) and identical(@memory, old @memory)
  claim if succeeds {
    @view == view and @has_instructed(old self, result, old @workers.runs)
  }

  if not view.fits(@ledger.entries.size) { fail :view_outside_file }

  @view = view
  instruct(@ledger, @view, edit @workers, edit @screen)
}

// Reports that each block from a position down has to be checked afresh, though no fingerprint has
// changed. The position may be the end of the file. It forgets every answer but those on display
// above it.
export fn Scheduler.report_recheck(edit self, position: Size) -> Instructions fails Problem {
  claim succeeds == (position <= old @ledger.entries.size)
  claim if fails { identical(self, old self) }
  claim if succeeds {
    @ledger.is_after_renewal(old @ledger, position)
      and @memory.is_after_recheck(old @memory, @ledger)
      and @view == old @view
  }

  claim if succeeds { @has_instructed(old self, result, old @workers.runs) }

  @ledger.renew_from(position)
  @memory.follow_recheck(@ledger)
  instruct(@ledger, @view, edit @workers, edit @screen)
}

// Reports how many workers to use from now on. If more checks than that are running, they carry on,
// and none starts until fewer are.
export fn Scheduler.report_workers(edit self, worker_count: WorkerCount) -> Instructions {
  claim @workers.requested == worker_count and @view == old @view
  claim if worker_count == old @workers.requested {
    identical(self, old self) and result == Instructions { display: [], cancel: [], check: [] }
  } else {
    @has_instructed(old self, result, old @workers.runs)
  }

  // It costs no verdict, prerequisite or remembered answer.
  claim identical(@ledger, old @ledger) and identical(@memory, old @memory)
  claim every id, status in old @screen {
    status is :waiting | :checking or @screen.get(id) == status
  }

  if worker_count == @workers.requested {
    return Instructions { display: [], cancel: [], check: [] }
  }

  @workers.resize(worker_count)
  instruct(@ledger, @view, edit @workers, edit @screen)
}

// Reports that a check has ended, and that its worker is free. An answer about outdated text is
// discarded. If the report is refused, the check still counts as running.
export fn Scheduler.report_answer(edit self, check: CheckId, answer: Answer) -> Instructions
    fails Problem {
  claim if fails { identical(self, old self) }
  claim if succeeds {
    any run in old @workers.runs {
      run.job.check == check
        and @ledger.is_after_answer(old @ledger, run.job, answer)
        and @memory.is_after_answer(old @memory, run.job, @ledger.entries)
    }
  }

  claim if succeeds {
    every run in @workers.runs { run.job.check != check }
  }

  claim if succeeds {
    @view == old @view
      and (old @workers).find(check) is some(ended)
      and @has_instructed(old self, result, (old @workers.runs).without(ended))
  }

  // An answer to a running check is accepted, unless it lists a block that the check couldn't read.
  claim every run in old @workers.runs {
    if run.job.check == check and (old @ledger).is_possible(run.job, answer) { succeeds }
  }

  // Prerequisites are learned from each check that's still of use, whether it passes or fails.
  claim every run in old @workers.runs {
    if succeeds and run.job.check == check and (old @ledger).wants(run.job) {
      @ledger.has_learned(old @ledger, run.job.block, answer)
    }
  }

  // An answer isn't discarded if only the proofs of other blocks were edited during its check.
  claim if succeeds and answer is not :stopped {
    every run in old @workers.runs {
      if run.job.check == check and (old @ledger).is_undisturbed(run.job) {
        @screen.get(run.job.block) is some(:verified(_) | :loaded | :failed(_))
      }
    }
  }

  index = @workers.find(check) else fail :not_running(check)

  job = @workers.runs[index].job
  @ledger.record(job, answer)
  @memory.follow_answer(job, @ledger)
  @workers.release(index)
  instruct(@ledger, @view, edit @workers, edit @screen)
}

// Returns what's shown for a block, or none if it isn't in the file.
export fn Scheduler.status(self, block: BlockId) -> Status? {
  claim (result is not none) == @ledger.entries.has(block)

  // A block is verified only by a check of that block, or by an answer that fitted it after an
  // edit. The file then had its current text, and the current statement of each block that it used,
  // and of each definition behind those. Nor has a name of that block, or of one that it used, been
  // declared again since then.
  claim if result is some(status) and status is :verified(_) | :loaded {
    @ledger.entries.get(block) is some(entry)
      and entry.verdict is some(verdict)
      and verdict.is_verified
      and @is_source_of(status, block, verdict)
      and @ledger.had_text(verdict.revision, entry.block)
      and @ledger.had_names(verdict.revision, block)
      and every used in entry.used {
        @ledger.entries.get(used) is some(other)
          and @ledger.had_statement(verdict.revision, other.block)
          and @ledger.had_meaning(verdict.revision, used)
      }
  }

  // Nor is a failure shown if the block's text, or any statement above it, has since changed.
  claim if result is some(:failed(check)) {
    @workers.started.get(Int(check)) is some(job)
      and job.block == block
      and @ledger.entries.get(block) is some(entry)
      and @ledger.had_text(job.revision, entry.block)
      and @ledger.had_scope(job.revision, block)
  }

  proof if @ledger.is_verified(block) { verified_uses_had_meaning(@ledger, block) }
  @screen.get(block)
}

// The status names the check that gave this verdict, which began at the verdict's revision unless
// its answer was brought back then.
spec fn Scheduler.is_source_of(self, status: Status, block: BlockId, verdict: Verdict) -> Bool {
  match verdict.source {
    :fresh(job) => status == :verified(job.check)
      and @workers.has_started(job)
      and job.block == block
      and job.revision == verdict.revision
    :remembered(some(check)) => status == :verified(check)
    :remembered(none) => status == :loaded
  }
}

spec fn Scheduler.is_after_edit(self, before: Scheduler, change: Edit) -> Bool {
  any edited: Ledger {
    any recalls: Recalls { @has_edited(before, change, edited, recalls) }
  }
}

// The edit itself gave no verdict, and lost no prerequisite. Then these answers came back, each of
// which was remembered and fits.
spec fn Scheduler.has_edited(
  self,
  before: Scheduler,
  change: Edit,
  edited: Ledger,
  recalls: Recalls,
) -> Bool {
  edited.is_after_edit(before.ledger, change)
    and edited.has_no_new_verdict(before.ledger)
    and keeps_uses(before.ledger.entries, edited.entries)
    and @ledger.has_brought_back(edited, recalls)
    and before.memory.can_give(recalls, @memory.glossary.outlines, edited.entries)
    and @memory.has_nothing_new(before.memory, recalls, edited.entries)
}

// A server that follows the instructions runs the checks that the scheduler counts, starts the most
// urgent ones, and displays what `status` returns. `running` has the checks that hadn't ended.
spec fn Scheduler.has_instructed(
  self,
  before: Scheduler,
  told: Instructions,
  running: [Run],
) -> Bool {
  @workers.runs.size == running.size + told.check.size
    // Only checks that were already running can be over the number that the server asked for.
    and (told.check.is_empty() or @workers.runs.size <= @workers.requested)
    and are_started(told.check, @ledger, before.workers, @workers)
    and are_needed(told.check, @ledger, running)
    and are_most_urgent(told.check, @ledger, Agenda.new(@ledger, @view), running, @workers)
    and gives_way_as_needed(told.check, @ledger, Agenda.new(@ledger, @view), running, @workers)
    and spares_visible(told.cancel, @ledger, @view, running, @workers)
    and are_canceled(told.cancel, running, @workers.runs)
    and are_displayed(told.display, before.screen, @screen)
}
