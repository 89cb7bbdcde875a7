//! Keeps the text and the worker threads, and does what the scheduler says.

use crate::checker::{self, fingerprint, Line};
use std::collections::HashMap;
use std::error::Error;
use std::ops::Range;
use std::panic;
use std::sync::mpsc::{channel, Receiver, RecvTimeoutError, Sender};
use std::sync::Arc;
use std::thread::{self, JoinHandle};
use std::time::Duration;
use stet_recheck::{
    Answer, Block, BlockId, CheckId, Content, Edit, Instructions, Scheduler, Status, View,
};

pub type Result<T> = std::result::Result<T, Box<dyn Error>>;

struct Worker {
    thread: JoinHandle<()>,
    /// Dropping this interrupts the check.
    keep_going: Option<Sender<()>>,
}

pub struct Server {
    scheduler: Scheduler,
    /// Each check shares the version that it began with, so later edits don't reach it.
    file: Arc<Vec<Line>>,
    next_id: i64,
    screen: HashMap<BlockId, Status>,
    workers: HashMap<CheckId, Worker>,
    answers: (Sender<(CheckId, Answer)>, Receiver<(CheckId, Answer)>),
    /// How long each check pretends to think.
    check_time: Duration,
    /// The name of each block whose check was started, in order.
    pub started: Vec<String>,
}

impl Server {
    pub fn new(worker_count: i64, check_time: Duration) -> Result<Server> {
        Ok(Server::with(Scheduler::new(worker_count)?, check_time))
    }

    /// Starts with the answers that `save` returned, and an empty file.
    pub fn load(saved: &[u8], worker_count: i64, check_time: Duration) -> Result<Server> {
        Ok(Server::with(Scheduler::load(saved, worker_count, checker::VERSION)?, check_time))
    }

    fn with(scheduler: Scheduler, check_time: Duration) -> Server {
        Server {
            scheduler,
            file: Arc::default(),
            next_id: 0,
            screen: HashMap::new(),
            workers: HashMap::new(),
            answers: channel(),
            check_time,
            started: Vec::new(),
        }
    }

    pub fn save(&self) -> Result<Vec<u8>> {
        Ok(self.scheduler.save(checker::VERSION)?)
    }

    /// Puts `texts` in place of a range of lines. A line that's overwritten keeps its id.
    pub fn edit(&mut self, range: Range<usize>, texts: &[&str], view: View) -> Result<()> {
        let mut old_ids =
            self.file.get(range.clone()).ok_or("no such lines")?.iter().map(|line| line.id);
        let mut lines = Vec::new();
        for text in texts {
            self.next_id += 1;
            let id = old_ids.next().unwrap_or(BlockId(self.next_id));
            lines.push(Line { id, text: text.to_string() });
        }

        // Other notations change every fingerprint below them, so the edit has to reach the end.
        let above = notations_after(0, &self.file[..range.start]);
        let is_same =
            notations_after(above, &self.file[range.clone()]) == notations_after(above, &lines);
        let end = if is_same { range.end } else { self.file.len() };
        let blocks = describe(above, lines.iter().chain(&self.file[range.end..end]));
        let edit = Edit { start: range.start, end, blocks };
        let instructions = self.scheduler.report_edit(&edit, &view)?;
        for removed in old_ids {
            self.screen.remove(&removed);
        }

        // The text has to change before the new checks read it.
        Arc::make_mut(&mut self.file).splice(range, lines);
        self.obey(instructions);
        Ok(())
    }

    pub fn scroll(&mut self, view: View) -> Result<()> {
        let instructions = self.scheduler.report_view(&view)?;
        self.obey(instructions);
        Ok(())
    }

    pub fn recheck_from(&mut self, line: usize) -> Result<()> {
        let instructions = self.scheduler.report_recheck(line)?;
        self.obey(instructions);
        Ok(())
    }

    /// Each check has its own thread, so there's no pool to resize. If the number goes down, the
    /// threads that are running are left to end, and their answers are reported as usual.
    pub fn use_workers(&mut self, worker_count: i64) -> Result<()> {
        let instructions = self.scheduler.report_workers(worker_count)?;
        self.obey(instructions);
        Ok(())
    }

    /// Waits for a check to end, and reports it. Returns false if none is running.
    pub fn take_answer(&mut self) -> Result<bool> {
        if self.workers.is_empty() {
            return Ok(false);
        }

        let (check, answer) = self.answers.1.recv()?;
        let worker = self.workers.remove(&check).expect("each check answers once");
        worker.thread.join().expect("a worker catches its checker's panics");
        let instructions = self.scheduler.report_answer(check, &answer)?;
        self.obey(instructions);
        Ok(true)
    }

    pub fn settle(&mut self) -> Result<()> {
        while self.take_answer()? {}
        Ok(())
    }

    pub fn file(&self) -> &[Line] {
        &self.file
    }

    pub fn status(&self, line: &Line) -> &Status {
        &self.screen[&line.id]
    }

    pub fn thread_count(&self) -> usize {
        self.workers.len()
    }

    fn obey(&mut self, instructions: Instructions) {
        for display in instructions.display {
            self.screen.insert(display.block, display.status);
        }
        for check in instructions.cancel {
            self.workers.get_mut(&check).expect("only a running check is canceled").keep_going =
                None;
        }
        for check in instructions.check {
            self.start(check.id, check.position);
        }
    }

    fn start(&mut self, check: CheckId, position: usize) {
        self.started.push(self.file[position].name().into());
        let (file, answers, check_time) =
            (self.file.clone(), self.answers.0.clone(), self.check_time);
        let (keep_going, interruption) = channel();
        let thread = thread::spawn(move || {
            let answer = match interruption.recv_timeout(check_time) {
                // A crash is a failure. If it were reported as Stopped, it would be tried for ever.
                Err(RecvTimeoutError::Timeout) => {
                    panic::catch_unwind(|| checker::check(&file, position))
                        .unwrap_or(Answer::Failed(Vec::new()))
                }
                _ => Answer::Stopped,
            };

            // Nobody is listening if the server has been dropped.
            let _ = answers.send((check, answer));
        });
        self.workers.insert(check, Worker { thread, keep_going: Some(keep_going) });
    }
}

/// Carries the hash of the notations so far past some lines. It's 0 at the top of the file.
fn notations_after<'a>(hash: u64, lines: impl IntoIterator<Item = &'a Line>) -> u64 {
    let notations = lines.into_iter().filter(|line| line.is_notation());
    notations.fold(hash, |hash, line| fingerprint(&format!("{hash} {}", line.text)))
}

/// No answer lists a notation, so each statement's fingerprint takes in all those above it.
/// `notations` is the hash of those above the first line.
pub fn describe<'a>(mut notations: u64, lines: impl IntoIterator<Item = &'a Line>) -> Vec<Block> {
    let mut blocks = Vec::new();
    for line in lines {
        let mut block = line.block();
        let (Content::Definition(statement) | Content::Theorem { statement, .. }) =
            &mut block.content;
        *statement = fingerprint(&format!("{notations} {statement}"));
        blocks.push(block);
        notations = notations_after(notations, [line]);
    }
    blocks
}
