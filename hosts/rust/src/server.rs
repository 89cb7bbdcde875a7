//! Keeps the text and the worker threads, and does what the scheduler says.

use crate::line::Line;
use crate::{blocks, checker};
use std::collections::HashMap;
use std::error::Error;
use std::ops::Range;
use std::panic;
use std::sync::mpsc::{channel, Receiver, RecvTimeoutError, Sender};
use std::sync::Arc;
use std::thread::{self, JoinHandle};
use std::time::Duration;
use stet_recheck::{Answer, BlockId, CheckId, Instructions, Scheduler, Status, View};

pub type Result<T> = std::result::Result<T, Box<dyn Error>>;

struct Worker {
    thread: JoinHandle<()>,
    /// Dropping this interrupts the check.
    keep_going: Option<Sender<()>>,
}

pub struct Server {
    scheduler: Scheduler,
    /// Each check shares the version that it began with, so later edits don't reach it.
    file: Arc<Vec<Line>>,
    next_id: i64,
    screen: HashMap<BlockId, Status>,
    workers: HashMap<CheckId, Worker>,
    answers: (Sender<(CheckId, Answer)>, Receiver<(CheckId, Answer)>),
    /// How long each check pretends to think.
    check_time: Duration,
    /// The name of each block whose check was started, in order, or "notation" for one with none.
    pub started: Vec<String>,
}

impl Server {
    pub fn new(worker_count: i64, check_time: Duration) -> Result<Server> {
        Ok(Server::with(Scheduler::new(worker_count)?, check_time))
    }

    /// Starts with the answers that `save` returned, and an empty file.
    pub fn load(saved: &[u8], worker_count: i64, check_time: Duration) -> Result<Server> {
        Ok(Server::with(Scheduler::load(saved, worker_count, checker::VERSION)?, check_time))
    }

    fn with(scheduler: Scheduler, check_time: Duration) -> Server {
        Server {
            scheduler,
            file: Arc::default(),
            next_id: 0,
            screen: HashMap::new(),
            workers: HashMap::new(),
            answers: channel(),
            check_time,
            started: Vec::new(),
        }
    }

    pub fn save(&self) -> Result<Vec<u8>> {
        Ok(self.scheduler.save(checker::VERSION)?)
    }

    /// Puts `texts` in place of a range of lines.
    pub fn edit(&mut self, range: Range<usize>, texts: &[&str], view: View) -> Result<()> {
        let lines = self.lines_for(range.clone(), texts)?;
        let edit = blocks::edit(&self.file, range.clone(), &lines);
        let instructions = self.scheduler.report_edit(&edit, &view)?;

        // The text has to change before the new checks read it.
        self.splice(range, lines);
        self.obey(instructions);
        Ok(())
    }

    /// Gives each text an id. One that overwrites a line of the range has that line's.
    fn lines_for(&mut self, range: Range<usize>, texts: &[&str]) -> Result<Vec<Line>> {
        let mut old_ids = self.file.get(range).ok_or("no such lines")?.iter().map(|line| line.id);
        let mut lines = Vec::new();
        for text in texts {
            self.next_id += 1;
            let id = old_ids.next().unwrap_or(BlockId(self.next_id));
            lines.push(Line::new(id, text));
        }
        Ok(lines)
    }

    fn splice(&mut self, range: Range<usize>, lines: Vec<Line>) {
        let overwritten_count = lines.len();
        let old_lines = Arc::make_mut(&mut self.file).splice(range, lines);
        for removed in old_lines.skip(overwritten_count) {
            self.screen.remove(&removed.id);
        }
    }

    pub fn scroll(&mut self, view: View) -> Result<()> {
        let instructions = self.scheduler.report_view(&view)?;
        self.obey(instructions);
        Ok(())
    }

    pub fn recheck_from(&mut self, line: usize) -> Result<()> {
        let instructions = self.scheduler.report_recheck(line)?;
        self.obey(instructions);
        Ok(())
    }

    /// Each check has its own thread, so there's no pool to resize. If the number goes down, the
    /// threads that are running are left to end, and their answers are reported as usual.
    pub fn use_workers(&mut self, worker_count: i64) -> Result<()> {
        let instructions = self.scheduler.report_workers(worker_count)?;
        self.obey(instructions);
        Ok(())
    }

    /// Waits for a check to end, and reports it. Returns false if none is running.
    pub fn take_answer(&mut self) -> Result<bool> {
        if self.workers.is_empty() {
            return Ok(false);
        }

        let (check, answer) = self.answers.1.recv()?;
        let worker = self.workers.remove(&check).expect("each check answers once");
        worker.thread.join().expect("a worker catches its checker's panics");
        let instructions = self.scheduler.report_answer(check, &answer)?;
        self.obey(instructions);
        Ok(true)
    }

    pub fn settle(&mut self) -> Result<()> {
        while self.take_answer()? {}
        Ok(())
    }

    pub fn file(&self) -> &[Line] {
        &self.file
    }

    pub fn status(&self, line: &Line) -> &Status {
        &self.screen[&line.id]
    }

    pub fn thread_count(&self) -> usize {
        self.workers.len()
    }

    fn obey(&mut self, instructions: Instructions) {
        for display in instructions.display {
            self.screen.insert(display.block, display.status);
        }
        for check in instructions.cancel {
            self.workers.get_mut(&check).expect("only a running check is canceled").keep_going =
                None;
        }
        for check in instructions.check {
            self.start(check.id, check.position);
        }
    }

    fn start(&mut self, check: CheckId, position: usize) {
        self.started.push(self.file[position].name().unwrap_or("notation").into());
        let (file, answers, check_time) =
            (self.file.clone(), self.answers.0.clone(), self.check_time);
        let (keep_going, interruption) = channel();
        let thread = thread::spawn(move || {
            let answer = match interruption.recv_timeout(check_time) {
                // A crash is a failure. If it were reported as Stopped, it would be tried for ever.
                Err(RecvTimeoutError::Timeout) => {
                    panic::catch_unwind(|| checker::check(&file, position))
                        .unwrap_or(Answer::Failed(Vec::new()))
                }
                _ => Answer::Stopped,
            };

            // Nobody is listening if the server has been dropped.
            let _ = answers.send((check, answer));
        });
        self.workers.insert(check, Worker { thread, keep_going: Some(keep_going) });
    }
}
