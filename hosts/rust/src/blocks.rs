//! Turns lines into the blocks and edits that the scheduler is told of.
//!
//! No answer lists a notation, so each statement's fingerprint takes in all those above it. That's
//! why there's no way to describe a line by itself.

use crate::line::{Kind, Line};
use std::ops::Range;
use stet_recheck::{Block, Content, Edit};

/// Describes putting `lines` in place of a range of `file`. To open a file, insert its lines into an
/// empty one.
pub fn edit(file: &[Line], range: Range<usize>, lines: &[Line]) -> Edit {
    let above = Notations::NONE.after(&file[..range.start]);

    // Other notations change every fingerprint below them, so the edit has to reach the end.
    let keeps_notations = above.after(&file[range.clone()]) == above.after(lines);
    let end = if keeps_notations { range.end } else { file.len() };

    let (mut notations, mut blocks) = (above, Vec::new());
    for line in lines.iter().chain(&file[range.end..end]) {
        blocks.push(block(line, notations));
        notations = notations.after([line]);
    }
    Edit { start: range.start, end, blocks }
}

fn block(line: &Line, above: Notations) -> Block {
    let content = if line.kind() == Kind::Theorem {
        let (statement, proof) = line.statement_and_proof();
        Content::Theorem { statement: above.fingerprint_of(statement), proof: fingerprint(proof) }
    } else {
        Content::Definition(above.fingerprint_of(&line.text))
    };
    Block { id: line.id, names: line.name().into_iter().map(String::from).collect(), content }
}

/// A hash of the notations above some place in the file, in order.
#[derive(Clone, Copy, PartialEq)]
struct Notations(u64);

impl Notations {
    const NONE: Notations = Notations(0);

    fn after<'a>(self, lines: impl IntoIterator<Item = &'a Line>) -> Notations {
        let notations = lines.into_iter().filter(|line| line.is_notation());
        Notations(
            notations.fold(self.0, |hash, line| fingerprint(&format!("{hash} {}", line.text))),
        )
    }

    /// Returns the fingerprint of a statement that's read under these notations.
    fn fingerprint_of(self, statement: &str) -> u64 {
        fingerprint(&format!("{} {}", self.0, fingerprint(statement)))
    }
}

/// This is FNV-1a. Fingerprints are saved, and std's hashers may change from one build to the next.
fn fingerprint(text: &str) -> u64 {
    text.bytes().fold(0xcbf2_9ce4_8422_2325, |hash, byte| {
        (hash ^ u64::from(byte)).wrapping_mul(0x100_0000_01b3)
    })
}
