//! A toy proof language about sums, with one block on each line:
//!
//! ```text
//! def two = 1 + 1
//! theorem double two + two = 4 by compute
//! theorem flipped 4 = two + two by double
//! ```
//!
//! Any run of spaces and tabs reads as one space, and those at either end of a line as none.

use stet_recheck::{Answer, Block, BlockId, Content};

/// Saved answers are only loaded by the same version. A real checker might hash its own binary.
pub const VERSION: u64 = 2;

#[derive(Clone)]
pub struct Line {
    pub id: BlockId,
    pub text: String,
}

impl Line {
    fn word(&self, index: usize) -> &str {
        self.text.split_whitespace().nth(index).unwrap_or("")
    }

    pub fn name(&self) -> &str {
        self.word(1)
    }

    fn is_theorem(&self) -> bool {
        self.word(0) == "theorem"
    }

    /// Splits the line at the word `by`. The proof may be empty, as it is before it's typed.
    fn statement_and_proof(&self) -> (&str, &str) {
        self.text
            .match_indices("by")
            .map(|(at, keyword)| (&self.text[..at], &self.text[at + keyword.len()..]))
            .filter(|(statement, _)| statement.ends_with(char::is_whitespace))
            .find(|(_, proof)| proof.chars().next().is_none_or(char::is_whitespace))
            .unwrap_or((&self.text, ""))
    }

    /// Returns the two sides of the `=` that follows the name.
    fn sides(&self) -> Option<(&str, &str)> {
        after_word(after_word(self.statement_and_proof().0)?)?.split_once('=')
    }

    /// Describes this line to the scheduler, which never sees its text.
    pub fn block(&self) -> Block {
        let (statement, proof) = self.statement_and_proof();
        let content = if self.is_theorem() {
            Content::Theorem { statement: fingerprint(statement), proof: fingerprint(proof) }
        } else {
            Content::Definition(fingerprint(&self.text))
        };
        Block { id: self.id, names: vec![self.name().into()], content }
    }
}

fn after_word(text: &str) -> Option<&str> {
    Some(text.trim_start().split_once(char::is_whitespace)?.1)
}

/// This is FNV-1a. Fingerprints are saved, and std's hashers may change from one build to the next.
fn fingerprint(text: &str) -> u64 {
    text.bytes().fold(0xcbf2_9ce4_8422_2325, |hash, byte| {
        (hash ^ u64::from(byte)).wrapping_mul(0x100_0000_01b3)
    })
}

/// Checks one line against the statements above it.
pub fn check(file: &[Line], position: usize) -> Answer {
    let mut checker = Checker { file, used: Vec::new() };
    match checker.is_right(position) {
        Some(true) => Answer::Verified(checker.used),
        _ => Answer::Failed(checker.used),
    }
}

struct Checker<'a> {
    file: &'a [Line],
    used: Vec<BlockId>,
}

impl Checker<'_> {
    fn is_right(&mut self, position: usize) -> Option<bool> {
        let line = &self.file[position];
        if !line.is_theorem() {
            return self.value_of_definition(position).map(|_| true);
        }

        let (left, right) = self.equation(position)?;
        match line.statement_and_proof().1.trim() {
            "compute" => Some(left == right),
            name => {
                let lemma = self.look_up(name, position)?;
                let known = self.equation(lemma)?;
                Some(known == (left, right) || known == (right, left))
            }
        }
    }

    fn look_up(&mut self, name: &str, user: usize) -> Option<usize> {
        let position = self.file[..user].iter().rposition(|line| line.name() == name)?;
        self.used.push(self.file[position].id);
        Some(position)
    }

    fn equation(&mut self, position: usize) -> Option<(i64, i64)> {
        let (left, right) = Some(&self.file[position]).filter(|line| line.is_theorem())?.sides()?;
        Some((self.sum(left, position)?, self.sum(right, position)?))
    }

    fn value_of_definition(&mut self, position: usize) -> Option<i64> {
        let (_, value) =
            Some(&self.file[position]).filter(|line| line.word(0) == "def")?.sides()?;
        self.sum(value, position)
    }

    fn sum(&mut self, terms: &str, user: usize) -> Option<i64> {
        terms.split('+').map(str::trim).try_fold(0i64, |total, term| {
            let value = term.parse().ok().or_else(|| {
                let definition = self.look_up(term, user)?;
                self.value_of_definition(definition)
            })?;
            total.checked_add(value)
        })
    }
}
