//! A toy proof language about sums, with one block on each line:
//!
//! ```text
//! def two = 1 + 1
//! theorem double two + two = 4 by compute
//! theorem flipped 4 = two + two by double
//! notation base 2
//! theorem binary two + two = 100 by compute
//! ```
//!
//! A notation sets the base, from 2 to 10, of the numbers below it. No answer lists one.
//! Any run of spaces and tabs reads as one space, and those at either end of a line as none.

use std::collections::{HashMap, HashSet};
use stet_recheck::{Answer, BlockId};

/// Saved answers are only loaded by the same version. A real checker might hash its own binary.
pub const VERSION: u64 = 3;

#[derive(Clone)]
pub struct Line {
    pub id: BlockId,
    pub text: String,
}

impl Line {
    fn word(&self, index: usize) -> &str {
        self.text.split_whitespace().nth(index).unwrap_or("")
    }

    pub fn name(&self) -> &str {
        self.word(1)
    }

    pub fn is_theorem(&self) -> bool {
        self.word(0) == "theorem"
    }

    pub fn is_notation(&self) -> bool {
        self.word(0) == "notation"
    }

    /// Returns the base that this line sets, if it's a well-formed notation.
    fn base(&self) -> Option<u32> {
        let words: Vec<_> = self.text.split_whitespace().collect();
        let ["notation", "base", base] = words[..] else { return None };
        base.parse().ok().filter(|base| (2..=10).contains(base))
    }

    /// Splits the line at the word `by`. The proof may be empty, as it is before it's typed.
    pub fn statement_and_proof(&self) -> (&str, &str) {
        self.text
            .match_indices("by")
            .map(|(at, keyword)| (&self.text[..at], &self.text[at + keyword.len()..]))
            .filter(|(statement, _)| statement.ends_with(char::is_whitespace))
            .find(|(_, proof)| proof.chars().next().is_none_or(char::is_whitespace))
            .unwrap_or((&self.text, ""))
    }

    /// Returns the two sides of the `=` that follows the name.
    fn sides(&self) -> Option<(&str, &str)> {
        after_word(after_word(self.statement_and_proof().0)?)?.split_once('=')
    }

    /// Returns the names in those sides.
    fn mentions(&self) -> impl Iterator<Item = &str> {
        let sides = self.sides().into_iter().flat_map(<[&str; 2]>::from);
        sides.flat_map(terms).filter(|term| !is_number(term))
    }

    /// Returns the name of the lemma that's given as the proof, unless that's `compute`.
    fn lemma(&self) -> Option<&str> {
        Some(self.statement_and_proof().1.trim()).filter(|proof| *proof != "compute")
    }
}

fn after_word(text: &str) -> Option<&str> {
    Some(text.trim_start().split_once(char::is_whitespace)?.1)
}

fn terms(sum: &str) -> impl Iterator<Item = &str> {
    sum.split('+').map(str::trim)
}

fn is_number(term: &str) -> bool {
    term.parse::<i64>().is_ok()
}

/// Checks one line against the statements above it.
pub fn check(file: &[Line], position: usize) -> Answer {
    let line = &file[position];
    let mut checker = Checker { scope: HashMap::new(), base: 10, used: Vec::new() };
    for above in lines_behind(line, &file[..position]) {
        checker.read(above);
    }

    // The answer lists only what this line names. The scheduler knows what's behind those.
    checker.used.clear();
    match checker.is_right(line) {
        Some(true) => Answer::Verified(checker.used),
        _ => Answer::Failed(checker.used),
    }
}

/// Returns the lines that one rests on, from the top. A chain may be too long for recursion.
fn lines_behind<'a>(line: &'a Line, above: &'a [Line]) -> Vec<&'a Line> {
    let lemma = line.lemma().filter(|_| line.is_theorem());
    let mut wanted: HashSet<_> = line.mentions().chain(lemma).collect();
    let mut behind = Vec::new();
    for other in above.iter().rev() {
        if other.is_notation() {
            behind.push(other);
        } else if !wanted.is_empty() && wanted.remove(other.name()) {
            wanted.extend(other.mentions());
            behind.push(other);
        }
    }

    behind.reverse();
    behind
}

#[derive(Clone, Copy)]
enum Meaning {
    Value(i64),
    Equation(i64, i64),
}

struct Checker<'a> {
    /// The last line so far with each name, and its meaning if it has one.
    scope: HashMap<&'a str, (BlockId, Option<Meaning>)>,
    base: u32,
    used: Vec<BlockId>,
}

impl<'a> Checker<'a> {
    fn read(&mut self, line: &'a Line) {
        if line.is_notation() {
            self.base = line.base().unwrap_or(self.base);
        } else {
            let meaning = self.meaning(line);
            self.scope.insert(line.name(), (line.id, meaning));
        }
    }

    fn is_right(&mut self, line: &Line) -> Option<bool> {
        if line.is_notation() {
            return Some(line.base().is_some());
        }

        let Meaning::Equation(left, right) = self.meaning(line)? else { return Some(true) };
        let Some(lemma) = line.lemma() else { return Some(left == right) };
        let Meaning::Equation(one, other) = self.look_up(lemma)? else { return None };
        Some((one, other) == (left, right) || (one, other) == (right, left))
    }

    fn look_up(&mut self, name: &str) -> Option<Meaning> {
        let &(id, meaning) = self.scope.get(name)?;
        self.used.push(id);
        meaning
    }

    fn meaning(&mut self, line: &Line) -> Option<Meaning> {
        let (left, right) = line.sides()?;
        match line.word(0) {
            "def" => Some(Meaning::Value(self.sum(right)?)),
            "theorem" => Some(Meaning::Equation(self.sum(left)?, self.sum(right)?)),
            _ => None,
        }
    }

    fn sum(&mut self, sum: &str) -> Option<i64> {
        terms(sum).try_fold(0i64, |total, term| total.checked_add(self.value(term)?))
    }

    fn value(&mut self, term: &str) -> Option<i64> {
        if is_number(term) {
            return i64::from_str_radix(term, self.base).ok();
        }

        let Meaning::Value(value) = self.look_up(term)? else { return None };
        Some(value)
    }
}
