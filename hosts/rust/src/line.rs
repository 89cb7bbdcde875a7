//! A toy proof language about sums, with one block on each line:
//!
//! ```text
//! def two = 1 + 1
//! theorem double two + two = 4 by compute
//! theorem flipped 4 = two + two by double
//! notation base 2
//! theorem binary two + two = 100 by compute
//! ```
//!
//! A notation sets the base, from 2 to 10, of the numbers below it. No answer lists one.
//! Any run of spaces and tabs reads as one space, and those at either end of a line as none.

use stet_recheck::BlockId;

#[derive(Clone, Copy, PartialEq)]
pub enum Kind {
    Definition,
    Theorem,
    /// It has no base if it's malformed.
    Notation {
        base: Option<u32>,
    },
    /// It begins with no keyword. It fails, but its second word still hides that name.
    Unknown,
}

impl Kind {
    fn of(text: &str) -> Kind {
        let mut words = text.split_whitespace();
        match words.next() {
            Some("def") => Kind::Definition,
            Some("theorem") => Kind::Theorem,
            Some("notation") => Kind::Notation { base: base_in(&words.collect::<Vec<_>>()) },
            _ => Kind::Unknown,
        }
    }
}

fn base_in(words: &[&str]) -> Option<u32> {
    let ["base", base] = words else { return None };
    base.parse().ok().filter(|base| (2..=10).contains(base))
}

/// A line is never changed. An edit replaces it with a new one, which may have its id.
#[derive(Clone)]
pub struct Line {
    pub id: BlockId,
    pub text: String,
    kind: Kind,
}

impl Line {
    pub fn new(id: BlockId, text: &str) -> Line {
        Line { id, text: text.into(), kind: Kind::of(text) }
    }

    pub fn kind(&self) -> Kind {
        self.kind
    }

    pub fn is_notation(&self) -> bool {
        matches!(self.kind, Kind::Notation { .. })
    }

    /// A notation has no name. Any other line has one, though it's empty until it's typed.
    pub fn name(&self) -> Option<&str> {
        (!self.is_notation()).then(|| self.text.split_whitespace().nth(1).unwrap_or(""))
    }

    /// Splits the line at the word `by`. The proof may be empty, as it is before it's typed.
    pub fn statement_and_proof(&self) -> (&str, &str) {
        self.text
            .match_indices("by")
            .map(|(at, keyword)| (&self.text[..at], &self.text[at + keyword.len()..]))
            .filter(|(statement, _)| statement.ends_with(char::is_whitespace))
            .find(|(_, proof)| proof.chars().next().is_none_or(char::is_whitespace))
            .unwrap_or((&self.text, ""))
    }

    /// Returns the two sides of the `=` that follows the name.
    pub fn sides(&self) -> Option<(&str, &str)> {
        after_word(after_word(self.statement_and_proof().0)?)?.split_once('=')
    }

    /// Returns the names in those sides.
    pub fn mentions(&self) -> impl Iterator<Item = &str> {
        let sides = self.sides().into_iter().flat_map(<[&str; 2]>::from);
        sides.flat_map(terms).filter(|term| !is_number(term))
    }

    /// Returns the name of the lemma that a theorem gives as its proof, unless that's `compute`.
    pub fn lemma(&self) -> Option<&str> {
        let proof = (self.kind == Kind::Theorem).then(|| self.statement_and_proof().1.trim());
        proof.filter(|proof| *proof != "compute")
    }
}

fn after_word(text: &str) -> Option<&str> {
    Some(text.trim_start().split_once(char::is_whitespace)?.1)
}

pub fn terms(sum: &str) -> impl Iterator<Item = &str> {
    sum.split('+').map(str::trim)
}

pub fn is_number(term: &str) -> bool {
    term.parse::<i64>().is_ok()
}
