//! Checks a line of the toy language, and says which earlier lines it used.

use crate::line::{is_number, terms, Kind, Line};
use std::collections::{HashMap, HashSet};
use stet_recheck::{Answer, BlockId};

/// Saved answers are only loaded by the same version. A real checker might hash its own binary.
pub const VERSION: u64 = 3;

/// Checks one line against the statements above it.
pub fn check(file: &[Line], position: usize) -> Answer {
    let line = &file[position];
    let scope = Scope::of(lines_behind(line, &file[..position]));

    // The answer lists only what this line names. The scheduler knows what's behind those.
    let mut used = Vec::new();
    match scope.is_right(line, &mut |id| used.push(id)) {
        Some(true) => Answer::Verified(used),
        _ => Answer::Failed(used),
    }
}

/// Returns the lines that one rests on, from the top. A chain may be too long for recursion.
fn lines_behind<'a>(line: &'a Line, above: &'a [Line]) -> Vec<&'a Line> {
    let mut wanted: HashSet<_> = line.mentions().chain(line.lemma()).collect();
    let mut behind = Vec::new();
    for other in above.iter().rev() {
        if other.is_notation() {
            behind.push(other);
        } else if !wanted.is_empty() && other.name().is_some_and(|name| wanted.remove(name)) {
            wanted.extend(other.mentions());
            behind.push(other);
        }
    }

    behind.reverse();
    behind
}

#[derive(Clone, Copy)]
enum Meaning {
    Value(i64),
    Equation(i64, i64),
}

/// What a line is read under. Its methods call `on_use` for each line that they look up.
struct Scope<'a> {
    /// The last line with each name, and its meaning if it has one.
    names: HashMap<&'a str, (BlockId, Option<Meaning>)>,
    base: u32,
}

impl<'a> Scope<'a> {
    fn of(lines: Vec<&'a Line>) -> Scope<'a> {
        let mut scope = Scope { names: HashMap::new(), base: 10 };
        for line in lines {
            if let Kind::Notation { base: Some(base) } = line.kind() {
                scope.base = base;
            } else if let Some(name) = line.name() {
                let meaning = scope.meaning(line, &mut |_| {});
                scope.names.insert(name, (line.id, meaning));
            }
        }
        scope
    }

    fn is_right(&self, line: &Line, on_use: &mut impl FnMut(BlockId)) -> Option<bool> {
        if let Kind::Notation { base } = line.kind() {
            return Some(base.is_some());
        }

        let Meaning::Equation(left, right) = self.meaning(line, on_use)? else { return Some(true) };
        let Some(lemma) = line.lemma() else { return Some(left == right) };
        let Meaning::Equation(one, other) = self.look_up(lemma, on_use)? else { return None };
        Some((one, other) == (left, right) || (one, other) == (right, left))
    }

    fn look_up(&self, name: &str, on_use: &mut impl FnMut(BlockId)) -> Option<Meaning> {
        let &(id, meaning) = self.names.get(name)?;
        on_use(id);
        meaning
    }

    fn meaning(&self, line: &Line, on_use: &mut impl FnMut(BlockId)) -> Option<Meaning> {
        let (left, right) = line.sides()?;
        match line.kind() {
            Kind::Definition => Some(Meaning::Value(self.sum(right, on_use)?)),
            Kind::Theorem => {
                Some(Meaning::Equation(self.sum(left, on_use)?, self.sum(right, on_use)?))
            }
            Kind::Notation { .. } | Kind::Unknown => None,
        }
    }

    fn sum(&self, sum: &str, on_use: &mut impl FnMut(BlockId)) -> Option<i64> {
        terms(sum).try_fold(0i64, |total, term| total.checked_add(self.value(term, on_use)?))
    }

    fn value(&self, term: &str, on_use: &mut impl FnMut(BlockId)) -> Option<i64> {
        if is_number(term) {
            return i64::from_str_radix(term, self.base).ok();
        }

        let Meaning::Value(value) = self.look_up(term, on_use)? else { return None };
        Some(value)
    }
}
