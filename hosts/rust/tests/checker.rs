//! Tries the toy checker's own verdicts.

mod dice;

use std::sync::mpsc::channel;
use std::thread;
use std::time::{Duration, Instant};
use stet_recheck::{stet, Answer, BlockId, LoadProblem, Status, View};
use toy_editor::checker;
use toy_editor::line::Line;
use toy_editor::server::{Result, Server};

/// Opens a file with only its last line visible, and says which lines end up verified.
fn verdicts(texts: &[impl AsRef<str>]) -> Result<Vec<bool>> {
    let texts: Vec<_> = texts.iter().map(AsRef::as_ref).collect();
    let last = texts.len() - 1;
    let mut server = Server::new(8, Duration::ZERO)?;
    server.edit(0..0, &texts, View { start: last, end: last + 1, cursor: last })?;
    server.settle()?;
    let is_verified = |line| matches!(server.status(line), Status::Verified(_));
    Ok(server.file().iter().map(is_verified).collect())
}

#[test]
fn a_false_theorem_fails_with_a_tab_after_its_name() -> Result<()> {
    assert_eq!(verdicts(&["theorem e\t1+ 1 = 1 by compute"])?, [false]);
    Ok(())
}

#[test]
fn a_true_theorem_passes_with_odd_spacing() -> Result<()> {
    for theorem in [
        "  theorem a two = 2 by compute",
        "theorem  a two = 2 by compute",
        "theorem a two = 2\tby compute",
        "theorem\ta\ttwo\t=\t2\tby\tcompute",
    ] {
        assert_eq!(verdicts(&["def two = 2", theorem])?, [true, true], "{theorem:?}");
    }
    Ok(())
}

#[test]
fn a_false_verdict_that_the_first_checker_saved_is_refused() {
    // It saved this after verifying "theorem e\t1+ 1 = 1 by compute".
    let saved = b"\x32\x00\x00\x00\x00\x00\x00\x00\xb7\x57\x91\x3c\xa5\xcd\x0a\xf3\x83\x0d\x58\x4f\
        \x62\xf3\xb7\x01\xa1\x04\x55\x85\x9b\x96\x36\xaf\x23\xc1\x1f\xd8\x79\x2d\x72\x7a\xa9\xc7\
        \x1f\x83\xc4\x04\x6a\x97\xd8\xf3\x00\x61\x41\x65\x1f\xec\x82\x80\x1b\x56\x68\xba\x0c\x00\
        \x40\x60\x20\xe3\x12\x41\xae\xb5\x81\xc0";
    let refusal = Server::load(saved, 8, Duration::ZERO).err().expect("it's refused");
    assert!(matches!(refusal.downcast_ref(), Some(stet::Error::Failed(LoadProblem::OtherChecker))));
}

#[test]
fn a_theorem_passes_just_when_it_is_true_however_the_file_is_spaced() -> Result<()> {
    let mut below = dice::seeded(1);
    for _ in 0..500 {
        let [a, b, c, total] = [2, 2, 2, 4].map(&mut below);
        let file = [
            format!("def d = {a} + {b}"),
            format!("theorem t {c}+ d = {total} by compute"),
            format!("theorem u {total} = d + {c} by t"),
            format!("theorem v {c}+ d = {total} by"),
        ];
        let mut gap =
            |least| -> String { (0..least + below(3)).map(|_| [' ', '\t'][below(2)]).collect() };
        let spaced = file.map(|line| {
            let mut words = line.split(' ');
            let first = gap(0) + words.next().unwrap();
            words.fold(first, |text, word| text + &gap(1) + word) + &gap(0)
        });
        assert_eq!(verdicts(&spaced)?, [true, a + b + c == total, true, false], "{spaced:?}");
    }
    Ok(())
}

#[test]
fn a_long_chain_of_definitions_is_verified() -> Result<()> {
    let mut file = vec!["def d0 = 0".to_string()];
    file.extend((1..2000).map(|n| format!("def d{n} = d{} + 1", n - 1)));
    file.push("theorem t d1999 = 1999 by compute".into());
    assert_eq!(verdicts(&file)?, [true; 2001]);
    Ok(())
}

#[test]
fn definitions_that_each_add_the_two_before_are_verified_at_once() -> Result<()> {
    let mut file = vec!["def f0 = 1".to_string(), "def f1 = 1".to_string()];
    file.extend((2..60).map(|n| format!("def f{n} = f{} + f{}", n - 1, n - 2)));
    file.push("theorem t f59 = 1548008755920 by compute".into());
    let began = Instant::now();
    assert_eq!(verdicts(&file)?, [true; 61]);
    assert!(began.elapsed() < Duration::from_secs(1));
    Ok(())
}

/// An answer that listed all that's behind a line would slow every later report.
#[test]
fn a_check_takes_little_stack_and_time_and_lists_little_whatever_is_behind_it() -> Result<()> {
    let mut below = dice::seeded(1);
    for _ in 0..20 {
        // Each definition adds up to three earlier ones, and a number that keeps its value small.
        let (most_terms, reach) = (1 + below(3), [1, 2, 10, 10_000][below(4)]);
        let (mut texts, mut values) = (vec!["def d0 = 0".to_string()], vec![0]);
        for n in 1..9_999 {
            let value = below(100) as i64;
            let (mut terms, mut rest) = (String::new(), value);
            for _ in 0..=below(most_terms) {
                let used = n - 1 - below(reach.min(n));
                terms += &format!("d{used} + ");
                rest -= values[used];
            }
            texts.push(format!("def d{n} = {terms}{rest}"));
            values.push(value);
        }

        let error = below(2) as i64;
        texts.push(format!("theorem t d9998 = {} by compute", values[9998] + error));
        let file: Vec<_> =
            (0..).zip(texts).map(|(id, text)| Line::new(BlockId(id), &text)).collect();
        let (sender, answers) = channel();
        thread::Builder::new()
            .stack_size(64 * 1024)
            .spawn(move || sender.send(checker::check(&file, 9_999)).is_ok())?;
        let expected = if error == 0 { Answer::Verified } else { Answer::Failed };
        assert_eq!(answers.recv_timeout(Duration::from_secs(5))?, expected(vec![BlockId(9998)]));
    }
    Ok(())
}

#[test]
fn a_notation_sets_the_base_of_the_numbers_below_it() -> Result<()> {
    let file = [
        "def ten = 10",
        "notation base 2",
        "theorem a ten = 1010 by compute",
        "theorem b 2 = 2 by compute",
        "notation base 11",
        "theorem c 1 + 1 = 10 by compute",
        "notation\tbase  3",
        "theorem d 101 = ten by a",
    ];
    assert_eq!(verdicts(&file)?, [true, true, true, false, false, true, true, true]);
    Ok(())
}
