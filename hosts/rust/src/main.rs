//! Plays a short editing session, and prints what the user would see.

use std::time::Duration;
use stet_recheck::{Status, View};
use toy_editor::server::{Result, Server};

const FILE: [&str; 5] = [
    "def two = 1 + 1",
    "def four = two + two",
    "theorem unrelated 1 + 2 = 3 by compute",
    "theorem double two + two = 4 by compute",
    "theorem flipped 4 = two + two by double",
];

fn main() -> Result<()> {
    let (check_time, at_end) = (Duration::from_millis(100), View { start: 3, end: 5, cursor: 4 });
    let mut server = Server::new(2, check_time)?;
    server.edit(0..0, &FILE, at_end.clone())?;
    show("Open the file, scrolled to its end", &mut server)?;

    for (title, line, text) in [
        ("Break a proof", 3, "theorem double two + two = 4 by sorry"),
        ("Change its statement", 3, "theorem double two + 1 = 3 by compute"),
        ("Put that back", 3, FILE[3]),
        ("Change a definition", 0, "def two = 3"),
        ("Undo that", 0, FILE[0]),
    ] {
        server.edit(line..line + 1, &[text], View { start: line, end: line + 2, cursor: line })?;
        show(title, &mut server)?;
    }

    // A real server would keep this value on disk.
    let saved = server.save()?;
    let mut server = Server::load(&saved, 2, check_time)?;
    server.edit(0..0, &FILE, at_end)?;
    show("Close the file, and open it again", &mut server)?;

    server.recheck_from(3)?;
    show("Recheck its last two lines", &mut server)?;

    server.recheck_from(0)?;
    show_running("Recheck all of it, with two workers", &server);
    server.use_workers(4)?;
    show_running("Plug in, and use four", &server);
    server.use_workers(1)?;
    show_running("Unplug, and use one", &server);
    while server.take_answer()? {
        show_running("  A check ends", &server);
    }
    show("Done", &mut server)
}

fn show_running(title: &str, server: &Server) {
    println!("{title}. Running: {}", server.thread_count());
}

fn show(title: &str, server: &mut Server) -> Result<()> {
    server.settle()?;
    let started = std::mem::take(&mut server.started).join(", ");
    println!("{title}. Checked: {}", if started.is_empty() { "nothing" } else { &started });
    for line in server.file() {
        let status = match server.status(line) {
            Status::Waiting => "waiting",
            Status::Checking => "checking",
            Status::Verified(_) => "verified",
            Status::Failed(_) => "FAILED",
            Status::Loaded => "verified (loaded)",
        };
        println!("  {status:17}  {}", line.text);
    }

    println!();
    Ok(())
}
