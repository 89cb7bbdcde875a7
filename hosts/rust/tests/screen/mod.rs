//! Reads what the toy server shows.

use stet_recheck::Status;
use toy_editor::server::Server;

/// Returns the status of each line, from the top.
pub fn statuses(server: &Server) -> Vec<Status> {
    server.file().iter().map(|line| server.status(line).clone()).collect()
}
