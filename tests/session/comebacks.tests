// Judges that answers come back when they have to. There are three promises, and each has a set of
// the blocks that were verified, spelled out with all that the promise needs to be the same.

import ../toy
import ./server { Server, is_verified }

// A recheck ends every promise, so a new judge takes over then.
pub data ComebackJudge {
  owed_by_surroundings: Set<Text> = Set(),
  owed_by_cone: Set<Text> = Set(),
  owed_by_reading: Set<Text> = Set(),
  // The meanings of the statements for which answers have shown just what they need, to any depth.
  understood: Set<Text> = Set(),
}

pub fn ComebackJudge.judge(edit self, server: Server) {
  for position in 0..server.file.size {
    // Nothing is promised from a shared name down.
    if toy.has_shared_name(server.file[..=position]) { return }

    @judge_by_surroundings(server, position)
    @judge_by_cone(server, position)
    @judge_by_reading(server, position)
  }
}

// A block that was verified is again if the statements above it are the same.
fn ComebackJudge.judge_by_surroundings(edit self, server: Server, position: Int) {
  surroundings = toy.surroundings(server.file, position)
  if is_verified(server.status_at(position)) {
    @owed_by_surroundings.add(surroundings)
  } else {
    expect not @owed_by_surroundings.has(surroundings)
  }
}

// If all that it used to any depth was verified too, only those blocks have to be the same.
fn ComebackJudge.judge_by_cone(edit self, server: Server, position: Int) {
  cone = toy.cone(server.file, position) else return
  texts = "{server.file[position].statement.name}: {toy.texts_at(server.file, cone)}"
  if cone.all(at => is_verified(server.status_at(at))) { @owed_by_cone.add(texts) }
  expect is_verified(server.status_at(position)) or not @owed_by_cone.has(texts)
}

// Once a statement has passed with no more than it needs, what its other proofs use never costs a
// user its answer.
fn ComebackJudge.judge_by_reading(edit self, server: Server, position: Int) {
  :verified(used) = toy.check(server.file, position) else return
  reading = toy.reading(server.file, position)
  is_shown = is_verified(server.status_at(position))
  expect is_shown or not @owed_by_reading.has(reading)
  if not is_shown { return }

  if @are_understood(server, used.filter_map(id => server.position(id))) {
    @owed_by_reading.add(reading)
  }

  if toy.plain_grounds(server.file, position) is some(grounds)
      and @are_understood(server, grounds) {
    @understood.add(toy.meaning(server.file, position))
  }
}

fn ComebackJudge.are_understood(self, server: Server, positions: [Int]) -> Bool {
  positions.all(at => @understood.has(toy.meaning(server.file, at)))
}
