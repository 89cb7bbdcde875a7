// Draws what a user does to a file. It knows nothing of the scheduler, and expects nothing.

import random
import /src/reports { BlockId, View }
import ../toy { Body, Source, Statement }

// The edits that have to spare certain verdicts say which block they're to.
pub type ChangeKind = new_proof(BlockId) | rewording(BlockId) | other

// Puts `sources` in place of a range.
pub data Change { start: Int, end: Int, sources: List<Source>, kind: ChangeKind = :other }

pub fn Change.applied_to(self, file: [Source]) -> List<Source> {
  file[..@start] + @sources + file[@end..]
}

pub type Author {
  rng: random.Rng,
  // With fewer names to choose from, more blocks share one.
  name_count: Int,
  next_id: Int = 0,
  // The file as it was before each edit.
  past: List<List<Source>> = [],
}

pub fn Author.new(seed: u32) -> Author { Author { rng: random.new(u64(seed)), name_count: 12 } }

// A shared name excuses a check, so the rules on bringing answers back need files with few.
pub fn Author.avoid_shared_names(edit self) { @name_count = 200 }

pub fn Author.below(edit self, limit: Int) -> Int { @rng.below(limit) }

pub fn Author.one_in(edit self, count: Int) -> Bool { @rng.below(count) == 0 }

pub fn Author.some_view(edit self, block_count: Int) -> View {
  start = @below(block_count + 1)
  View { start, end: min(start + @below(4), block_count), cursor: @below(block_count + 1) }
}

// Most of these are declared above, so that most checks pass.
fn Author.some_names(edit self, above: [Source], only_definitions: Bool) -> List<Int> {
  declared = above.filter(source => source.statement.is_definition or not only_definitions)
  var names = List<Int>()
  for _ in 0..@below(3) {
    if @one_in(12) { names.push(@below(@name_count)) }
    if @rng.choice(declared) is some(source) { names.push(source.statement.name) }
  }

  names
}

fn Author.some_body(edit self, above: [Source]) -> Body {
  Body { cites: @some_names(above, only_definitions: false), is_sound: not @one_in(6) }
}

fn Author.some_source(edit self, id: BlockId, above: [Source]) -> Source {
  statement = Statement {
    name: @below(@name_count),
    is_definition: @one_in(3),
    mentions: @some_names(above, only_definitions: true),
    wording: @below(2),
  }

  Source { id, statement, body: @some_body(above) }
}

fn Author.new_id(edit self) -> BlockId {
  @next_id += 1
  BlockId(@next_id)
}

pub fn Author.with_new_ids(edit self, take sources: List<Source>) -> List<Source> {
  for edit source in sources { source.id = @new_id() }
  sources
}

pub fn Author.new_body(edit self, file: [Source], at: Int) -> Change {
  source = Source { ..file[at], body: @some_body(file[..at]) }
  kind: ChangeKind = if source.statement.is_definition { :other } else { :new_proof(source.id) }
  Change { start: at, end: at + 1, sources: [source], kind }
}

// A second rewording puts the statement back as it was.
pub fn rewording(file: [Source], at: Int) -> Change {
  var source = copy file[at]
  source.statement.wording = 1 - source.statement.wording
  Change { start: at, end: at + 1, sources: [source], kind: :rewording(source.id) }
}

fn Author.shuffle_from(edit self, file: [Source], start: Int) -> Change {
  end = min(start + 3, file.size)
  var sources = copy file[start..end]
  @rng.shuffle(edit sources)
  Change { start, end, sources }
}

// Removes, rewrites and moves several blocks in one report, as a paste or a checkout does.
fn Author.rewrite_from(edit self, file: [Source], start: Int) -> Change {
  var sources = List<Source>()
  for source in file[start..] {
    match @below(6) {
      0 => {}
      1 => sources.push(@some_source(source.id, file[..start]))
      2 => sources.insert(@below(sources.size + 1), source)
      else => sources.push(source)
    }
  }

  Change { start, end: file.size, sources }
}

pub fn Author.some_change(edit self, file: [Source]) -> Change {
  if file.is_empty() or (file.size < 9 and @one_in(3)) {
    at = @below(file.size + 1)
    id = @new_id()
    return Change { start: at, end: at, sources: [@some_source(id, file[..at])] }
  }

  at = @below(file.size)
  match @below(9) {
    0 => Change { start: at, end: at + 1, sources: [] }
    1 => Change { start: at, end: at + 1, sources: [@some_source(file[at].id, file[..at])] }
    2 | 3 => rewording(file, at)
    4 => @shuffle_from(file, at)
    5 => @rewrite_from(file, at)
    else => @new_body(file, at)
  }
}

// Call this before each edit, so that it can be undone.
pub fn Author.keep_version(edit self, file: [Source]) { @past.push(file) }

// Returns the file as it was a few edits ago.
pub fn Author.earlier_file(edit self) -> List<Source> {
  recent = @past.last_items(6)
  if recent.is_empty() { [] } else { copy recent[@rng.below(recent.size)] }
}

pub fn Author.undo(edit self, file: [Source]) -> Change {
  earlier = @earlier_file()
  Change {
    start: 0,
    end: file.size,
    sources: if @one_in(2) { earlier } else { @with_new_ids(earlier) },
  }
}
