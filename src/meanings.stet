// Describes statements by their text and the definitions behind them, with no ids or positions, so
// that a description outlasts its block.

import ./digests { Digest }
import ./reports { Statement }
import ./waiting { Need }

pub type MeaningId = distinct Int

// What a statement takes its meaning from, as a remembered answer records it. The ledger's proofs
// have a Basis instead, which names blocks of the open file and doesn't exist at run time.
pub type Ground =
  // No check of it has passed, so it may rest on anything in the outline that ends with it.
  | outline(Digest)
  | parts(List<MeaningId>)

pub data Meaning { statement: Statement, ground: Ground }

pub type Table = Map<MeaningId, Meaning>

// For a meaning that isn't true of the file, this has a statement or an outline that it needs.
pub type Lacks = Map<MeaningId, Need>

pub fn first_lack(ids: [MeaningId], lacks: Lacks) -> Need? {
  lacks.get(try ids.first_where(id => lacks.has(id)))
}

// Returns what's most likely to be lacking, if this ground isn't found under its statement.
pub fn Ground.lack(self, lacks: Lacks) -> Need? {
  match self {
    :outline(digest) => :outline(digest)
    :parts(parts) => first_lack(parts, lacks)
  }
}

// Gives out an id for each meaning, and keeps it until it's told to forget it.
pub type Meanings {
  pub readonly table: Table,
  // A statement may have all the names of the imports, so it's hashed once, and not for each user.
  statement_digests: Map<MeaningId, Digest>,
  next_id: Int = 0,
}
  claim every id, meaning in @table {
    @statement_digests.get(id) == digests.of_statement(meaning.statement)
  }

pub spec fn keeps_statements(before: Table, after: Table) -> Bool {
  every id, meaning in before { after.get(id)?.statement == meaning.statement }
}

pub fn Meanings.new(take table: Table = Map()) -> Meanings {
  var statement_digests = Map<MeaningId, Digest>()
  for id, meaning in table {
    statement_digests[id] = digests.of_statement(meaning.statement)
  }

  Meanings { table, statement_digests }
}

pub fn Meanings.get(self, id: MeaningId) -> read Meaning {
  @table.get(id) else panic("a meaning is kept while anything refers to it")
}

pub fn Meanings.statement_digest(self, id: MeaningId) -> Digest {
  @statement_digests.get(id) else panic("a meaning is kept while anything refers to it")
}

// Returns these meanings and all that are behind them. A chain may be too long for recursion.
pub fn Meanings.behind(self, roots: [MeaningId]) -> Set<MeaningId> {
  claim every id in roots { result.has(id) }

  var found = Set.of(roots), done = 0
  while done < found.size {
    if @get(found.key_at(done)).ground is :parts(parts) { found.extend(parts) }
    done += 1
  }

  found
}

// Until an edit meets this need, there's no use in trying the meaning.
pub fn Meanings.need(self, id: MeaningId, lacks: Lacks) -> Need {
  lacks.get(id) else :restating(@statement_digest(id))
}

pub fn Meanings.add(edit self, take meaning: Meaning) -> MeaningId {
  claim not (old @table).has(result) and @table.get(result) == old meaning
  claim keeps_statements(old @table, @table)

  // The numbers of meanings that were loaded are skipped.
  while @table.has(MeaningId(@next_id)) { @next_id += 1 }
  id = MeaningId(@next_id)
  @statement_digests[id] = digests.of_statement(meaning.statement)
  @table[id] = meaning
  id
}

// Notes that a check of a meaning's statement has passed with these parts. What any other check of
// it has passed without was only there for a proof, so that's left out.
pub fn Meanings.narrow(edit self, id: MeaningId, take parts: List<MeaningId>) {
  proved require @table.has(id)
  claim keeps_statements(old @table, @table)

  if @get(id).ground is :parts(known) and known != parts {
    needed = Set.of(known.map(each => @statement_digest(each)))
    parts.retain(each => needed.has(@statement_digest(each)))
  }

  @table[id].ground = :parts(parts)
}

// Forgets all but these meanings, and what's behind them.
pub fn Meanings.keep_only(edit self, roots: [MeaningId]) {
  claim every id in roots { @table.get(id) == (old @table).get(id) }

  kept = @behind(roots)
  @table.retain((id, _) => kept.has(id))
  @statement_digests.retain((id, _) => kept.has(id))
}
