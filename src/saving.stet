// Turns what's remembered into one value to store on disk, and back.
//
// The value has two parts, each followed by its CRC: the size of the contents, and the contents.
// The size has its own, so that a damaged value isn't taken for one that was cut short.

import bytes { Bytes }
import crc
import ./fitting { Memo }
import ./meanings { Meaning, Meanings, Table }
import ./reports { Fingerprint, LoadProblem }

pub data Saved is Bytes {
  checker: Fingerprint,
  // Those that left the display longest ago come first, and those that were on display last.
  memos: List<Memo>,
  meanings: Table,
}

const size_bytes = 8
const crc_bytes = 8
const header_bytes = size_bytes + crc_bytes

pub fn Saved.encode(self) -> List<u8> {
  contents = bytes.encode(self)
  var value = List<u8>()
  put_checked(u64(contents.size).le_bytes(), edit value)
  put_checked(contents, edit value)
  value
}

pub fn decode(value: [u8], checker: Fingerprint) -> Saved fails LoadProblem {
  claim if succeeds { result.checker == checker }

  if value.size < header_bytes + crc_bytes { fail :cut_short }
  size = checked(value[..header_bytes])?.le64(0) else fail :damaged
  found_size = u64(value.size - header_bytes - crc_bytes)
  if found_size < size { fail :cut_short }
  if found_size > size { fail :damaged }

  contents = checked(value[header_bytes..]) else fail :damaged
  saved = bytes.try_decode<Saved>(contents) else fail :damaged
  if not saved.is_complete() { fail :damaged }
  if saved.checker != checker { fail :other_checker }
  saved
}

// Earlier versions didn't save what a theorem's own statement meant. This gives each such answer a
// meaning that goes only by what the answer listed.
pub fn upgrade(edit memos: [Memo], edit meanings: Meanings) {
  for edit memo in memos {
    if memo.own is not none or memo.statement.is_definition { continue }
    parts = memo.listed.filter(id => meanings.get(id).statement.is_definition)
    memo.own = meanings.add(Meaning { statement: memo.statement, ground: :parts(parts) })
  }
}

fn put_checked(piece: [u8], edit value: List<u8>) {
  value.extend(piece)
  value.put_le64(crc.crc64(0, piece))
}

// Returns what comes before the CRC at the end, if that's right.
fn checked(piece: [u8]) -> [u8]? {
  end = piece.size - crc_bytes
  body = try piece.slice(0, end)
  if piece.le64(end) == crc.crc64(0, body) { body } else { none }
}

// Says whether it has each meaning that it refers to.
fn Saved.is_complete(self) -> Bool {
  @memos.all(memo => memo.meanings().all(id => @meanings.has(id)))
    and @meanings.all((_, meaning) => match meaning.ground {
      :outline(_) => true
      :parts(parts) => parts.all(id => @meanings.has(id))
    })
}
