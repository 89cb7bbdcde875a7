// Why bringing answers back changes just the blocks that they come back to.

part of ledger

// A block's basis doesn't depend on what has been brought back to other blocks.
proof fn recall_is_learned(
  first: Ledger,
  last: Ledger,
  now: Ledger,
  block: BlockId,
  recall: Recall,
) {
  require first.entries.has(block), last.has_same_file(first), last.knows_the_same(first, block)
  require now.has_same_file(last), now.entries[block].used == recall.used
  require identical(now.bases, last.bases_after(block, recall.used))
  require now.entries[block].verdict
    == Verdict { revision: now.revision, is_verified: true, source: :remembered(recall.check) }
  claim now.has_recalled(first, block, recall)
}

// No answer comes back to a block that an edit has left just as it was.
pub proof fn untouched_is_spared(before: Ledger, edited: Ledger, now: Ledger, recalls: Recalls) {
  require edited.revision == before.revision + 1, now.has_brought_back(edited, recalls)
  claim every id, entry in now.entries {
    edited.entries.get(id) is some(was)
      and was.block == entry.block
      and (entry == was or (entry.verdict is not none and before.entries.get(id) != was))
  }

  claim if spares_unedited(before.entries, edited.entries) {
    spares_unedited(before.entries, now.entries)
  }
}

pub proof fn verified_is_kept_or_recalled(
  before: Ledger,
  edited: Ledger,
  now: Ledger,
  recalls: Recalls,
) {
  require edited.has_no_new_verdict(before),
    edited.can_take(recalls),
    now.has_brought_back(edited, recalls)
  claim every id: BlockId {
    now.is_verified(id) == (recalls.has(id) or (before.is_verified(id) and edited.has_verdict(id)))
  }
}
