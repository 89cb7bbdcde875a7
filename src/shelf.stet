// Keeps the remembered answers that aren't on display. Each waits for one thing that it needs, so
// an edit only has to try the few that it may have made fit.

import ./digests { Digest }
import ./fitting { Memo }

// Answers are numbered in the order that they left the display.
pub type Number = Int

pub data Shelved { memo: Memo, need: Digest }

pub type Shelf {
  pub readonly items: Map<Number, Shelved> = Map(),
  waiting: Map<Digest, Set<Number>> = Map(),
  oldest: Number = 0,
  next: Number = 0,
}
  claim @oldest <= @next and every number, _ in @items { @oldest <= number < @next }

pub spec fn Shelf.has(self, memo: Memo) -> Bool {
  any _, item in @items { item.memo == memo }
}

// Each answer was on the shelf before, under the same number.
pub spec fn Shelf.is_part_of(self, before: Shelf) -> Bool {
  every number, item in @items { before.items.get(number)?.memo == item.memo }
}

pub fn Shelf.new() -> Shelf { Shelf {} }

pub fn Shelf.get(self, number: Number) -> read Memo {
  item = @items.get(number) else panic("an answer that waits is on the shelf")
  item.memo
}

pub fn Shelf.oldest_first(self) -> List<Memo> {
  @items.keys().sorted().map(number => copy @get(number))
}

pub fn Shelf.add(edit self, take memo: Memo, need: Digest) {
  @items[@next] = Shelved { memo, need }
  @waiting.get_or_insert(need, Set()).add(@next)
  @next += 1
}

// Collects the answers that wait for this. Each has to be removed, or told to wait again.
pub fn Shelf.wake(edit self, need: Digest, edit woken: List<Number>) {
  if @waiting.swap_remove(need) is some(numbers) { woken.append(numbers.into_list()) }
}

pub fn Shelf.wait(edit self, number: Number, need: Digest) {
  edit item = @items.get(number) else panic("an answer that was woken is on the shelf")
  item.need = need
  @waiting.get_or_insert(need, Set()).add(number)
}

pub fn Shelf.remove(edit self, number: Number) {
  item = @items.swap_remove(number) else return
  edit numbers = @waiting.get(item.need) else return
  numbers.swap_remove(number)
  if numbers.is_empty() { @waiting.swap_remove(item.need) }
}

// Forgets those that left the display longest ago, until no more than `limit` are left.
pub fn Shelf.trim(edit self, limit: Size) {
  claim @items.size == min(old @items.size, limit) and @is_part_of(old self)
  claim every gone, _ in old @items {
    @items.has(gone) or every kept, _ in @items { gone < kept }
  }

  while @items.size > limit {
    invariant @is_part_of(old self)
      and min(old @items.size, limit) <= @items.size <= old @items.size

    @remove(@oldest)
    @oldest += 1
  }
}
