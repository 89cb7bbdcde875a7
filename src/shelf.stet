// Keeps the remembered answers that aren't on display, each waiting for one thing that it needs.

import ./fitting { Memo }
import ./waiting { Need, Waitlist }

// Answers are numbered in the order that they left the display.
pub type Number = Int

pub data Shelved { memo: Memo, need: Need }

pub type Shelf {
  pub readonly items: Map<Number, Shelved> = Map(),
  waitlist: Waitlist<Number> = Waitlist.new(),
  oldest: Number = 0,
  next: Number = 0,
}
  claim @oldest <= @next and every number, _ in @items { @oldest <= number < @next }

pub spec fn Shelf.has(self, memo: Memo) -> Bool {
  any _, item in @items { item.memo == memo }
}

// Each answer was on the shelf before, under the same number.
pub spec fn Shelf.is_part_of(self, before: Shelf) -> Bool {
  every number, item in @items { before.items.get(number)?.memo == item.memo }
}

pub fn Shelf.new() -> Shelf { Shelf {} }

pub fn Shelf.get(self, number: Number) -> read Memo {
  item = @items.get(number) else panic("an answer that waits is on the shelf")
  item.memo
}

pub fn Shelf.oldest_first(self) -> List<Memo> {
  @items.keys().sorted().map(number => copy @get(number))
}

pub fn Shelf.add(edit self, take memo: Memo, need: Need) {
  @items[@next] = Shelved { memo, need }
  @waitlist.add(@next, need)
  @next += 1
}

// Collects the answers that wait for this. Each has to be removed, or told to wait again.
pub fn Shelf.wake(edit self, need: Need, edit woken: List<Number>) {
  @waitlist.wake(need, edit woken)
}

pub fn Shelf.wait(edit self, number: Number, need: Need) {
  edit item = @items.get(number) else panic("an answer that was woken is on the shelf")
  item.need = need
  @waitlist.add(number, need)
}

pub fn Shelf.remove(edit self, number: Number) {
  if @items.swap_remove(number) is some(item) { @waitlist.remove(number, item.need) }
}

// Forgets those that left the display longest ago, until no more than `limit` are left.
pub fn Shelf.trim(edit self, limit: Size) {
  claim @items.size == min(old @items.size, limit) and @is_part_of(old self)
  claim every gone, _ in old @items {
    @items.has(gone) or every kept, _ in @items { gone < kept }
  }

  while @items.size > limit {
    @remove(@oldest)
    @oldest += 1
  }
}
