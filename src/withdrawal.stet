// The items that one call withdraws. Each part of a ranking has an `after`, which applies this.
import ./entry { Entry }

// There's a flag at each item's index, so that a long list can be withdrawn in one pass.
pub type Withdrawal { pub readonly flags: List<Bool>, pub readonly items: ProofOnly<List<Int>> }
  claim every item, flag in @flags { flag == @items.has(item) }

pub data UnknownItem { index: Int, item_count: Size }

UnknownItem is Shown {
  fn text(self) -> Text {
    "there's no item {@index} in a list of {@item_count.with_noun("item", "items")}"
  }
}

pub fn Withdrawal.new(items: [Int], item_count: Size) -> Withdrawal fails UnknownItem {
  spec unknown = items.first_where(item => not (0 <= item < item_count))

  claim fails == (unknown is not none)
  claim if fails UnknownItem(refusal) {
    refusal.index == unknown and refusal.item_count == item_count
  }

  claim if succeeds { result.items == items and result.flags.size == item_count }

  var flags = List.filled(item_count, false)
  for item in items {
    if item < 0 or item >= item_count { fail UnknownItem { index: item, item_count } }
    flags[item] = true
  }

  Withdrawal { flags, items: proof_only(items) }
}

// Returns the entries that aren't withdrawn, in the order that they had.
pub fn Withdrawal.remaining(self, entries: [Entry]) -> List<Entry> {
  proved require every entry in entries { entry.index < @flags.size }
  claim result == remaining_after(entries, @items)

  entries.filter(entry => not @flags[entry.index])
}

pub spec fn remaining_after(entries: [Entry], withdrawn: [Int]) -> [Entry] {
  entries.filter(entry => not withdrawn.has(entry.index))
}
