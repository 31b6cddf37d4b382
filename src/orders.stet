// Tries every order of a small record's fields, since packing around pins can miss the best one.
import ./bounds { Alignment }
import ./layout { Layout, Slot, align_up, offset_for }

// The time that this takes can grow with the factorial of the number of slots.
const most_slots = 6

type Search {
  slots: [Slot],
  align: Alignment,
  order: List<Size>,  // Positions in `slots`, beginning with those that are placed.
  longest: Int,       // An order is only an improvement if it takes no more bytes than this.
  best: List<Size>? = none,
}

// Returns the slots in the order that's smallest, if they're few and it's smaller than `known`.
pub fn smaller_than(slots: [Slot], known: Layout) -> List<Slot>? {
  claim if result is some(found) {
    every slot in found { slots.has(slot) }
  }

  if slots.size > most_slots { return none }
  var search = Search {
    slots,
    align: known.align,
    order: List.filled_by(slots.size, at => Size(at)),
    longest: known.size - known.align,
  }

  search.go_on(0, 0, 0)
  best = try search.best
  best.map(at => slots[at])
}

// Tries each slot that's left as the next, after `placed` whose bytes and padding end as given.
fn Search.go_on(edit self, placed: Size, bytes_end: Size, padding_end: Size) {
  slots = @slots
  least_left = @order[placed..].sum(at => slots[at].member.size + slots[at].after)
  if padding_end + least_left > @longest { return }
  if placed == slots.size {
    @best = @order
    @longest = align_up(padding_end, @align) - @align
    return
  }

  // A slot that doesn't fit now won't fit after any other, so that's looked for first.
  var ends = [Size(0); most_slots]
  for next in placed..slots.size {
    slot = slots[@order[next]]
    offset = offset_for(slot, max(padding_end, bytes_end + slot.before)) catch _ { return }
    ends[next] = offset + slot.member.size
    if ends[next] + slot.after > @longest { return }
  }

  for next in placed..slots.size {
    @order.swap(placed, next)
    @go_on(placed + 1, ends[next], ends[next] + slots[@order[placed]].after)
    @order.swap(placed, next)
  }
}
