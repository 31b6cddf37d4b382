// Searches the orders of a small record's fields, since packing around pins can miss the best one.
//
// It places one field after another, each as early as it can go, and backs up to try the others.
// It skips an order only where that can't beat the best so far, for the two reasons in `go_on`.
import ./bounds { Alignment }
import ./layout { Slot, align_up }

// The time that this takes can grow exponentially with the number of slots.
const most_slots = 10

// A slot's padding first rounds its bytes out to a block. If its record is aligned to less than its
// granule, the rest is a margin that's the same on both sides. Neighbors can share just that, so
// two blocks have to be apart by the wider of their margins.
data Block { length: Size, margin: Size, align: Alignment, pinned_start: Size? }

fn Block.of(slot: Slot) -> Block {
  rounding = slot.before & (slot.align - 1)
  margin = slot.before - rounding
  Block {
    length: rounding + slot.member.size + slot.after - margin,
    margin,
    align: slot.align,
    pinned_start: slot.member.pin.map(pin => Size(pin - rounding)),
  }
}

// Where a block ends, and its margin.
data Edge { end: Size = 0, margin: Size = 0 }

// Whether any block can start as early after this edge as after the other, whatever its margin.
fn Edge.is_no_later(self, other: Edge) -> Bool {
  @end <= other.end and @end + @margin <= other.end + other.margin
}

// Blocks are named by their positions in `blocks`, and a set of them has a bit for each.
type Search {
  blocks: List<Block>,
  align: Alignment,
  loose: List<Size>,        // Those with no pin, longest first.
  order: List<Size>,        // This begins with those that are placed.
  most_bytes: Int,          // An order is only an improvement if it takes no more bytes than this.
  tried: List<Edge?> = [],  // Where each set ended when the search last went on from it.
  best: List<Size>? = none,
}

// Returns the slots in the order that's smallest, if they're few and it takes at most `most_bytes`.
// The pinned slots have to come in order of offset.
pub fn smallest(slots: [Slot], least_align: Alignment, most_bytes: Size) -> List<Slot>? {
  claim if result is some(found) {
    every slot in found { slots.has(slot) }
  }

  if slots.size > most_slots { return none }
  var align = least_align
  for slot in slots { align = max(align, slot.align) }

  blocks = slots.map(slot => Block.of(slot))
  order = List.filled_by(slots.size, at => Size(at))
  loose = order.filter(at => blocks[at].pinned_start is none).sorted_by(at => -blocks[at].length)
  var search = Search { blocks, align, loose, order, most_bytes: most_bytes & ~(align - 1) }
  if not search.may_finish(0, Edge {}) { return none }

  search.tried = List.filled(1 << slots.size, none)
  search.go_on(0, 0, Edge {})
  best = try search.best
  best.map(at => slots[at])
}

// Tries each block that's left as the next, after the `count` in the set `placed`.
fn Search.go_on(edit self, count: Size, placed: Size, edge: Edge) {
  // How the rest can be placed depends only on which are left, and on the edge. So if another order
  // of this set ended no later, each way to finish was at least as good from there, and has already
  // been tried under a `most_bytes` that was no tighter.
  if @tried[placed] is some(earlier) and earlier.is_no_later(edge) { return }
  @tried[placed] = edge

  // Aligning the rest could only take more room than this allows them.
  if not @may_finish(placed, edge) { return }

  if count == @blocks.size {
    @best = @order

    // A size is a multiple of the alignment, so a better order has to save at least that much.
    @most_bytes = align_up(edge.end + edge.margin, @align) - @align
    return
  }

  for next in count..@blocks.size {
    at = @order[next]
    block = @blocks[at]
    earliest = edge.end + max(edge.margin, block.margin)
    start = block.pinned_start else align_up(earliest, block.align)
    if start < earliest { continue }

    @order.swap(count, next)
    @go_on(count + 1, placed | (1 << at), Edge { end: start + block.length, margin: block.margin })
    @order.swap(count, next)
  }
}

// The room before a pin, or after the last. In any order, the blocks in it take their lengths and
// their margins, and once more the widest margin in it or at either end.
data Stretch { room: Int = 0, widest: Size = 0 }

fn Stretch.spare(self) -> Int { @room - @widest }

// Whether the blocks that are left would fit around the pins if they didn't have to be aligned.
// That doesn't depend on their order, so it's far quicker to rule out.
fn Search.may_finish(self, placed: Size, from: Edge) -> Bool {
  var stretches = [Stretch {}; most_slots + 1], last = 0, edge = from, needed = 0
  for at, block in @blocks {
    if placed & (1 << at) != 0 { continue }
    if block.pinned_start is some(start) {
      stretches[last] = Stretch { room: start - edge.end, widest: max(edge.margin, block.margin) }
      edge = Edge { end: start + block.length, margin: block.margin }
      last += 1
    } else {
      needed += block.length + block.margin
    }
  }

  stretches[last] = Stretch { room: @most_bytes - edge.end, widest: edge.margin }
  if stretches[..=last].any(stretch => stretch.spare() < 0) { return false }
  slack = stretches[..=last].sum(stretch => stretch.spare()) - needed
  @can_share(edit stretches[..=last], placed, 0, slack)
}

// Tries each of `@loose[from..]` in each stretch, unless it's placed. `slack` is the room that all
// of the stretches would have left over.
fn Search.can_share(self, edit stretches: [Stretch], placed: Size, from: Size, slack: Int) -> Bool {
  if slack < 0 { return false }
  skipped = @loose[from..].find_where(at => placed & (1 << at) == 0) else return true
  block = @blocks[@loose[from + skipped]]
  for at in 0..stretches.size {
    was = stretches[at]
    now = Stretch {
      room: was.room - block.length - block.margin,
      widest: max(was.widest, block.margin),
    }

    if now.spare() < 0 { continue }

    stretches[at] = now
    if @can_share(edit stretches, placed, from + skipped + 1, slack - (now.widest - was.widest)) {
      return true
    }

    stretches[at] = was
  }

  false
}
