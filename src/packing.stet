// Proposes an order for a record's fields that wastes little room. It's quick for any number of
// them, but can miss the best order around pins, which orders.stet then looks for.
//
// A slot's footprint is a multiple of its alignment, so slots in order of falling alignment need no
// gaps. Pins do leave gaps, and each of those takes the largest slots that fit in it.
import ./bounds { Alignment, address_space }
import ./layout { Misfit, Slot, align_up }

data Gap { start: Size, end: Size }

// `slot` is a position in the list that's being ordered.
data Spot { offset: Size, slot: Size }

type Packer {
  slots: [Slot],
  spots: List<Spot> = [],
  gaps: List<Gap> = [],
  end: Size = 0,  // Everything from here on is free.
}

// The pinned slots have to come in order of offset.
pub fn reorder(slots: [Slot]) -> List<Slot> fails Misfit {
  claim if succeeds {
    every slot in result { slots.has(slot) }
  }

  var packer = Packer { slots }, loose = List<Size>()
  for at, slot in slots {
    if slot.member.pin is some(pin) { packer.put(at, pin) } else { loose.push(at) }
  }

  loose.sort_by_int(at => -slots[at].align)
  for alike in loose.chunks_by(at => slots[at].align) {
    align = slots[alike[0]].align
    for at in packer.fill_gaps(alike, align) {
      if packer.end > address_space { fail :too_large }
      packer.put(at, align_up(packer.end, align) + slots[at].before)
    }
  }

  packer.spots.sort_by_int(spot => spot.offset)
  packer.spots.map(spot => slots[spot.slot])
}

pub fn footprint(slot: Slot) -> Size { slot.before + slot.member.size + slot.after }

// Adds a slot after all the others, and remembers any gap that this leaves.
fn Packer.put(edit self, at: Size, offset: Size) {
  slot = @slots[at]
  if offset - slot.before > @end { @gaps.push(Gap { start: @end, end: offset - slot.before }) }
  @end = max(@end, offset + slot.member.size + slot.after)
  @spots.push(Spot { offset, slot: at })
}

// Puts slots of one alignment in the gaps, and returns those left over, in the order declared.
fn Packer.fill_gaps(edit self, alike: [Size], align: Alignment) -> List<Size> {
  var waiting = copy alike
  if @gaps.is_empty() { return waiting }

  // Of two that are equally large, the one declared first is nearer the end, and is taken first.
  slots = @slots
  waiting.reverse()
  waiting.sort_by_int(at => footprint(slots[at]))
  for gap in replace(edit @gaps, []) {
    first = min(align_up(gap.start, align), gap.end)
    var free = first
    loop {
      fitting = waiting.partition_point(at => free + footprint(slots[at]) <= gap.end)
      if fitting == 0 { break }
      chosen = waiting.remove(fitting - 1)
      @spots.push(Spot { offset: free + slots[chosen].before, slot: chosen })
      free += footprint(slots[chosen])
    }

    if free == first {
      @gaps.push(gap)
    } else {
      if gap.start < first { @gaps.push(Gap { start: gap.start, end: first }) }
      if free < gap.end { @gaps.push(Gap { start: free, end: gap.end }) }
    }
  }

  waiting.sort()
  waiting
}
