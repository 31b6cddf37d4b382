// Gives fields their offsets. Every Layout comes from `place`, whoever chose the fields' order.
import ./bounds { Alignment, Length, Offset }

// All that matters about a field when it's placed. `field` is its position in the declaration.
pub data Member {
  field: Size,
  size: Length,
  align: Alignment,
  pin: Offset? = none,
  is_protected: Bool = false,
}

// A member, and the room that it's to be given.
pub data Slot {
  member: Member,
  align: Alignment,    // The record is aligned to this, and so is the member unless it's pinned.
  before: Offset = 0,  // This many bytes on each side are in the record, and in no field.
  after: Offset = 0,
} where align >= member.align

pub fn Slot.bare(member: Member) -> Slot { Slot { member, align: member.align } }

pub data Placed { member: Member, offset: Offset }

pub fn Placed.end(self) -> Int { @offset + @member.size }

pub type Layout {
  pub readonly size: Length,  // This is also the stride of an array of the record.
  pub readonly align: Alignment,
  pub readonly places: List<Placed>,  // These are in order of offset.
}
  claim @size % @align == 0
  claim every placed in @places {
    placed.is_in_place(@align) and placed.offset + placed.member.size <= @size
  }
  claim every later in 0..@places.size {
    every earlier in 0..later {
      @places[earlier].offset + @places[earlier].member.size <= @places[later].offset
    }
  }

// Whether it's at its pin, if it has one, and is aligned in a record of this alignment.
pub spec fn Placed.is_in_place(self, record_align: Int) -> Bool {
  @offset == (@member.pin else @offset)
    and @offset % @member.align == 0
    and @member.align <= record_align
}

// Whether the layout has each of these members, and no others.
pub spec fn Layout.holds(self, members: [Member]) -> Bool {
  @places.size == members.size and every member in members {
    any placed in @places { placed.member == member }
  }
}

// Whether the fields are in the order declared.
pub spec fn Layout.is_in_order(self) -> Bool {
  every at, placed in @places { placed.member.field == at }
}

// Whether it has these members, in this order.
pub spec fn Layout.has_just(self, members: [Member]) -> Bool {
  @places.size == members.size and every at, placed in @places { placed.member == members[at] }
}

// The padding just before `places[at]`, or at the end of the record if there's no such place.
pub spec fn Layout.gap(self, at: Int) -> Int {
  start = if 1 <= at <= @places.size {
    @places[at - 1].offset + @places[at - 1].member.size
  } else {
    0
  }

  if 0 <= at < @places.size { @places[at].offset - start } else { @size - start }
}

// Whether each slot has the padding and alignment that it asks for, and there's no more than that.
pub spec fn Layout.is_tight(self, slots: [Slot], least_align: Int) -> Bool {
  last = slots.last() else return false
  @places.size == slots.size
    and (@align == least_align or any slot in slots { slot.align == @align })
    and last.after <= @gap(slots.size) < last.after + @align
    and every at, slot in slots { slot.align <= @align and is_earliest(@places, slots, at) }
}

spec fn is_earliest(places: [Placed], slots: [Slot], at: Int) -> Bool {
  slot = slots.get(at) else return false
  placed = places.get(at) else return false
  start: Int = if at == 0 {
    slot.before
  } else {
    places[at - 1].offset + places[at - 1].member.size + max(slots[at - 1].after, slot.before)
  }

  if placed.offset < start { return false }
  slot.member.pin is not none
    or (placed.offset % slot.align == 0 and placed.offset < start + slot.align)
}

// `members` has to be in the order declared.
pub fn Layout.has_members(self, members: [Member]) -> Bool {
  claim if result { @holds(members) }
  claim if @is_in_order() and @has_just(members) { result }

  if @places.size != members.size { return false }
  var position = List.filled(members.size, Size(0))
  for at, placed in @places {
    invariant if @is_in_order() {
      every field in 0..at { position[field] == field }
    }

    position[placed.member.field] = at
  }

  for field, member in members {
    if @places[position[field]].member != member { return false }
  }

  true
}

// In an aligned record, each element of an array of `inner` is aligned too. So what holds for
// `inner` at every aligned address holds for each element, and so on down.
pub proof fn elements_are_aligned(
  outer: Layout,
  at: Size,
  inner: Layout,
  record: Offset,
  index: Size,
) {
  require at < outer.places.size, outer.places[at].member.align == inner.align
  require record % outer.align == 0
  claim (record + outer.places[at].offset + index * inner.size) % inner.align == 0
}

pub type Misfit =
  | too_large
  | pin_misaligned(member: Member, pin: Offset)
  | pin_too_early(member: Member, pin: Offset, earliest: Int)

// Puts the slots one after another, each as early as it can go.
pub fn place(slots: [Slot], least_align: Alignment) -> Layout fails Misfit {
  require not slots.is_empty()
  claim if succeeds {
    result.places.size == slots.size and result.align % least_align == 0
  }

  claim if succeeds {
    every at, slot in slots { result.places[at].member == slot.member }
  }

  claim if succeeds { result.is_tight(slots, least_align) }

  var places = List<Placed>(), align = least_align
  places.reserve(slots.size)

  // Two neighbors can share the padding between them, so the two ends are tracked apart.
  var bytes_end: Offset = 0, padding_end: Offset = 0
  for at, slot in slots {
    invariant every placed in places { placed.is_in_place(align) and placed.end() <= bytes_end }

    // This is `is_tight`, for the slots so far.
    invariant every done in 0..at {
      slots[done].align <= align and is_earliest(places, slots, done)
    }

    invariant bytes_end == if at == 0 { 0 } else { places[at - 1].end() }
    invariant padding_end == bytes_end + if at == 0 { 0 } else { slots[at - 1].after }

    offset = offset_for(slot, max(padding_end, bytes_end + slot.before))
    padding_end = Offset.of(offset + slot.member.size + slot.after) else fail :too_large
    bytes_end = offset + slot.member.size
    align = max(align, slot.align)
    places.push(Placed { member: slot.member, offset })
  }

  size = Length.of(align_up(padding_end, align)) else fail :too_large
  Layout { size, align, places }
}

// Returns the slot's pin, or else its first aligned offset from `earliest` on.
fn offset_for(slot: Slot, earliest: Size) -> Offset fails Misfit {
  claim if succeeds { result >= earliest and result % slot.member.align == 0 }
  claim if succeeds and slot.member.pin is some(pin) { result == pin }
  claim if succeeds and slot.member.pin is none {
    result % slot.align == 0 and result < earliest + slot.align
  }

  pin = slot.member.pin else return Offset.of(align_up(earliest, slot.align)) else fail :too_large
  if pin & (slot.member.align - 1) != 0 { fail :pin_misaligned(slot.member, pin) }
  if pin < earliest { fail :pin_too_early(slot.member, pin, earliest) }
  pin
}

// This is `round_up` without a division.
pub fn align_up(offset: Size, align: Alignment) -> Int {
  claim offset <= result < offset + align and result % align == 0

  (offset + align - 1) & ~(align - 1)
}
