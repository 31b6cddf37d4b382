// Makes inner records give way to the pins of those that hold them.
//
// An inner record's repair can push a field past a pin, where another repair wouldn't. So this lays
// the file out again under tighter and tighter limits. It works out no costs.
import ./bounds { Alignment, address_bits }
import ./layout { Layout, Misfit }
import ./limits { Limit }
import ./nesting { held_by }
import ./records { Declarations, Record }
import ./refusal { Refusal }
import ./repair

// Limits under which no record is refused, and the layouts that they give.
pub data Settled { limits: List<Limit>, layouts: List<Layout> }

// If a record is still refused in the end, this fails with the refusal that's furthest through the
// file, so as not to name a record that could be repaired.
pub fn settle(declarations: Declarations, declared: [Layout], take start: List<Limit>) -> Settled
    fails Refusal {
  trial = try_from(declarations, declared, start)
  if trial.furthest is some(refusal) { fail refusal }
  Settled { limits: take trial.limits, layouts: take trial.layouts }
}

// Returns the alignment that each record ends up with, or none for one that gets no layout.
pub fn aligns_reached(
  declarations: Declarations,
  declared: [Layout],
  start: [Limit],
) -> List<Alignment?> {
  trial = try_from(declarations, declared, start)
  List.filled_by(declared.size, at => if trial.has_layout[at] {
    trial.layouts[at].align
  } else {
    none
  })
}

// A file that's laid out under limits. A record that holds one with no layout has none either, but
// isn't refused, since it can't be told yet whether it will fit. Each list has an item for each
// record.
type Trial {
  declarations: read Declarations,
  declared: [Layout],
  holders: List<List<Size>>,
  limits: List<Limit>,
  has_layout: List<Bool>,
  layouts: List<Layout>,  // This is out of date for a record that has no layout.

  // The lowest ceiling that each record and all those in it were given since it was last laid out.
  ceilings: List<Alignment?>,

  // Why each record that's refused now is refused.
  misfits: Map<Size, Misfit> = Map(),

  // The first refusal in whichever attempt got furthest, or none if no record is refused now.
  furthest: Refusal? = none,
}

// Lays the file out, and tightens the limits until no record is refused or that changes nothing.
fn try_from(declarations: Declarations, declared: [Layout], take start: List<Limit>) -> Trial {
  var trial = Trial {
    declarations,
    declared,
    holders: nesting.holders_of(declarations.records),
    limits: start,
    has_layout: List.filled(declared.size, false),
    layouts: declared,
    ceilings: List.filled(declared.size, none),
  }

  for at in 0..declared.size { trial.lay_out(at) }
  trial.note_furthest()
  while trial.make_room() {}
  trial
}

// Packs what's in the way of each record that's refused now, and then halves its alignment until
// that record fits. It serves them all in each round, so there are at most 49 however many there
// are. One that's refused meanwhile waits for the next call, since packing may be enough for it.
// Returns whether any limit changed.
fn Trial.make_room(edit self) -> Bool {
  var served = @misfits.map((at, misfit) => (at, in_the_way(@declarations.records[at], misfit)))
  var is_changed = false
  for power in reverse 0..=address_bits {
    served.retain(((at, _)) => @misfits.has(at))
    if served.is_empty() { break }

    changed = @give_way(served.flat_map(((_, inner)) => copy inner), 1 << power)
    if changed.is_empty() { continue }
    @lay_out_again(changed)
    @note_furthest()
    is_changed = true
  }

  is_changed
}

// Has these records, and all that are inside them, packed and aligned to no more than `ceiling`.
// Returns those whose limits changed.
fn Trial.give_way(edit self, take records: List<Size>, ceiling: Alignment) -> List<Size> {
  var changed = List<Size>()
  while records.pop() is some(at) {
    if @ceilings[at] is some(lowest) and lowest <= ceiling { continue }
    @ceilings[at] = ceiling
    records.append(held_by(@declarations.records[at].fields))

    limit = Limit { most_align: min(@limits[at].most_align, ceiling), is_cramped: true }
    is_too_aligned = @layouts[at].align > max(ceiling, @declared[at].align)
    if limit != @limits[at] and (is_too_aligned or not @limits[at].is_cramped) {
      @limits[at] = limit
      changed.push(at)
    }
  }

  changed
}

// Lays out these records again, and their holders, in the order of the file. It stops at one that
// still has no layout, so a deep nest of tight pins takes linear time.
fn Trial.lay_out_again(edit self, take changed: List<Size>) {
  var stale = Heap.of(changed, (a, b) => a < b)
  while stale.pop((a, b) => a < b) is some(at) {
    if stale.peek() == at { continue }
    had_layout = @has_layout[at]
    @lay_out(at)
    if not had_layout and not @has_layout[at] { continue }
    for holder in @holders[at] { stale.push(holder, (a, b) => a < b) }
  }
}

fn Trial.lay_out(edit self, at: Size) {
  @has_layout[at] = false
  @ceilings[at] = none
  _ = @misfits.swap_remove(at)
  for field in @declarations.records[at].fields {
    if field.element is :record(held) and not @has_layout[held] { return }
  }

  inner = @layouts[..at]
  repaired = repair.next_job(@declarations, @declared, inner, @limits[at]).repair() catch misfit {
    @misfits[at] = misfit
    return
  }

  @layouts[at] = repaired
  @has_layout[at] = true
}

fn Trial.note_furthest(edit self) {
  first = @misfits.entry_list().min_by(entry => entry.key) else {
    @furthest = none
    return
  }

  if @furthest is some(known) and known.record >= first.key { return }
  @furthest = Refusal { record: first.key, reason: :misfit(first.value) }
}

// Returns the records that a refused one holds in the way of its pins. A field that's after all of
// the pins, or can be moved there, is in the way of none. But the end of the address space comes
// after every field.
fn in_the_way(record: Record, misfit: Misfit) -> List<Size> {
  if not record.is_ordered {
    return held_by(record.fields.filter(field => field.pin is not none))
  }

  if misfit is :too_large { return held_by(record.fields) }
  last = record.fields.find_last_where(field => field.pin is not none) else panic("a pin misfits")
  held_by(record.fields[..=last])
}
