// Makes inner records give way to the pins of those that hold them.
//
// An inner record's repair can push a field past a pin, where another repair wouldn't. So this lays
// the file out again under tighter and tighter limits. It works out no costs.
import ./bounds { Alignment, address_bits }
import ./layout { Layout, Misfit }
import ./limits { Limit }
import ./members { members_by }
import ./nesting { held_by }
import ./records { Declarations, Record }
import ./refusal { Refusal }
import ./repair { Job }

// Limits under which no record is refused, and the layouts that they give.
pub data Settled { limits: List<Limit>, layouts: List<Layout> }

// If a record is still refused in the end, this fails with the refusal that's furthest through the
// file, so as not to name a record that could be repaired.
pub fn settle(declarations: Declarations, declared: [Layout], take start: List<Limit>) -> Settled
    fails Refusal {
  holders = nesting.holders_of(declarations.records)
  trial = try_from(declarations, declared, holders, start)
  if not trial.refused.is_empty() { fail trial.furthest else panic("each refusal is noted") }

  var layouts = List<Layout>()
  for outcome in take trial.outcomes {
    :fits(laid_out) = take outcome else panic("a record only waits if another is refused")
    layouts.push(laid_out)
  }

  Settled { limits: take trial.limits, layouts }
}

// Returns the alignment that each record ends up with, or none for one that gets no layout.
pub fn aligns_reached(
  declarations: Declarations,
  declared: [Layout],
  holders: [List<Size>],
  start: [Limit],
) -> List<Alignment?> {
  try_from(declarations, declared, holders, start).outcomes.map(outcome => {
    if outcome is :fits(laid_out) { laid_out.align } else { none }
  })
}

// What a record's repair comes to under the limits so far.
type Outcome =
  | fits(Layout)
  | refused(Misfit)
  | waiting  // It holds a record that has no layout, so it can't be told yet whether it will fit.

// A file that's laid out under limits. Each list has an item for each record.
type Trial {
  declarations: read Declarations,
  declared: [Layout],
  holders: [List<Size>],
  limits: List<Limit>,
  outcomes: List<Outcome>,

  // The lowest ceiling that each record and all those in it were given since it was last laid out.
  ceilings: List<Alignment?>,

  // These two follow from `outcomes`, and only save a round from searching it.
  awaited: List<Int>,          // How many of each record's fields hold one that has no layout.
  refused: Set<Size> = Set(),  // The records that are refused now.

  // The first refusal in whichever attempt got furthest, even if that record has fitted since.
  furthest: Refusal? = none,
}

// Lays the file out, and tightens the limits until no record is refused or that changes nothing.
fn try_from(
  declarations: Declarations,
  declared: [Layout],
  holders: [List<Size>],
  take start: List<Limit>,
) -> Trial {
  var trial = Trial {
    declarations,
    declared,
    holders,
    limits: start,
    outcomes: List.filled(declared.size, :waiting),
    awaited: List.filled(declared.size, 0),
    ceilings: List.filled(declared.size, none),
  }

  for its_holders in holders {
    for holder in its_holders { trial.awaited[holder] += 1 }
  }

  for at in 0..declared.size { trial.lay_out(at) }
  trial.note_furthest()
  while trial.make_room() {}
  trial
}

// Packs what's in the way of each record that's refused now, and then halves its alignment until
// that record fits. It serves them all in each round, so there are at most 49 however many there
// are. One that's refused meanwhile waits for the next call, since packing may be enough for it.
// Returns whether any limit changed.
fn Trial.make_room(edit self) -> Bool {
  var served = @refused.map(at => (at, in_the_way(@declarations.records[at], @misfit_of(at))))
  var is_changed = false
  for power in reverse 0..=address_bits {
    served.retain(((at, _)) => @refused.has(at))
    if served.is_empty() { break }

    changed = @give_way(served.flat_map(((_, inner)) => copy inner), 1 << power)
    if changed.is_empty() { continue }
    @lay_out_again(changed)
    @note_furthest()
    is_changed = true
  }

  is_changed
}

// Has these records, and all that are inside them, packed and aligned to no more than `ceiling`.
// Returns those whose limits changed. They all have layouts, or their holders would be waiting.
fn Trial.give_way(edit self, take records: List<Size>, ceiling: Alignment) -> List<Size> {
  var changed = List<Size>()
  while records.pop() is some(at) {
    if @ceilings[at] is some(lowest) and lowest <= ceiling { continue }
    @ceilings[at] = ceiling
    records.append(held_by(@declarations.records[at].fields))

    limit = Limit { most_align: min(@limits[at].most_align, ceiling), is_cramped: true }
    is_too_aligned = @layout_of(at).align > max(ceiling, @declared[at].align)
    if limit != @limits[at] and (is_too_aligned or not @limits[at].is_cramped) {
      @limits[at] = limit
      changed.push(at)
    }
  }

  changed
}

// Lays out these records again, and their holders, in the order of the file. It stops at one that
// still has no layout, so a deep nest of tight pins takes linear time.
fn Trial.lay_out_again(edit self, take changed: List<Size>) {
  var stale = Heap.of(changed, (a, b) => a < b)
  while stale.pop((a, b) => a < b) is some(at) {
    if stale.peek() == at { continue }
    had_layout = @has_layout(at)
    @lay_out(at)
    if not had_layout and not @has_layout(at) { continue }
    for holder in @holders[at] { stale.push(holder, (a, b) => a < b) }
  }
}

// Only this changes an outcome, so it keeps `awaited` and `refused` in step.
fn Trial.lay_out(edit self, at: Size) {
  had_layout = @has_layout(at)
  @outcomes[at] = @attempt(at) catch misfit { Outcome.refused(misfit) }
  @ceilings[at] = none
  if @outcomes[at] is :refused(_) { @refused.add(at) } else { @refused.swap_remove(at) }
  if @has_layout(at) == had_layout { return }
  for holder in @holders[at] {
    @awaited[holder] += if had_layout { 1 } else { -1 }
  }
}

fn Trial.attempt(self, at: Size) -> Outcome fails Misfit {
  if @awaited[at] > 0 { return :waiting }

  record = @declarations.records[at]
  job = Job {
    encoding: @declarations.encoding,
    record,
    declared: @declared[at],
    members: members_by(record, inner => members.shape_of(@layout_of(inner))),
    limit: @limits[at],
  }

  :fits(job.repair())
}

fn Trial.note_furthest(edit self) {
  first = @refused.keys().min() else return
  if @furthest is some(known) and known.record >= first { return }
  @furthest = Refusal { record: first, reason: :misfit(@misfit_of(first)) }
}

fn Trial.has_layout(self, at: Size) -> Bool { @outcomes[at] is :fits(_) }

fn Trial.layout_of(self, at: Size) -> read Layout {
  :fits(laid_out) = @outcomes[at] else panic("the record has a layout")
  laid_out
}

fn Trial.misfit_of(self, at: Size) -> Misfit {
  :refused(misfit) = @outcomes[at] else panic("the record is refused")
  misfit
}

// Returns the records that a refused one holds in the way of its pins. A field that's after all of
// the pins, or can be moved there, is in the way of none. But the end of the address space comes
// after every field.
fn in_the_way(record: Record, misfit: Misfit) -> List<Size> {
  if not record.is_ordered {
    return held_by(record.fields.filter(field => field.pin is not none))
  }

  if misfit is :too_large { return held_by(record.fields) }
  last = record.fields.find_last_where(field => field.pin is not none) else panic("a pin misfits")
  held_by(record.fields[..=last])
}
