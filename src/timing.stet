// Says when a sheet's paper is taken to have moved. A time with no seconds may be any moment of its
// minute, so all that happened to the sheet in such a rough minute is given one time, the minute's
// end. tracing.stet then takes it in the order that it would with no seconds.
import ./precision { minute_of }
import ./sequence { Slot }

// `keeps_seconds` has each machine whose own slots in a rough minute would be put out of order, and
// `last_pass` has the last pass that those machines have a slot at.
pub type Timing {
  rough: Set<Moment>,
  keeps_seconds: Set<(Text, Moment)> = Set(),
  last_pass: Map<Moment, Size> = Map(),
}

// `slots` has the machine and slot of each count's end, and of each note.
pub fn Timing.new(take rough: Set<Moment>, take slots: List<(Str, Slot)>) -> Timing {
  slots.retain(((_, slot)) => rough.has(minute_of(slot.time)))
  slots.sort_by(((machine, slot)) => (machine, slot.order()))
  var timing = Timing { rough }
  for own in slots.chunks_by(((machine, slot)) => (machine, minute_of(slot.time))) {
    if not needs_seconds(own) { continue }
    (machine, first) = own[0]
    minute = minute_of(first.time)
    timing.keeps_seconds.add((machine, minute))
    edit last = timing.last_pass.get_or_insert(minute, 0)
    for (_, slot) in own { last = max(last, slot.pass) }
  }

  timing
}

// Returns true if, at one time, a slot would be taken before an earlier one that it bears on.
fn needs_seconds(own: [(Str, Slot)]) -> Bool {
  var found_at = Set<Size>()
  var first_free = 0  // a count at any pass before this would supply, or escape, an earlier slot
  for (_, slot) in own {
    if slot.phase != :turns_up and found_at.has(slot.pass) { return true }
    match slot.phase {
      :count_ends if slot.pass < first_free => return true
      :count_ends => first_free = slot.pass
      :runs_out => first_free = max(first_free, slot.pass + 1)
      :turns_up => found_at.add(slot.pass)
      :count_begins => panic("a count is timed by its end")
    }
  }

  false
}

pub fn Timing.time_of(self, machine: Str, slot: Slot) -> Moment {
  minute = minute_of(slot.time)
  if not @rough.has(minute) { return slot.time }
  if @last_pass.get(minute) is some(last) {
    if @keeps_seconds.has((machine, minute)) { return slot.time }

    // Other machines' counts still come before the slots that they could supply.
    if slot.phase == :count_ends and slot.pass <= last { return minute }
  }

  end_of(minute)
}

// When a count began, if its row says `start` and it's taken to end at `end`.
pub fn Timing.start_of(self, start: Moment, end: Moment) -> Moment {
  minute = minute_of(start)
  if @rough.has(minute) { min(end_of(minute), end) } else { start }
}

fn end_of(minute: Moment) -> Moment { minute + 1m - 1us }
