// Says when a sheet's paper is taken to have moved. A time with no seconds may be any moment of its
// minute, so all that happened to the sheet in such a rough minute is given one time, the minute's
// end. tracing.stet then takes it in the order that it would with no seconds.
import ./counter_log { Row, Work }
import ./intake { Batch }
import ./pile_note { PileNote }
import ./precision { minute_of }
import ./sequence { Slot }
import ./state { State }
import ./tracing { Feed }

// For each of the job's sheets, the minutes in which it has a row with no seconds. They only matter
// if some row has seconds.
pub fn rough_by_sheet(machines: [List<Row>], job: Str) -> Map<Text, Set<Moment>> {
  var by_sheet = Map<Text, Set<Moment>>()
  if machines.any(rows => rows.any(row => row.has_seconds)) {
    for rows in machines { add_rough_minutes(edit by_sheet, rows, job) }
  }

  by_sheet
}

// A row is for the work that it names or else its machine's own, and it's also a reading of any
// work that was under way.
fn add_rough_minutes(edit by_sheet: Map<Text, Set<Moment>>, rows: [Row], job: Str) {
  var state = State {}, job_work: read Work? = none
  for row in rows {
    if not row.has_seconds {
      under_way = if state.mode is :feeding(_) { job_work } else { none }
      for either in [row.work_or(job_work), under_way] {
        if either is some(work) and work.job == job {
          by_sheet.get_or_insert(work.sheet, Set()).add(row.time)
        }
      }
    }

    state = state.after(row)
    job_work = state.work_for(job, job_work)
  }
}

// `keeps_seconds` has each machine whose own slots in a rough minute would be put out of order, and
// `last_pass` has the last pass that those machines have a slot at.
pub type Timing {
  rough: Set<Moment>,
  keeps_seconds: Set<(Text, Moment)> = Set(),
  last_pass: Map<Moment, Size> = Map(),
}

// `rough` is the sheet's rough minutes, and the batches and notes are all that happened to it.
pub fn Timing.new(take rough: Set<Moment>, batches: [Batch], notes: [PileNote<Size>]) -> Timing {
  if rough.is_empty() { return Timing { rough } }

  var slots = batches.map(batch => (batch.stretch.machine[..], end_slot(batch)))
  slots += notes.map(note => (note.machine[..], pile_note.slot_of(note)))
  slots.retain(((_, slot)) => rough.has(minute_of(slot.time)))
  slots.sort_by(((machine, slot)) => (machine, slot.order()))
  var timing = Timing { rough }
  for own in slots.chunks_by(((machine, slot)) => (machine, minute_of(slot.time))) {
    if not needs_seconds(own) { continue }
    (machine, first) = own[0]
    minute = minute_of(first.time)
    timing.keeps_seconds.add((machine, minute))
    edit last = timing.last_pass.get_or_insert(minute, 0)
    for (_, slot) in own { last = max(last, slot.pass) }
  }

  timing
}

// Returns true if, at one time, a slot would be taken before an earlier one that it bears on.
fn needs_seconds(own: [(Str, Slot)]) -> Bool {
  var found_at = Set<Size>()
  var first_free = 0  // a count at any pass before this would supply, or escape, an earlier slot
  for (_, slot) in own {
    if slot.phase != :turns_up and found_at.has(slot.pass) { return true }
    match slot.phase {
      :count_ends if slot.pass < first_free => return true
      :count_ends => first_free = slot.pass
      :runs_out => first_free = max(first_free, slot.pass + 1)
      :turns_up => found_at.add(slot.pass)
      :count_begins => panic("a count is timed by its end")
    }
  }

  false
}

pub fn Timing.feed_of(self, batch: Batch) -> Feed {
  Batch { stretch, pass, pieces } = batch
  end = @time_of(stretch.machine, end_slot(batch))
  start = @start_of(stretch.start, end)
  Feed { pass, outcome: stretch.outcome, unmatched: pieces, start, end }
}

// Gives each note the time at which it takes effect.
pub fn Timing.moved(self, take notes: List<PileNote<Size>>) -> List<PileNote<Size>> {
  for edit note in notes { note.time = @time_of(note.machine, pile_note.slot_of(note)) }

  notes
}

fn end_slot(batch: Batch) -> Slot {
  Slot { time: batch.stretch.end, phase: :count_ends, pass: batch.pass }
}

fn Timing.time_of(self, machine: Str, slot: Slot) -> Moment {
  minute = minute_of(slot.time)
  if not @rough.has(minute) { return slot.time }
  if @last_pass.get(minute) is some(last) {
    if @keeps_seconds.has((machine, minute)) { return slot.time }

    // Other machines' counts still come before the slots that they could supply.
    if slot.phase == :count_ends and slot.pass <= last { return minute }
  }

  end_of(minute)
}

// When a count began, if its row says `start` and it's taken to end at `end`.
fn Timing.start_of(self, start: Moment, end: Moment) -> Moment {
  minute = minute_of(start)
  if @rough.has(minute) { min(end_of(minute), end) } else { start }
}

fn end_of(minute: Moment) -> Moment { minute + 1m - 1us }
