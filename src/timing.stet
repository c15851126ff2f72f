// Says when a sheet's paper is taken to have moved. A time with no seconds may be any moment of its
// minute, so all that happened to the sheet in such a rough minute is given one time, the minute's
// end. tracing.stet then takes it in the order that it would with no seconds.
import ./precision { minute_of }

// What happens at one time is taken in this order, and counts in the order of their passes.
pub type Kind = count | empty | found

// A count that ended at a pass, or a note about its pile.
pub data Step { machine: Str, time: Moment, kind: Kind, pass: Size }

// `keeps_seconds` has each machine whose own steps in a rough minute would be put out of order, and
// `last_pass` has the last pass that those machines have a step at.
pub type Timing {
  rough: Set<Moment>,
  keeps_seconds: Set<(Text, Moment)> = Set(),
  last_pass: Map<Moment, Size> = Map(),
}

pub fn Timing.new(take rough: Set<Moment>, take steps: List<Step>) -> Timing {
  steps.retain(step => rough.has(minute_of(step.time)))
  steps.sort_by(step => (step.machine, step.time, Int(step.kind), step.pass))
  var timing = Timing { rough }
  for own in steps.chunks_by(step => (step.machine, minute_of(step.time))) {
    if not needs_seconds(own) { continue }
    minute = minute_of(own[0].time)
    timing.keeps_seconds.add((own[0].machine, minute))
    edit last = timing.last_pass.get_or_insert(minute, 0)
    for step in own { last = max(last, step.pass) }
  }

  timing
}

// Returns true if, at one time, a step would be taken before an earlier one that it bears on.
fn needs_seconds(own: [Step]) -> Bool {
  var found_at = Set<Size>()
  var first_free = 0  // a count at any pass before this would supply, or escape, an earlier step
  for step in own {
    if step.kind != :found and found_at.has(step.pass) { return true }
    match step.kind {
      :count if step.pass < first_free => return true
      :count => first_free = step.pass
      :empty => first_free = max(first_free, step.pass + 1)
      :found => found_at.add(step.pass)
    }
  }

  false
}

pub fn Timing.time_of(self, step: Step) -> Moment {
  minute = minute_of(step.time)
  if not @rough.has(minute) { return step.time }
  if @last_pass.get(minute) is some(last) {
    if @keeps_seconds.has((step.machine, minute)) { return step.time }

    // Other machines' counts still come before the steps that they could supply.
    if step.kind == :count and step.pass <= last { return minute }
  }

  end_of(minute)
}

// When a count began, if its row says `start` and it's taken to end at `end`.
pub fn Timing.start_of(self, start: Moment, end: Moment) -> Moment {
  minute = minute_of(start)
  if @rough.has(minute) { min(end_of(minute), end) } else { start }
}

fn end_of(minute: Moment) -> Moment { minute + 1m - 1us }
