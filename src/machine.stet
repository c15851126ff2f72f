// Turns one machine's counter readings and job changes into what it did for a job.
import ./counter
import ./counter_log { Place, Row, Work }
import ./doubt { Doubt, Reason, Suspicion }
import ./logged
import ./pile { Count, Outcome }
import ./pile_note { Kind, PileNote }
import ./state { State, may_change }

// What a machine counted between one row of its log and the next.
pub data Stretch {
  machine: Text,
  work: Work,
  outcome: Outcome,
  rise: Count,  // as the counter shows it, whatever a piece counts as
  move: Int,    // goes up by one each time the counter changes or is reset
  start: Moment,
  end: Moment,
  place: Place,  // the row that ends it
  sitting: Int,  // goes up each time the machine restarts or changes its work
}

// Returns true if this takes up the same counting as the counter's very next move after `earlier`,
// so that it can finish a piece that was begun there.
pub fn Stretch.takes_up(self, earlier: Stretch) -> Bool {
  @machine == earlier.machine
    and @work == earlier.work
    and @outcome == earlier.outcome
    and @move == earlier.move + 1
}

pub fn Stretch.doubted(self, take reason: Reason) -> Doubt {
  Doubt { place: @place, machine: @machine, reason }
}

pub data Activity {
  stretches: List<Stretch> = [],
  notes: List<PileNote<Work>> = [],
  doubts: List<Doubt> = [],
  left_running: List<Work> = [],  // the passes where a machine's log ends in a `run` or `spoil`
}

// What the counter counted between two neighboring rows.
fn counted_between(earlier: Row, later: Row) -> Count {
  claim if later.event == :reset or later.counter < earlier.counter {
    result == 0
  } else {
    result == later.counter - earlier.counter
  }

  if later.event == :reset { 0 } else { max(later.counter - earlier.counter, 0) }
}

pub spec fn credited(stretches: [Stretch], work: Work, outcome: Outcome) -> Int {
  stretches.sum(stretch => if stretch.work == work and stretch.outcome == outcome {
    stretch.rise
  } else {
    0
  })
}

pub spec fn Activity.accounted_for(self) -> Int {
  @stretches.sum(stretch => stretch.rise) + @doubts.sum(doubt => doubt.count())
}

spec fn is_noted(notes: [PileNote<Work>], row: Row, job: Str) -> Bool {
  if row.event == :empty and row.work is some(work) and work.job == job {
    notes.any(note => note.kind == :empty and note.pass == work and note.time == row.time)
  } else {
    true
  }
}

// `rows` are one machine's, in time order.
pub fn activity(rows: [Row], job: Str) -> Activity {
  // All that the machine counted on the job is credited or doubted, and no jump to a reset is.
  claim logged.total_on_job(rows, rows.size, job) <= result.accounted_for()
  claim result.accounted_for() <= logged.total(rows, rows.size)

  // Each pass and kind of waste gets only its own counts, and none that a slip could have made.
  claim every work: Work, outcome: Outcome {
    credited(result.stretches, work, outcome)
      <= logged.sound_total_for(rows, rows.size, work, outcome)
  }

  // It gets them all unless there's a doubt, and a well-kept log raises none.
  claim every work: Work, outcome: Outcome {
    if result.doubts.is_empty() and work.job == job {
      credited(result.stretches, work, outcome) == logged.total_for(rows, rows.size, work, outcome)
    }
  }

  claim if logged.is_well_kept(rows) { result.doubts.is_empty() }
  claim every stretch in result.stretches { stretch.work.job == job }

  // Whatever is known of their order, no `empty` that names one of the job's passes is dropped.
  claim every row in rows { is_noted(result.notes, row, job) }

  // The machine is left running only where its log says so, and is then unless there's a doubt.
  claim every work: Work {
    is_running = work.job == job and logged.ends_running(rows, work)
    if result.left_running.has(work) {
      is_running
    } else {
      not is_running or result.doubts.size > 0
    }
  }

  suspicions = counter.suspicions(rows)
  var seen = Activity {}, state = State {}, job_work: read Work? = none, move = 0
  for at, row in rows {
    invariant state.follows(rows, at)
    invariant if logged.is_on_job(rows, at, job) { job_work is not none }
    invariant if seen.doubts.is_empty() and job_work is not none { state.is_exact(rows, at) }
    invariant if logged.is_well_kept(rows) { state.is_exact(rows, at) and seen.doubts.is_empty() }
    invariant logged.total_on_job(rows, at, job) <= seen.accounted_for()
    invariant seen.accounted_for() <= logged.total(rows, at)
    invariant every work: Work, outcome: Outcome {
      credited(seen.stretches, work, outcome) <= logged.sound_total_for(rows, at, work, outcome)
    }

    invariant every work: Work, outcome: Outcome {
      if seen.doubts.is_empty() and work.job == job {
        credited(seen.stretches, work, outcome) == logged.total_for(rows, at, work, outcome)
      }
    }

    invariant every stretch in seen.stretches { stretch.work.job == job }
    invariant every done in rows[..at] { is_noted(seen.notes, done, job) }

    // Nothing was fed before the first row, so that's compared with itself.
    earlier = rows[max(at - 1, 0)]
    if row.counter != earlier.counter or row.event == :reset { move += 1 }

    next = state.after(row)
    next_job_work = next.work_for(job, job_work)
    if job_work is not none or next_job_work is not none {
      match judge(earlier, row, move, suspicions[at], state, job) {
        :counted(stretch) => seen.stretches.push(stretch)
        :doubtful(reason) =>
          seen.doubts.push(Doubt { place: row.place, machine: row.machine, reason })
        :nothing => {}
      }
    }

    if note_at(rows, at, next) is some(note) and note.pass.job == job { seen.notes.push(note) }

    state = next
    job_work = next_job_work
  }

  if state.mode is :feeding(:good | :run_waste) and state.work is some(work) and work.job == job {
    seen.left_running.push(work)
  }

  seen
}

// The note that row `at` makes, which left the machine in `state`. One that names no pass is for
// the machine's own, unless rows of unknown order leave that to a guess.
fn note_at(rows: [Row], at: Size, state: State) -> PileNote<Work>? {
  row = rows[at]
  kind: Kind = match row.event {
    :empty => :empty
    :found => :found
    else => return none
  }

  if row.work is none and (state.is_work_guessed or may_follow_change(rows, at)) { return none }
  pass = try row.work_or(state.work)
  PileNote { machine: row.machine, kind, pass, time: row.time }
}

// Returns true if row `at` is only guessed to come before a change in what the machine is doing.
fn may_follow_change(rows: [Row], at: Size) -> Bool {
  for later in rows[at..] {
    if later.is_order_known or later.time != rows[at].time { break }
    if may_change(later) { return true }
  }

  false
}

type Verdict = counted(Stretch) | doubtful(Reason) | nothing

// Says what the job gets from the time between two rows, which the machine spent in `state`.
fn judge(
  earlier: Row,
  later: Row,
  move: Int,
  suspicion: Suspicion?,
  state: State,
  job: Str,
) -> Verdict {
  count = counted_between(earlier, later)
  if not later.is_order_known { return :doubtful(:order_unknown(count)) }
  if count > 0 and (state.is_work_guessed or not earlier.is_order_known) {
    return :doubtful(:after_unknown_order(count))
  }

  (some(work), :feeding(outcome)) = (state.work, state.mode) else {
    return if count > 0 { :doubtful(:counted_outside_work(count)) } else { :nothing }
  }

  if count > 0 and contradicts(later, work) { return :doubtful(:unannounced_change(count)) }
  if work.job != job { return :nothing }
  if counter_doubt(earlier, later, work) is some(reason) { return :doubtful(reason) }
  if count == 0 { return :nothing }
  if suspicion is some(why) { return :doubtful(:suspect_rise(why, count)) }

  :counted(Stretch {
    machine: later.machine,
    work,
    outcome,
    rise: count,
    move,
    start: earlier.time,
    end: later.time,
    place: later.place,
    sitting: state.sitting,
  })
}

// Only a row that starts something can announce new work. Any other speaks of the work in hand.
fn contradicts(row: Row, work: Work) -> Bool {
  not row.starts_work() and row.machine_work() is some(named) and named != work
}

fn counter_doubt(earlier: Row, later: Row, work: Work) -> Reason? {
  if counter.is_reset(earlier, later, work) {
    return if later.time > earlier.time { :reset_unread } else { none }
  }

  if later.counter < earlier.counter { :counter_fell } else { none }
}
