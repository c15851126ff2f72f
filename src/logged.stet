// What a machine's log says, for claims to compare the code with. None of this runs, and it shares
// nothing with the code. `rows` are one machine's, in order.
import ./counter_log { Row, Work }
import ./pile { Outcome }

// The work that was last named before row `at`, other than by a `found` row.
pub spec fn work_before(rows: [Row], at: Int) -> Work? {
  decreases at

  row = rows.get(at - 1) else return none
  if row.event == :found or row.work is none { work_before(rows, at - 1) } else { row.work }
}

// What becomes of the pieces that are fed just before row `at`, or none if the machine is stopped.
pub spec fn outcome_before(rows: [Row], at: Int) -> Outcome? {
  decreases at

  row = rows.get(at - 1) else return none
  if row.event == :setup { return :setup_waste }
  if row.event == :run { return :good }
  if row.event == :spoil { return :run_waste }
  if row.event is :stop | :empty or work_before(rows, at) != work_before(rows, at - 1) {
    return none
  }

  outcome_before(rows, at - 1)
}

pub spec fn is_on_job(rows: [Row], at: Int, job: Str) -> Bool {
  work_before(rows, at) is some(work) and work.job == job
}

pub spec fn is_doing(rows: [Row], at: Int, work: Work, outcome: Outcome) -> Bool {
  work_before(rows, at) == work and outcome_before(rows, at) == outcome
}

pub spec fn ends_running(rows: [Row], work: Work) -> Bool {
  is_doing(rows, rows.size, work, :good) or is_doing(rows, rows.size, work, :run_waste)
}

// How far the counter rose to row `at`. The step to a reset is no rise, whichever way it goes.
pub spec fn rise(rows: [Row], at: Int) -> Int {
  claim result >= 0

  if not (0 < at < rows.size) or rows[at].event == :reset { return 0 }
  max(rows[at].counter - rows[at - 1].counter, 0)
}

pub spec fn is_stopped_before(rows: [Row], at: Int) -> Bool {
  decreases at

  row = rows.get(at - 1) else return true
  if row.event is :read | :found | :reset {
    is_stopped_before(rows, at - 1)
  } else {
    row.event is :stop | :empty
  }
}

// Row `at` logs a reset, or starts other work than the machine's own with the counter fallen to 0.
pub spec fn is_reset(rows: [Row], at: Int) -> Bool {
  0 <= at < rows.size
    and (rows[at].event == :reset
      or (at > 0
        and rows[at].event is :setup | :run | :spoil
        and work_before(rows, at + 1) != work_before(rows, at)
        and rows[at].counter == 0 < rows[at - 1].counter))
}

// The counter starts afresh at row `at`: it's reset, or it's cleared while the machine is stopped.
pub spec fn starts_afresh(rows: [Row], at: Int) -> Bool {
  0 <= at < rows.size
    and (is_reset(rows, at)
      or (at > 0 and is_stopped_before(rows, at) and rows[at].counter == 0 < rows[at - 1].counter))
}

// Row `at` is logged after a fresh start but has its time, so its reading may be the old counter's.
pub spec fn may_be_stale(rows: [Row], at: Int) -> Bool {
  at < rows.size and any before in 0..at {
    starts_afresh(rows, before) and rows[before].time == rows[at].time
  }
}

// The counter wasn't reset or cleared between row `at` and the one before.
pub spec fn carries_on(rows: [Row], at: Int) -> Bool {
  0 < at < rows.size and not starts_afresh(rows, at)
}

// Row `at` is known to follow the one before.
pub spec fn is_in_order(rows: [Row], at: Int) -> Bool {
  0 < at < rows.size and rows[at - 1].is_order_known and rows[at].is_order_known
}

// Row `at` is only guessed to come before a reset, so its reading may be the new counter's.
pub spec fn may_follow_reset(rows: [Row], at: Int) -> Bool {
  0 <= at < rows.size and not rows[at].is_order_known and any later in at..rows.size {
    rows[later].event == :reset and rows[later].time == rows[at].time
  }
}

// The counter has been below its reading at row `peak` ever since, as far as the row before `at`.
pub spec fn stays_below(rows: [Row], peak: Int, at: Int) -> Bool {
  0 <= peak and peak + 1 < at <= rows.size and every between in peak + 1..at {
    carries_on(rows, between) and rows[between].counter < rows[peak].counter
  }
}

// The counter fell from some reading, and first gets back to it at row `at`.
pub spec fn comes_back(rows: [Row], at: Int) -> Bool {
  carries_on(rows, at) and any peak in 0..at {
    stays_below(rows, peak, at) and rows[peak].counter <= rows[at].counter
  }
}

// The row after `at` takes back some of the rise to it.
pub spec fn is_taken_back(rows: [Row], at: Int) -> Bool {
  is_in_order(rows, at)
    and carries_on(rows, at)
    and carries_on(rows, at + 1)
    and not may_follow_reset(rows, at + 1)
    and rows[at - 1].counter <= rows[at + 1].counter < rows[at].counter
}

// A rise, unless a reset, a wrong reading or a wrong guess at the order of rows could have made it.
pub spec fn sound_rise(rows: [Row], at: Int) -> Int {
  claim 0 <= result <= rise(rows, at)

  is_suspect = may_be_stale(rows, at) or comes_back(rows, at) or is_taken_back(rows, at)
  if is_in_order(rows, at) and carries_on(rows, at) and not is_suspect { rise(rows, at) } else { 0 }
}

// These add up the rises to the first `size` rows.
pub spec fn total(rows: [Row], size: Int) -> Int { range_list(0, size).sum(at => rise(rows, at)) }

pub spec fn total_on_job(rows: [Row], size: Int, job: Str) -> Int {
  range_list(0, size).sum(at => if is_on_job(rows, at, job) { rise(rows, at) } else { 0 })
}

pub spec fn total_for(rows: [Row], size: Int, work: Work, outcome: Outcome) -> Int {
  range_list(0, size).sum(at => if is_doing(rows, at, work, outcome) { rise(rows, at) } else { 0 })
}

pub spec fn sound_total_for(rows: [Row], size: Int, work: Work, outcome: Outcome) -> Int {
  range_list(0, size)
    .sum(at => if is_doing(rows, at, work, outcome) { sound_rise(rows, at) } else { 0 })
}

pub spec fn never_falls(rows: [Row]) -> Bool {
  every at in 1..rows.size {
    is_reset(rows, at) or rows[at - 1].counter <= rows[at].counter
  }
}

// A log that's kept as README.md asks. The counter falls only at a reset, which has a reading of
// the same time before it and no rise of that time after it. It rises only in a setup or a run, and
// only a row that starts one names new work.
pub spec fn is_well_kept(rows: [Row]) -> Bool {
  never_falls(rows) and every at, row in rows {
    row.is_order_known
      and (not is_reset(rows, at)
        or outcome_before(rows, at) is none
        or (at > 0 and rows[at - 1].time == row.time))
      and (rise(rows, at) == 0 or is_ordinary_rise(rows, at))
  }
}

pub spec fn is_ordinary_rise(rows: [Row], at: Int) -> Bool {
  0 <= at < rows.size
    and work_before(rows, at) is not none
    and outcome_before(rows, at) is not none
    and (rows[at].event is :setup | :run | :spoil
      or work_before(rows, at + 1) == work_before(rows, at))
    and every before in 0..at {
      not is_reset(rows, before) or rows[before].time != rows[at].time
    }
}

// However wrong one reading is, the sound rises add up to no more than the counter really rose,
// even among rows of unknown order. The exception is a stopped machine's 0, which can't be told
// from its counter being cleared.
pub proof fn one_wrong_reading_adds_nothing(rows: [Row], wrong: Int) {
  require 0 < wrong < rows.size - 1
  require every at in 1..rows.size { carries_on(rows, at) }
  require rows[wrong - 1].counter <= rows[wrong + 1].counter
  require every at in 1..rows.size {
    at == wrong or at == wrong + 1 or rows[at - 1].counter <= rows[at].counter
  }

  claim range_list(0, rows.size).sum(at => sound_rise(rows, at))
    <= rows[rows.size - 1].counter - rows[0].counter

  prove if rows[wrong].counter < rows[wrong - 1].counter { stays_below(rows, wrong - 1, wrong + 1) }

  sound_rises_fit(rows, 0, wrong - 1)
  sound_rises_fit(rows, wrong + 1, rows.size - 1)
}

proof fn sound_rises_fit(rows: [Row], first: Int, last: Int) {
  require 0 <= first <= last < rows.size
  require every at in first + 1..last + 1 { rows[at - 1].counter <= rows[at].counter }
  claim range_list(0, last + 1).sum(at => sound_rise(rows, at))
      - range_list(0, first + 1).sum(at => sound_rise(rows, at))
    <= rows[last].counter - rows[first].counter
  decreases last - first

  if first < last { sound_rises_fit(rows, first, last - 1) }
}
