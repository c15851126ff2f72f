// What a machine is doing, as its rows are taken in order.
import ./counter_log { Row, Work }
import ./logged
import ./pile { Outcome }

// Counts are credited only while a machine is `feeding`, and a fall to 0 on its own work is taken
// for a clearing only while it's `stopped`. One that's `unclear` gets neither. So a `read` that
// names other work ends the run, as a `stop` would, but doesn't make the next 0 trusted.
pub type Mode =
  | stopped           // It has logged a stop since its last start, or has never started.
  | feeding(Outcome)  // It has been in a setup or a run of the same work since its last start.
  | unclear           // It has logged no stop, but its work has changed or been a guess since.

// `work` is the last that a row named, and a stopped machine keeps it so that it can resume. It's a
// guess if rows of unknown order changed what the machine was doing, and no row has named it since.
pub data State {
  work: read Work? = none,
  is_work_guessed: Bool = false,
  mode: Mode = :stopped,
  sitting: Int = 0,  // goes up each time the machine restarts or changes its work
}

spec fn State.outcome(self) -> Outcome? {
  if @mode is :feeding(outcome) { outcome } else { none }
}

// Holds if the state agrees with the rows before `at`, as far as it claims to know.
pub spec fn State.follows(self, rows: [Row], at: Int) -> Bool {
  @work == logged.work_before(rows, at)
    and (@mode == :stopped) == logged.is_stopped_before(rows, at)
    and (@outcome() is none
      or (not @is_work_guessed and @outcome() == logged.outcome_before(rows, at)))
}

pub spec fn State.is_exact(self, rows: [Row], at: Int) -> Bool {
  not @is_work_guessed and @outcome() == logged.outcome_before(rows, at)
}

pub fn State.after(self, row: Row) -> State {
  work = row.machine_work() else @work
  is_work_guessed = if row.is_order_known {
    @is_work_guessed and row.machine_work() is none
  } else {
    @is_work_guessed or may_change(row)
  }

  carries_on = @mode is :feeding(_) and work == @work
  logged_mode: Mode = match row.event {
    :setup => :feeding(:setup_waste)
    :run => :feeding(:good)
    :spoil => :feeding(:run_waste)
    :stop | :empty => :stopped
    :read | :found | :reset => if carries_on or @mode == :stopped { @mode } else { :unclear }
  }

  State {
    work,
    is_work_guessed,
    mode: if is_work_guessed and logged_mode != :stopped { :unclear } else { logged_mode },
    sitting: if carries_on { @sitting } else { @sitting + 1 },
  }
}

// Returns true if the row can change what its machine is doing.
pub fn may_change(row: Row) -> Bool { row.starts_or_stops() or row.machine_work() is not none }

// The work of this job that the machine is on, given what that was `before` the last row. While its
// work is a guess it's taken to stay on the job, so that the job hears of its counts.
pub fn State.work_for(self, job: Str, before: read Work?) -> read Work? {
  if @is_work_guessed and before is not none { return before }
  if @work is some(work) and work.job == job { work } else { none }
}
