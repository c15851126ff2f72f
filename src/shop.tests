// A simulated shop moves real pieces of paper, and writes logs as it goes. The job that's rebuilt
// from those logs has to match what's lying on the floor.
import random
import ./booklets
import ./counter_log
import ./helpers { header }
import ./job
import ./ticket

const ticket_text = """
  \{"job": "7", "booklets": 5, "sheets": [\{"name": "leaf", "per_booklet": 2, "passes": [
    \{"name": "0"}, \{"name": "1", "cuts_into": 3}, \{"name": "2", "cuts_into": 2}]}]}
  """

const cuts = [1, 3, 2]
const other_job = 3

type MachineNumber = Int where 0 <= it <= 3
type Task = Int where 0 <= it <= other_job  // a pass, or another job
type Mode = setup | run | spoil | stop

type Machine { task: Task, mode: Mode, counter: Int = 500, rows: List<Text> = [] }

// A finished piece is waiting at pass 3.
type Piece { pass: Int, fate: Fate }
type Fate = waiting | used_in_setup | spoiled

type Shop { machines: List<Machine>, pieces: List<Piece> = [], minute: Int = 0 }

fn Shop.write(edit self, number: MachineNumber, event: Str, work: Str = ",,") {
  edit machine = @machines[number]
  clock = "{(@minute / 60).zero_pad(2)}:{(@minute % 60).zero_pad(2)}"
  machine.rows.push("2027-01-04 {clock},m{number},{event},{machine.counter},{work}")
}

fn Shop.start(edit self, number: MachineNumber, task: Task, mode: Mode) {
  @machines[number].task = task
  @machines[number].mode = mode
  @write(number, mode.name, if task == other_job { "8,leaf,0" } else { "7,leaf,{task}" })
}

fn Shop.feed_one(edit self, number: MachineNumber) {
  Machine { task, mode, .. } = @machines[number]
  if mode == :stop { return }
  if task == 1 or task == 2 {
    at = @pieces.find(Piece { pass: task, fate: :waiting }) else return
    _ = @pieces.remove(at)
  }

  @machines[number].counter += 1
  if task == other_job { return }
  if mode == :run {
    @pieces.grow_by(cuts[task], Piece { pass: task + 1, fate: :waiting })
  } else {
    @pieces.push(Piece { pass: task, fate: if mode == :setup { :used_in_setup } else { :spoiled } })
  }
}

fn Shop.act_at_random(edit self, edit rng: random.Rng) {
  number = rng.below(4)
  match rng.below(10) {
    0 => @start(number, rng.below(4), :setup)
    1 | 2 => @start(number, rng.below(4), :run)
    3 => {
      mode = Mode.all[rng.below(4)]
      @machines[number].mode = mode
      @write(number, mode.name)
    }
    4 => {
      @write(number, "read")
      @machines[number].counter = rng.below(1000)
      @write(number, "reset")
    }
    else => {
      // Only feeding takes time, so many rows share a minute.
      for _ in 0..rng.below(8) { @feed_one(number) }
      @minute += 1
    }
  }
}

fn Shop.count(self, pass: Int, fate: Fate) -> Int {
  @pieces.count(piece => piece == Piece { pass, fate })
}

test "a rebuilt job matches the paper on the floor" (seed: u64, actions: u8) {
  var rng = random.new(seed)
  var shop = Shop { machines: List.filled(4, Machine { task: 0, mode: :stop }) }
  for number in 0..4 { shop.start(number, number, :run) }
  for _ in 0..actions { shop.act_at_random(edit rng) }
  for number in 0..4 { shop.write(number, "stop") }

  // Each machine's log comes whole, and again as an export that was taken earlier.
  var logs = List<List<counter_log.Row>>()
  for machine in shop.machines {
    for size in [machine.rows.size, rng.below(machine.rows.size)] {
      logs.push(counter_log.parse("{rng.below(99)}", "{header}\n{machine.rows[..size].join("\n")}"))
    }
  }

  rng.shuffle(edit logs)

  rebuilt = job.rebuild(ticket.parse(ticket_text), logs)
  account = rebuilt.accounts[0]
  expect rebuilt.doubts == []
  expect account.route.finished == shop.count(3, :waiting)
  expect booklets.possible(rebuilt.accounts) == shop.count(3, :waiting) / 2
  for pass, pile in account.route.piles {
    expect pile.waiting == shop.count(pass, :waiting)
    expect pile.setup_waste == shop.count(pass, :used_in_setup)
    expect pile.run_waste == shop.count(pass, :spoiled)
    expect account.sittings[pass].sum(sitting => sitting.fed) == pile.entered - pile.waiting
  }
}
