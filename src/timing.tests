import random
import ./counter_log { Event }
import ./helpers { job_from, job_of, log }
import ./route { Route }

fn covers(rows: [Text]) -> Route { job_from(rows.join("; ")).accounts[0].route }

const passes: List<Text> = ["print", "cut", "fold"]
const events: List<Event> = [:run, :run, :run, :spoil, :read, :stop, :empty, :found]

fn any_event(edit rng: random.Rng) -> Event { events[rng.below(events.size)] }
fn any_work(edit rng: random.Rng) -> Text { "7/cover/{passes[rng.below(passes.size)]}" }

test "where one of a sheet's rows has no seconds, its paper goes as if that minute had none" (
  seed: u64,
) {
  // Each pass has a machine, which logs a row in every minute.
  var rng = random.new(seed), counters = [0; 3]
  var given = passes.map(pass => "07:00 {pass}er run 0 7/cover/{pass}"), without = copy given
  for minute in 0..8 {
    seconds = passes.map(_ => if rng.below(4) == 0 { "" } else { ":{rng.below(60).zero_pad(2)}" })
    for at, pass in passes {
      event = any_event(edit rng)
      work = if event == :found { any_work(edit rng) } else { "" }
      counters[at] += rng.below(2) * rng.below(50)
      rest = "{pass}er {event.name} {counters[at]} {work}"
      given.push("08:0{minute}{seconds[at]} {rest}")
      without.push("08:0{minute}{if seconds.has("") { "" } else { seconds[at] }} {rest}")
    }
  }

  expect covers(given) == covers(without)
}

// This leaves paper both waiting and missing at the cutter and the folder.
const morning = """
  07:00 a run 0 7/cover/print; 07:10 a run 90 7/cover/cut; 07:20 a empty 100
  07:20 a empty 100 7/cover/fold; 07:30 a run 100 7/cover/print; 07:40 a run 130 7/cover/cut
  07:50 a stop 135
  """

test "a machine's own rows keep their order in a minute where another's row has no seconds" (
  seed: u64,
) {
  var rng = random.new(seed), counter = 135, own: List<Text> = [morning]
  for second in 0..rng.below(10) {
    counter += rng.below(2) * rng.below(50)
    own.push("08:00:0{second} a {any_event(edit rng).name} {counter} {any_work(edit rng)}")
  }

  expect covers(own + ["08:00 b read 0 7/cover/print"]) == covers(own)
}

// The cutter stops in the minute that the folder runs out, 12 short. Returns what's then missing.
fn missing_after(cutter: Str, folder: Str) -> Int {
  covers([
    "07:00 a run 0 7/cover/print; 07:30 a run 25 7/cover/cut; {cutter}",
    "07:40 b run 0 7/cover/fold; {folder}",
  ]).piles[2].missing
}

test missing_after {
  "08:00:40 a stop 50", "08:00 b empty 88"                                        => 12
  "08:00 a stop 50", "08:00:20 b empty 88"                                        => 12
  "08:00:40 a stop 50", "08:00:20 b empty 88"                                     => 0
  "08:01:00 a stop 50", "08:00 b empty 88"                                        => 0
  "08:00:40 a stop 50", "08:00:20 b empty 88; 08:00 c read 0 7/cover/print"       => 12
  "08:00:40 a stop 50", "08:00:20 b empty 88; 08:00 c read 0 7/inner/print"       => 0
  "08:00:40 a stop 50", "08:00:20 b empty 88; 08:00 c read 0 8/cover/print"       => 0
  "08:00:10 a stop 50; 08:00:20 a run 50 7/cover/print; 08:00:30 a stop 55", "08:00 b empty 88" => 12
  "08:00 a stop 50", "08:00:10 b found 80; 08:00:20 b empty 88"                   => 12
  "08:00 a stop 50", "08:00:10 b empty 88; 08:00:20 b run 88; 08:00:30 b stop 95" => 12
}

test "a row that lost its seconds to another job's on its machine isn't the first of its minute" {
  ours = "07:00 a run 0 7/cover/print; 07:30 a run 25 7/cover/cut; 08:00:40 a stop 50"
    + "; 07:40 b run 0 7/cover/fold; 08:00:50 b empty 88"
  logs = [log(ours), log("08:00 b run 88 8/card/fold; 09:00 b stop 99")]
  expect job_of(logs).accounts[0].route.piles[2].missing == 12
}
