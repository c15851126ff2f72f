import random
import ./counter_log { Event }
import ./helpers { job_from }
import ./route { Route }

fn covers(rows: [Text]) -> Route { job_from(rows.join("; ")).accounts[0].route }

const passes: List<Text> = ["print", "cut", "fold"]
const events: List<Event> = [:run, :run, :run, :spoil, :read, :stop, :empty, :found]

fn any_event(edit rng: random.Rng) -> Event { events[rng.below(events.size)] }
fn any_work(edit rng: random.Rng) -> Text { "7/cover/{passes[rng.below(passes.size)]}" }

test "where one of a sheet's rows has no seconds, its paper goes as if that minute had none" (
  seed: u64,
) {
  // Each pass has a machine, which logs a row in every minute.
  var rng = random.new(seed), counters = [0; 3]
  var given = passes.map(pass => "07:00 {pass}er run 0 7/cover/{pass}"), without = copy given
  for minute in 0..8 {
    seconds = passes.map(_ => if rng.below(4) == 0 { "" } else { ":{rng.below(60).zero_pad(2)}" })
    for at, pass in passes {
      event = any_event(edit rng)
      work = if event == :found { any_work(edit rng) } else { "" }
      counters[at] += rng.below(2) * rng.below(50)
      rest = "{pass}er {event.name} {counters[at]} {work}"
      given.push("08:0{minute}{seconds[at]} {rest}")
      without.push("08:0{minute}{if seconds.has("") { "" } else { seconds[at] }} {rest}")
    }
  }

  expect covers(given) == covers(without)
}

// This leaves paper both waiting and missing at the cutter and the folder.
const morning = """
  07:00 a run 0 7/cover/print; 07:10 a run 90 7/cover/cut; 07:20 a empty 100
  07:20 a empty 100 7/cover/fold; 07:30 a run 100 7/cover/print; 07:40 a run 130 7/cover/cut
  07:50 a stop 135
  """

test "a machine's own rows keep their order there" (seed: u64) {
  var rng = random.new(seed), counter = 135, own: List<Text> = [morning]
  for second in 0..rng.below(10) {
    counter += rng.below(2) * rng.below(50)
    own.push("08:00:0{second} a {any_event(edit rng).name} {counter} {any_work(edit rng)}")
  }

  expect covers(own + ["08:00 b read 0 7/cover/print"]) == covers(own)
}
