// Replays the machines' counts for one sheet in time order, so that no pass uses paper before it
// exists. Totals alone would let Monday's miscount at the folder finish Tuesday's reprint.
//
// A log only says that pieces were fed at some time between two readings. We take them to be fed as
// late as they could be: at the second reading, or sooner if a later pass has already used them.
import ./pile { Count, Outcome, Positive }
import ./route { Route }

// Pieces that a machine counted into a pass. `unmatched` is those that have no paper yet.
pub data Feed { pass: Size, outcome: Outcome, unmatched: Count, start: Moment, end: Moment }

pub data RanOut { pass: Size, time: Moment }

// `feeds` are in the order that they were given.
pub data Trace { route: Route, feeds: List<Feed> }

// The first two hold a position in the list of feeds.
type Step = begins(Size) | ends(Size) | runs_out(pass: Size)

spec fn good_count(feeds: [Feed], pass: Int) -> Int {
  feeds.sum(feed => if feed.pass == pass and feed.outcome == :good { feed.unmatched } else { 0 })
}

pub fn follow(cuts: [Positive], feeds: [Feed], ran_out: [RanOut]) -> Trace {
  require cuts.size > 0
  claim result.route.piles.size == cuts.size

  // A pass passes on no more than its good runs counted.
  claim every pass in 0..cuts.size {
    result.route.piles[pass].passed_on <= good_count(feeds, pass)
  }

  var replay = Trace { route: Route(cuts), feeds }

  // For each pass, the feeds that have begun and not ended, with the soonest to end first.
  var under_way = List.filled(cuts.size, List<Size>())

  // Missing pieces stay in their piles until the end, since any machine may find and feed them.
  var missing = List<Count>.filled(cuts.size, 0)
  for step in timeline(feeds, ran_out) {
    invariant every pass in 0..cuts.size { replay.good_total(pass) == good_count(feeds, pass) }

    match step {
      :begins(at) => {
        edit active = under_way[feeds[at].pass]
        active.insert(active.partition_point(other => feeds[other].end <= feeds[at].end), at)
      }
      :ends(at) => {
        pass = feeds[at].pass
        wanted = replay.feeds[at].unmatched
        under_way[pass].retain(other => other != at)
        replay.draw_from_earlier_passes(under_way, pass, wanted)
        replay.feed([at], wanted)
        for other, edit pieces in missing {
          if pieces > 0 { pieces = replay.still_missing(under_way, other, pieces) }
        }
      }
      :runs_out(pass) => {
        // Another machine that's still on this pass may have fed what looks to be waiting.
        unread = under_way[pass].sum(at => replay.feeds[at].unmatched)
        missing[pass] = max(missing[pass], replay.route.piles[pass].waiting - unread)
      }
    }
  }

  for pass, pieces in missing { replay.route.mark_missing(pass, pieces) }

  replay
}

// At one time, feeds end in the order of their passes, then piles run out, and then feeds begin. So
// a run that has only just begun supplies nothing.
fn timeline(feeds: [Feed], ran_out: [RanOut]) -> List<Step> {
  var steps = List<((Moment, Int, Size), Step)>()
  for at, feed in feeds {
    steps.push(((feed.end, 0, feed.pass), :ends(at)))
    if feed.start < feed.end { steps.push(((feed.start, 2, feed.pass), :begins(at))) }
  }

  for event in ran_out {
    steps.push(((event.time, 1, event.pass), :runs_out(event.pass)))
  }

  steps.sort_by(((order, _)) => order)
  steps.map(((_, step)) => step)
}

// The good pieces counted at a pass, whether or not they've been matched with paper.
spec fn Trace.good_total(self, pass: Int) -> Int {
  (@route.piles.get(pass)?.passed_on else 0) + good_count(@feeds, pass)
}

// A pass that has fed more than was waiting, or is coming off the pass before, has found some of
// its missing pieces. `pass` isn't the first, where nothing is ever missing.
fn Trace.still_missing(self, under_way: [List<Size>], pass: Size, missing: Count) -> Count {
  runs = under_way[pass - 1].filter(at => @feeds[at].outcome == :good)
  coming = runs.sum(at => @feeds[at].unmatched) * @route.piles[pass - 1].cuts_into
  min(missing, @route.piles[pass].waiting + coming)
}

// Advances the good runs that are under way at earlier passes, just far enough to have the wanted
// pieces waiting at this one.
fn Trace.draw_from_earlier_passes(edit self, under_way: [List<Size>], pass: Size, wanted: Count) {
  claim @route.piles.size == old @route.piles.size
  claim every other in 0..@route.piles.size { @good_total(other) == (old self).good_total(other) }

  var demands = List<(List<Size>, Count)>(), needed = wanted
  for earlier in reverse 0..pass {
    lacking = needed - @route.piles[earlier + 1].waiting
    if lacking <= 0 { break }
    runs = under_way[earlier].filter(at => @feeds[at].outcome == :good)
    uncut = lacking.ceil_div(@route.piles[earlier].cuts_into)
    needed = min(uncut, runs.sum(at => @feeds[at].unmatched))
    demands.push((runs, needed))
  }

  for (runs, pieces) in reverse demands { @feed(runs, pieces) }
}

// Matches these feeds with paper in turn, up to `limit` pieces in all.
fn Trace.feed(edit self, positions: [Size], limit: Count) {
  claim @route.piles.size == old @route.piles.size
  claim every pass in 0..@route.piles.size { @good_total(pass) == (old self).good_total(pass) }

  var left = limit
  for at in positions {
    feed = @feeds[at]
    fed = @route.feed(feed.pass, min(feed.unmatched, left), feed.outcome)
    @feeds[at].unmatched -= fed
    left -= fed
  }
}
