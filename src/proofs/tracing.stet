// Why the replay loses no count, and finds the paper for each one that had it.
part of tracing

// Pieces have only moved from the feeds to their own piles.
spec fn Trace.has_advanced(self, before: Trace) -> Bool {
  @route.piles.size == before.route.piles.size
    and are_left_of(@feeds, before.feeds)
    and @route.fed() + @feeds.sum(feed => feed.unmatched)
      == before.route.fed() + before.feeds.sum(feed => feed.unmatched)
    and every pass, pile in before.route.piles {
      @route.piles[pass].cuts_into == pile.cuts_into
        and @route.piles[pass].missing == pile.missing
        and every outcome: Outcome {
          @route.piles[pass].fed(outcome) + counted(@feeds, pass, outcome)
            == pile.fed(outcome) + counted(before.feeds, pass, outcome)
        }
    }
}

spec fn has_ended(steps: [Step], done: Int, at: Int) -> Bool {
  any position, step in steps { position < done and step is :ends(feed) and feed == at }
}

spec fn has_begun(steps: [Step], done: Int, at: Int) -> Bool {
  any position, step in steps {
    position < done and step is :begins(feed) | :ends(feed) and feed == at
  }
}

spec fn may_precede(first: Step, second: Step, feeds: [Feed]) -> Bool {
  :ends(ending) = second else return true
  later = feeds.get(ending) else return false
  match first {
    :begins(at) => feeds.get(at) is some(feed) and feed.start < later.end
    :ends(at) => feeds.get(at) is some(feed)
      and (feed.end < later.end or (feed.end == later.end and feed.pass <= later.pass))
    :runs_out(_) | :turns_up(_) => true
  }
}

// `order` is the key that the timeline sorts this step by.
spec fn is_keyed(order: (Moment, Int, Size), step: Step, feeds: [Feed]) -> Bool {
  match step {
    :begins(at) => feeds.get(at) is some(feed) and order.0 == feed.start and order.1 == 3
    :ends(at) =>
      feeds.get(at) is some(feed) and order.0 == feed.end and order.1 == 0 and order.2 == feed.pass
    :runs_out(_) | :turns_up(_) => true
  }
}

spec fn is_timeline(steps: [Step], feeds: [Feed]) -> Bool {
  (every at in 0..feeds.size { has_ended(steps, steps.size, at) })
    and every second in 0..steps.size {
      every first in 0..second { may_precede(steps[first], steps[second], feeds) }
    }
}

proof fn paper_is_waiting(
  replay: Trace,
  cuts: [Positive],
  feeds: [Feed],
  steps: [Step],
  done: Int,
  at: Int,
) {
  require replay.accounts_for(cuts, feeds) and is_timeline(steps, feeds) and has_paper(cuts, feeds)
  require 0 <= done < steps.size and steps[done] is :ends(ending) and ending == at
  require 0 <= at < feeds.size and 0 < feeds[at].pass < cuts.size
  require replay.route.piles[feeds[at].pass].missing == 0
  require every other, feed in feeds {
    replay.feeds[other].unmatched == feed.unmatched or has_begun(steps, done, other)
  }

  require every other in 0..feeds.size {
    if has_ended(steps, done, other) { replay.feeds[other].unmatched == 0 }
  }

  claim replay.feeds[at].unmatched <= replay.route.piles[feeds[at].pass].waiting

  pass = feeds[at].pass
  time = feeds[at].end
  prove every other, feed in feeds {
    if feed.pass == pass - 1 and feed.end <= time { has_ended(steps, done, other) }
  }

  ended_feeds_have_passed_on(replay.feeds, feeds, pass - 1, time)
  only_begun_feeds_have_fed(replay.feeds, feeds, pass, time)
  prove replay.feeds[at].unmatched <= begun_by(replay.feeds, pass, time)
  prove passed_on_by(feeds, pass - 1, time) <= replay.route.piles[pass - 1].fed(:good)
}

proof fn ended_feeds_have_passed_on(left: [Feed], feeds: [Feed], pass: Int, time: Moment) {
  require are_left_of(left, feeds)
  require every at, feed in feeds {
    if feed.pass == pass and feed.end <= time { left[at].unmatched == 0 }
  }

  claim passed_on_by(feeds, pass, time) <= counted(feeds, pass, :good) - counted(left, pass, :good)
  decreases feeds.size

  if feeds.size > 0 {
    ended_feeds_have_passed_on(left[..feeds.size - 1], feeds[..feeds.size - 1], pass, time)
  }
}

spec fn counted_in_all(feeds: [Feed], pass: Int) -> Int {
  counted(feeds, pass, :setup_waste)
    + counted(feeds, pass, :run_waste)
    + counted(feeds, pass, :good)
}

proof fn only_begun_feeds_have_fed(left: [Feed], feeds: [Feed], pass: Int, time: Moment) {
  require are_left_of(left, feeds)
  require every at, feed in feeds {
    feed.start < time or feed.end <= time or left[at].unmatched == feed.unmatched
  }

  claim counted_in_all(feeds, pass) - counted_in_all(left, pass)
    == begun_by(feeds, pass, time) - begun_by(left, pass, time)
  decreases feeds.size

  if feeds.size > 0 {
    only_begun_feeds_have_fed(left[..feeds.size - 1], feeds[..feeds.size - 1], pass, time)
  }
}
