// Why the replay loses no count, and finds the paper for each one that had it.
part of tracing

// Pieces have only moved from the feeds to their own piles.
spec fn Trace.has_advanced(self, before: Trace) -> Bool {
  @route.piles.size == before.route.piles.size
    and are_left_of(@feeds, before.feeds)
    and @route.fed() + @feeds.sum(feed => feed.unmatched)
      == before.route.fed() + before.feeds.sum(feed => feed.unmatched)
    and every pass, pile in before.route.piles {
      @route.piles[pass].cuts_into == pile.cuts_into
        and @route.piles[pass].missing == pile.missing
        and every outcome: Outcome {
          @route.piles[pass].fed(outcome) + counted(@feeds, pass, outcome)
            == pile.fed(outcome) + counted(before.feeds, pass, outcome)
        }
    }
}

spec fn has_ended(actions: [Action], done: Int, at: Int) -> Bool {
  any position, action in actions { position < done and action is :ends(feed) and feed == at }
}

spec fn has_begun(actions: [Action], done: Int, at: Int) -> Bool {
  any position, action in actions {
    position < done and action is :begins(feed) | :ends(feed) and feed == at
  }
}

spec fn will_end(actions: [Action], done: Int, at: Int) -> Bool {
  any position, action in actions { position >= done and action is :ends(feed) and feed == at }
}

spec fn is_under_way(actions: [Action], done: Int, at: Int) -> Bool {
  will_end(actions, done, at) and any position, action in actions {
    position < done and action is :begins(feed) and feed == at
  }
}

spec fn is_noted(actions: [Action], done: Int, note: PileNote<Size>) -> Bool {
  any position, action in actions {
    position < done and action is :noted(other) and other == note
  }
}

spec fn has_run_out(actions: [Action], done: Int, note: PileNote<Size>) -> Bool {
  note.kind == :empty and is_noted(actions, done, note)
}

// The pass has run out, and its paper hasn't turned up since.
spec fn is_out(actions: [Action], done: Int, pass: Int) -> Bool {
  any position, action in actions {
    position < done
      and action is :noted(empty)
      and empty.kind == :empty
      and empty.pass == pass
      and every later, other in actions {
        not (position < later < done
          and other is :noted(found)
          and found.kind == :found
          and found.pass == pass)
      }
  }
}

// What the timeline sorts this action by.
spec fn key_of(action: Action, feeds: [Feed]) -> (Moment, Int, Int)? {
  match action {
    :ends(at) => ((try feeds.get(at)).end, 0, feeds[at].pass)
    :noted(note) => (note.time, if note.kind == :empty { 1 } else { 2 }, note.pass)
    :begins(at) => ((try feeds.get(at)).start, 3, feeds[at].pass)
  }
}

spec fn is_given(action: Action, feeds: [Feed], notes: [PileNote<Size>]) -> Bool {
  match action {
    :begins(at) => at < feeds.size and feeds[at].start < feeds[at].end
    :ends(at) => at < feeds.size
    :noted(note) => notes.has(note)
  }
}

spec fn are_keyed(entries: [(Slot, Action)], feeds: [Feed], notes: [PileNote<Size>]) -> Bool {
  every entry in entries {
    key_of(entry.1, feeds) == entry.0.order() and is_given(entry.1, feeds, notes)
  }
}

spec fn may_precede(first: Action, second: Action, feeds: [Feed]) -> Bool {
  key_of(first, feeds) is some(a)
    and key_of(second, feeds) is some(b)
    and (a.0 < b.0 or (a.0 == b.0 and (a.1 < b.1 or (a.1 == b.1 and a.2 <= b.2))))
}

spec fn is_timeline(actions: [Action], feeds: [Feed]) -> Bool {
  (every at in 0..feeds.size { has_ended(actions, actions.size, at) })
    and every second in 0..actions.size {
      every first in 0..second { may_precede(actions[first], actions[second], feeds) }
    }
}

spec fn has_just_the_notes(actions: [Action], feeds: [Feed], notes: [PileNote<Size>]) -> Bool {
  (every action in actions { is_given(action, feeds, notes) })
    and every note in notes { is_noted(actions, actions.size, note) }
}

proof fn paper_is_waiting(
  replay: Trace,
  cuts: [Positive],
  feeds: [Feed],
  actions: [Action],
  done: Int,
  at: Int,
) {
  require replay.accounts_for(cuts, feeds)
    and is_timeline(actions, feeds)
    and has_paper(cuts, feeds)
  require 0 <= done < actions.size and actions[done] is :ends(ending) and ending == at
  require 0 <= at < feeds.size and 0 < feeds[at].pass < cuts.size
  require replay.route.piles[feeds[at].pass].missing == 0
  require every other, feed in feeds {
    replay.feeds[other].unmatched == feed.unmatched or has_begun(actions, done, other)
  }

  require every other in 0..feeds.size {
    if has_ended(actions, done, other) { replay.feeds[other].unmatched == 0 }
  }

  claim replay.feeds[at].unmatched <= replay.route.piles[feeds[at].pass].waiting

  pass = feeds[at].pass
  time = feeds[at].end
  prove every other, feed in feeds {
    if feed.pass == pass - 1 and feed.end <= time { has_ended(actions, done, other) }
  }

  ended_feeds_have_passed_on(replay.feeds, feeds, pass - 1, time)
  only_begun_feeds_have_fed(replay.feeds, feeds, pass, time)
  prove replay.feeds[at].unmatched <= begun_by(replay.feeds, pass, time)
  prove passed_on_by(feeds, pass - 1, time) <= replay.route.piles[pass - 1].fed(:good)
}

proof fn ended_feeds_have_passed_on(left: [Feed], feeds: [Feed], pass: Int, time: Moment) {
  require are_left_of(left, feeds)
  require every at, feed in feeds {
    if feed.pass == pass and feed.end <= time { left[at].unmatched == 0 }
  }

  claim passed_on_by(feeds, pass, time) <= counted(feeds, pass, :good) - counted(left, pass, :good)
  decreases feeds.size

  if feeds.size > 0 {
    ended_feeds_have_passed_on(left[..feeds.size - 1], feeds[..feeds.size - 1], pass, time)
  }
}

spec fn counted_in_all(feeds: [Feed], pass: Int) -> Int {
  counted(feeds, pass, :setup_waste)
    + counted(feeds, pass, :run_waste)
    + counted(feeds, pass, :good)
}

proof fn only_begun_feeds_have_fed(left: [Feed], feeds: [Feed], pass: Int, time: Moment) {
  require are_left_of(left, feeds)
  require every at, feed in feeds {
    feed.start < time or feed.end <= time or left[at].unmatched == feed.unmatched
  }

  claim counted_in_all(feeds, pass) - counted_in_all(left, pass)
    == begun_by(feeds, pass, time) - begun_by(left, pass, time)
  decreases feeds.size

  if feeds.size > 0 {
    only_begun_feeds_have_fed(left[..feeds.size - 1], feeds[..feeds.size - 1], pass, time)
  }
}

// Once a time has passed, the feeds that ended by then don't change, and nor do these totals.
proof fn past_is_settled(before: [Feed], after: [Feed], pass: Int, time: Moment) {
  require are_left_of(after, before)
  require every feed in before { feed.pass != pass or not (feed.start < time < feed.end) }
  require every at, feed in before { feed.end > time or after[at].unmatched == feed.unmatched }
  claim passed_on_by(after, pass - 1, time) == passed_on_by(before, pass - 1, time)
  claim begun_by(after, pass, time) == begun_by(before, pass, time)
  decreases before.size

  if before.size > 0 {
    past_is_settled(before[..before.size - 1], after[..before.size - 1], pass, time)
  }
}

proof fn some_is_no_more_than_all(left: [Feed], feeds: [Feed], pass: Int, time: Moment) {
  require are_left_of(left, feeds)
  claim passed_on_by(feeds, pass, time) - passed_on_by(left, pass, time)
    <= counted(feeds, pass, :good) - counted(left, pass, :good)
  decreases feeds.size

  if feeds.size > 0 {
    some_is_no_more_than_all(left[..feeds.size - 1], feeds[..feeds.size - 1], pass, time)
  }
}

proof fn unfed_is_missing(
  replay: Trace,
  cuts: [Positive],
  feeds: [Feed],
  notes: [PileNote<Size>],
  actions: [Action],
  done: Int,
  empty: PileNote<Size>,
) {
  require replay.accounts_for(cuts, feeds) and is_timeline(actions, feeds)
  require 0 <= done < actions.size
    and actions[done] is :noted(note)
    and note == empty
    and empty.kind == :empty
    and empty.pass < cuts.size
  require not is_last_word(empty, feeds, notes) or replay.route.piles[empty.pass].waiting == 0
  require every at, feed in feeds {
    replay.feeds[at].unmatched == feed.unmatched or has_begun(actions, done, at)
  }

  claim replay.keeps_missing(empty, cuts, feeds, notes)

  only_begun_feeds_have_fed(replay.feeds, feeds, empty.pass, empty.time)
  some_is_no_more_than_all(replay.feeds, feeds, empty.pass - 1, empty.time)
}

proof fn feeding_keeps_missing(
  before: Trace,
  after: Trace,
  cuts: [Positive],
  feeds: [Feed],
  notes: [PileNote<Size>],
  actions: [Action],
  done: Int,
  empty: PileNote<Size>,
) {
  require before.accounts_for(cuts, feeds)
    and after.has_advanced(before)
    and is_timeline(actions, feeds)
  require every at, feed in before.feeds {
    after.feeds[at].unmatched == feed.unmatched or will_end(actions, done, at)
  }

  require has_run_out(actions, done, empty) and before.keeps_missing(empty, cuts, feeds, notes)
  claim after.keeps_missing(empty, cuts, feeds, notes)

  if is_last_word(empty, feeds, notes) {
    past_is_settled(before.feeds, after.feeds, empty.pass, empty.time)
  }
}

proof fn is_back_in_time(
  actions: [Action],
  feeds: [Feed],
  notes: [PileNote<Size>],
  done: Int,
  at: Size,
) {
  require is_timeline(actions, feeds) and has_just_the_notes(actions, feeds, notes)
  require is_found_in_time(feeds, notes)
  require 0 <= done < actions.size and actions[done] == :ends(at) and at < feeds.size
  claim not is_out(actions, done, feeds[at].pass)
}
