// Replays the machines' counts for one sheet in time order, so that no pass uses paper before it
// exists. Totals alone would let Monday's miscount at the folder finish Tuesday's reprint.
//
// A log only says that pieces were fed at some time between two readings. We take them to be fed as
// late as they could be: at the second reading, or sooner if a later pass has already used them.
part proofs/tracing

import ./pile { Count, Outcome, Positive }
import ./pile_note { PileNote }
import ./route { Route }
import ./sequence { Slot }

// Pieces that a machine counted into a pass. `unmatched` is those that have no paper yet.
pub data Feed { pass: Size, outcome: Outcome, unmatched: Count, start: Moment, end: Moment }

// `feeds` are in the order that they were given.
pub data Trace { route: Route, feeds: List<Feed> }

// The first two hold a position in the list of feeds.
type Action = begins(Size) | ends(Size) | noted(read PileNote<Size>)

pub spec fn counted(feeds: [Feed], pass: Int, outcome: Outcome) -> Int {
  feeds.sum(feed => if feed.pass == pass and feed.outcome == outcome { feed.unmatched } else { 0 })
}

// Each count that `feeds` began with is in its own pile, under its own outcome, or still unmatched.
pub spec fn Trace.accounts_for(self, cuts: [Positive], feeds: [Feed]) -> Bool {
  @route.piles.size == cuts.size
    and are_left_of(@feeds, feeds)
    and @route.fed() + @feeds.sum(feed => feed.unmatched) == feeds.sum(feed => feed.unmatched)
    and every pass, pile in @route.piles {
      pile.cuts_into == cuts[pass] and every outcome: Outcome {
        pile.fed(outcome) + counted(@feeds, pass, outcome) == counted(feeds, pass, outcome)
      }
    }
}

pub spec fn are_left_of(left: [Feed], feeds: [Feed]) -> Bool {
  left.size == feeds.size and every at, feed in feeds {
    left[at].unmatched <= feed.unmatched
      and left[at] == Feed { ..feed, unmatched: left[at].unmatched }
  }
}

// By each reading, the pass before has passed on enough for all the feeds that have begun here.
pub spec fn has_paper(cuts: [Positive], feeds: [Feed]) -> Bool {
  every feed in feeds {
    feed.pass == 0
      or begun_by(feeds, feed.pass, feed.end)
        <= passed_on_by(feeds, feed.pass - 1, feed.end) * (cuts.get(feed.pass - 1) else 0)
  }
}

// No count ends after its pass has run out, unless the paper has turned up in between.
pub spec fn is_found_in_time(feeds: [Feed], notes: [PileNote<Size>]) -> Bool {
  every feed in feeds {
    every empty in notes {
      empty.kind != :empty
        or feed.pass != empty.pass
        or feed.end <= empty.time
        or any found in notes {
          found.kind == :found and found.pass == empty.pass and empty.time <= found.time < feed.end
        }
    }
  }
}

pub spec fn begun_by(feeds: [Feed], pass: Int, time: Moment) -> Int {
  feeds.sum(feed => if feed.pass == pass and (feed.start < time or feed.end <= time) {
    feed.unmatched
  } else {
    0
  })
}

pub spec fn passed_on_by(feeds: [Feed], pass: Int, time: Moment) -> Int {
  feeds.sum(feed => if feed.pass == pass and feed.outcome == :good and feed.end <= time {
    feed.unmatched
  } else {
    0
  })
}

// The pass's paper doesn't turn up after this `empty`, and none of its counts is under way then.
pub spec fn is_last_word(empty: PileNote<Size>, feeds: [Feed], notes: [PileNote<Size>]) -> Bool {
  (every found in notes {
    found.kind != :found or found.pass != empty.pass or found.time < empty.time
  })
    and every feed in feeds {
      feed.pass != empty.pass or not (feed.start < empty.time < feed.end)
    }
}

// What had come off the pass before by the time of `empty`, less what its own pass had fed by then.
pub spec fn unfed_by(empty: PileNote<Size>, cuts: [Positive], feeds: [Feed], left: [Feed]) -> Int {
  PileNote { pass, time, .. } = empty
  passed_on = passed_on_by(feeds, pass - 1, time) - passed_on_by(left, pass - 1, time)
  passed_on * (cuts.get(pass - 1) else 0)
    - (begun_by(feeds, pass, time) - begun_by(left, pass, time))
}

pub spec fn Trace.keeps_missing(
  self,
  empty: PileNote<Size>,
  cuts: [Positive],
  feeds: [Feed],
  notes: [PileNote<Size>],
) -> Bool {
  if 0 < empty.pass < @route.piles.size and is_last_word(empty, feeds, notes) {
    @route.piles[empty.pass].missing >= unfed_by(empty, cuts, feeds, @feeds)
  } else {
    true
  }
}

pub fn follow(cuts: [Positive], feeds: [Feed], notes: [PileNote<Size>]) -> Trace {
  require cuts.size > 0
  claim result.accounts_for(cuts, feeds)

  // No count is left unmatched for want of paper that was there.
  spec is_supplied = has_paper(cuts, feeds) and is_found_in_time(feeds, notes)
  claim every feed in result.feeds {
    if feed.pass == 0 or is_supplied { feed.unmatched == 0 }
  }

  // What a pass hadn't fed when it ran out is still missing at the end, and so was never fed.
  claim every note in notes {
    if note.kind == :empty { result.keeps_missing(note, cuts, feeds, notes) }
  }

  var replay = Trace { route: Route(cuts), feeds }

  // For each pass, the feeds that have begun and not ended, with the soonest to end first.
  var under_way = List.filled(cuts.size, List<Size>())
  actions = timeline(feeds, notes)
  for done, action in actions {
    invariant replay.accounts_for(cuts, feeds)
    invariant every pass, active in under_way {
      every at in active { is_under_way(actions, done, at) and feeds[at].pass == pass }
    }

    invariant every pass, pile in replay.route.piles {
      pile.missing == 0 or is_out(actions, done, pass)
    }

    // The claim about missing pieces holds from each `empty` on, since no later action undoes it.
    invariant every empty in notes {
      if has_run_out(actions, done, empty) { replay.keeps_missing(empty, cuts, feeds, notes) }
    }

    invariant every at, feed in feeds {
      replay.feeds[at].unmatched == feed.unmatched or has_begun(actions, done, at)
    }

    invariant every at, feed in feeds {
      if has_ended(actions, done, at) and (feed.pass == 0 or is_supplied) {
        replay.feeds[at].unmatched == 0
      }
    }

    spec before = replay
    match action {
      :begins(at) => {
        edit active = under_way[feeds[at].pass]
        active.insert(active.partition_point(other => feeds[other].end <= feeds[at].end), at)
      }
      :ends(at) => {
        pass = feeds[at].pass
        wanted = replay.feeds[at].unmatched
        under_way[pass].retain(other => other != at)
        replay.draw_from_earlier_passes(under_way, pass, wanted)
        prove if pass > 0 and is_supplied {
          replay.feeds[at].unmatched <= replay.route.piles[pass].waiting
        } by {
          is_back_in_time(actions, feeds, notes, done, at)
          paper_is_waiting(replay, cuts, feeds, actions, done, at)
        }

        _ = replay.feed_one(at, wanted)
        prove every other, feed in before.feeds {
          replay.feeds[other].unmatched == feed.unmatched or will_end(actions, done, other)
        }

        prove every empty in notes {
          if has_run_out(actions, done, empty) { replay.keeps_missing(empty, cuts, feeds, notes) }
        } by {
          feeding_keeps_missing(before, replay, cuts, feeds, notes, actions, done, empty)
        }
      }
      :noted(empty) if empty.kind == :empty => {
        pass = empty.pass

        // Another machine that's still on this pass may have fed what looks to be waiting.
        unread = under_way[pass].sum(at => replay.feeds[at].unmatched)
        prove every at in under_way[pass] { feeds[at].start < empty.time < feeds[at].end }
        replay.route.mark_missing(pass, max(replay.route.piles[pass].waiting - unread, 0))
        prove if is_last_word(empty, feeds, notes) { under_way[pass].is_empty() }
        proof unfed_is_missing(replay, cuts, feeds, notes, actions, done, empty)
      }
      :noted(found) => {
        prove every empty in notes {
          if has_run_out(actions, done, empty) and empty.pass == found.pass {
            not is_last_word(empty, feeds, notes)
          }
        }

        replay.route.mark_found(found.pass)
      }
    }
  }

  replay
}

// Puts all that happened in the order that sequence.stet gives.
fn timeline(feeds: [Feed], notes: [PileNote<Size>]) -> List<Action> {
  claim is_timeline(result, feeds) and has_just_the_notes(result, feeds, notes)

  var entries = List<(Slot, Action)>()
  for at, feed in feeds {
    Feed { pass, start, end, .. } = feed
    entries.push((Slot { time: end, phase: :count_ends, pass }, :ends(at)))
    if start < end {
      entries.push((Slot { time: start, phase: :count_begins, pass }, :begins(at)))
    }
  }

  for note in notes { entries.push((pile_note.slot_of(note), :noted(note))) }

  entries.sort_by(((slot, _)) => slot.order())
  prove every at in 0..feeds.size {
    entries.any(entry => entry.1 is :ends(other) and other == at)
  }

  prove are_keyed(entries, feeds, notes)

  entries.map(((_, action)) => action)
}

// Advances the good runs that are under way at earlier passes, just far enough to have the wanted
// pieces waiting at this one.
fn Trace.draw_from_earlier_passes(edit self, under_way: [List<Size>], pass: Size, wanted: Count) {
  claim @has_advanced(old self)
  claim every at, feed in old @feeds {
    @feeds[at].unmatched == feed.unmatched or under_way.any(active => active.has(at))
  }

  var demands = List<(List<Size>, Count)>(), needed = wanted
  for earlier in reverse 0..pass {
    invariant every demand in demands {
      every at in demand.0 { under_way.any(active => active.has(at)) }
    }

    lacking = needed - @route.piles[earlier + 1].waiting
    if lacking <= 0 { break }
    runs = under_way[earlier].filter(at => @feeds[at].outcome == :good)
    uncut = lacking.ceil_div(@route.piles[earlier].cuts_into)
    needed = min(uncut, runs.sum(at => @feeds[at].unmatched))
    demands.push((runs, needed))
  }

  for (runs, pieces) in reverse demands { @feed(runs, pieces) }
}

// Matches these feeds with paper in turn, up to `limit` pieces in all.
fn Trace.feed(edit self, positions: [Size], limit: Count) {
  claim @has_advanced(old self)
  claim every at, feed in old @feeds { @feeds[at].unmatched == feed.unmatched or positions.has(at) }

  var left = limit
  for at in positions { left -= @feed_one(at, left) }
}

// Matches as much of one feed as there's paper for, up to `limit`, and returns how much that was.
fn Trace.feed_one(edit self, at: Size, limit: Count) -> Count {
  claim @has_advanced(old self) and at < @feeds.size and result <= limit
  claim every other, feed in old @feeds {
    @feeds[other].unmatched == feed.unmatched - if other == at { result } else { 0 }
  }

  claim @feeds[at].pass < @route.piles.size
  claim if @feeds[at].pass == 0
      or (old @feeds)[at].unmatched <= (old self).route.piles[@feeds[at].pass].waiting {
    result == min(limit, (old @feeds)[at].unmatched)
  }

  feed = @feeds[at]
  fed = @route.feed(feed.pass, min(feed.unmatched, limit), feed.outcome)
  @feeds[at].unmatched -= fed
  fed
}
