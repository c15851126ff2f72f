import ./helpers { at }
import ./pile_note { Kind }

fn hour(number: Int) -> Moment { at("00:00") + 1h * number }

fn run(pass: Size, count: Count, start: Int, end: Int, outcome: Outcome = :good) -> Feed {
  Feed { pass, outcome, unmatched: count, start: hour(start), end: hour(end) }
}

fn note(kind: Kind, pass: Size, time: Int) -> PileNote<Size> {
  PileNote { machine: "m", kind, pass, time: hour(time) }
}

// Follows a sheet that's printed, cut in two and folded.
fn follow_sheet(feeds: [Feed], noted: [PileNote<Size>] = []) -> Trace {
  follow([1, 2, 1], feeds, noted)
}

fn Trace.unmatched(self) -> List<Count> { @feeds.map(feed => feed.unmatched) }
fn Trace.waiting(self) -> List<Count> { @route.piles.map(pile => pile.waiting) }

fn Trace.left_at(self, pass: Size) -> (Count, Count) {
  (@route.piles[pass].waiting, @route.piles[pass].missing)
}

test "later passes may use paper from a run that hasn't been read yet" {
  traced = follow_sheet([run(0, 100, 8, 12), run(1, 60, 9, 11), run(2, 75, 9, 10)])
  expect traced.unmatched() == [0, 0, 0]
  expect traced.waiting() == [0, 40, 45]
  expect traced.route.finished == 75
}

test "a setup that hasn't been read yet supplies nothing" {
  expect follow_sheet([run(0, 100, 8, 12, :setup_waste), run(1, 60, 9, 11)]).unmatched() == [0, 60]
}

test "an earlier miscount doesn't finish a later reprint" {
  first: List<Feed> = [run(0, 100, 8, 9), run(1, 100, 9, 10), run(2, 220, 10, 11)]
  reprint: List<Feed> = [run(0, 10, 11, 12), run(1, 10, 11, 13)]
  traced = follow_sheet(first + reprint)
  expect traced.unmatched() == [0, 0, 20, 0, 0]
  expect traced.waiting() == [0, 0, 20]
  expect traced.route.finished == 200
  expect follow_sheet(first + reprint + [run(2, 20, 13, 14)]).route.finished == 220
}

test "a cutter that was on all day doesn't let the folder go before the press" {
  traced = follow_sheet([run(0, 100, 10, 11), run(1, 100, 7, 17), run(2, 200, 8, 9)])
  expect traced.unmatched() == [0, 0, 200]
  expect traced.route.finished == 0
}

test "passes that are logged at one time are taken in the ticket's order" {
  expect follow_sheet([run(2, 2, 8, 8), run(1, 1, 8, 8), run(0, 1, 8, 8)]).route.finished == 2
}

test "of two cutters, the one that's read sooner has the paper first" {
  traced = follow_sheet([
    run(0, 50, 6, 7),
    run(1, 50, 7, 20),
    run(1, 50, 8, 11),
    run(2, 100, 9, 10),
    run(0, 50, 14, 15),
  ])
  expect traced.unmatched() == [0, 0, 0, 0, 0]
}

test "when a pile runs out, what no machine fed is missing, and a later reprint isn't" {
  feeds = [run(0, 100, 6, 7), run(1, 40, 8, 9), run(1, 45, 8, 12), run(0, 20, 10, 11)]
  pile = follow_sheet(feeds, [note(:empty, 1, 9)]).route.piles[1]
  expect (pile.passed_on, pile.missing, pile.waiting) == (85, 15, 20)
}

test "all that's missing at one pass turns up, after any `empty` of that time" {
  feeds: List<Feed> = [run(0, 30, 5, 6), run(1, 10, 6, 7)]
  ran_out: List<PileNote<Size>> = [note(:empty, 1, 8), note(:empty, 2, 8)]
  traced = follow_sheet(feeds, ran_out + [note(:found, 1, each(8, 9))])
  expect (traced.left_at(1), traced.left_at(2)) == ((20, 0), (0, 20))
  expect follow_sheet(feeds, ran_out + [note(:found, 1, 7)]).left_at(1) == (0, 20)
}

test "missing pieces can't be fed until they're found" {
  feeds: List<Feed> = [run(0, 30, 6, 7), run(0, 10, 8, 9), run(1, 8, 9, 10)]
  ran_out: List<PileNote<Size>> = [note(:empty, 1, 8)]
  expect follow_sheet(feeds, ran_out).left_at(1) == (2, 30)

  more = feeds + [run(1, 8, 10, 11)]
  unfound = follow_sheet(more, ran_out)
  expect (unfound.left_at(1), unfound.unmatched()) == ((0, 30), [0, 0, 0, 6])
  recovered = follow_sheet(more, ran_out + [note(:found, 1, 10)])
  expect (recovered.left_at(1), recovered.unmatched()) == ((24, 0), [0, 0, 0, 0])
}

test "pieces that are coming off the pass before aren't taken for missing ones" {
  feeds = [run(0, 30, 6, 7), run(0, 10, 8, 12), run(1, 8, 9, 10)]
  expect follow_sheet(feeds, [note(:empty, 1, 8)]).left_at(1) == (2, 30)
}

test "found pieces aren't doubted because another machine was waiting for a reprint" {
  lost_and_found: List<Feed> = [run(0, 100, 6, 7), run(1, 90, 7, 8), run(1, 10, 9, 10)]
  reprint: List<Feed> = [run(0, 50, 11, 12), run(1, 50, 7, 13)]
  ran_out: List<PileNote<Size>> = [note(:empty, 1, 8)]
  traced = follow_sheet(lost_and_found + reprint, ran_out + [note(:found, 1, 9)])
  expect traced.unmatched() == [0, 0, 0, 0, 0]
  expect traced.left_at(1) == (0, 0)
}

test "an empty pile changes nothing if its paper turns up at once" (
  any_feeds: List<AnyFeed>,
  empties: List<(PassNumber, Hours)>,
) {
  feeds = any_feeds.map(feed => feed.from_hour(0))
  expect follow_sheet(feeds, notes(:empty, empties, 0) + notes(:found, empties, 0))
    == follow_sheet(feeds)
}

type PassNumber = Int where 0 <= it <= 2
type Hours = Int where 0 <= it <= 5

data AnyFeed { pass: PassNumber, count: u8, start: Hours, length: Hours, outcome: Outcome }

fn AnyFeed.from_hour(self, first: Int) -> Feed {
  run(@pass, @count, first + @start, first + @start + @length, @outcome)
}

test "whatever was logged before, a reprint that misses a pass finishes nothing" (
  earlier: List<AnyFeed>,
  reprint: List<AnyFeed>,
  missed: PassNumber,
) {
  // The last two finish all that's waiting, and count far more than that.
  before =
    earlier.map(feed => feed.from_hour(0)) + [run(1, 1 << 40, 11, 12), run(2, 1 << 40, 11, 12)]
  after = reprint
    .filter(feed => feed.pass != missed or feed.outcome != :good)
    .map(feed => feed.from_hour(13))
  expect follow_sheet(before + after).route.finished == follow_sheet(before).route.finished
}

test "a reprint that misses a pass finishes no missing paper, whatever turns up before that pass" (
  earlier: List<AnyFeed>,
  earlier_finds: List<(PassNumber, Hours)>,
  reprint: List<AnyFeed>,
  later_finds: List<(PassNumber, Hours)>,
  missed: PassNumber,
) {
  // The first two leave paper at both later passes, and the last tries to finish all of it.
  before = earlier.map(feed => feed.from_hour(0)) + [run(0, 900, 10, 11), run(1, 400, 10, 11)]
  after = (reprint.map(feed => feed.from_hour(13)) + [run(2, 1 << 40, 23, 24)]).filter(
    feed => feed.pass != missed or feed.outcome != :good
  )

  ran_out: List<PileNote<Size>> = [note(:empty, 1, 12), note(:empty, 2, 12)]
  turned_up = notes(:found, earlier_finds, 6)
    + notes(:found, later_finds, 12).filter(found => found.pass <= missed)
  expect follow_sheet(before + after, ran_out + turned_up).route.finished
    == follow_sheet(before).route.finished
}

fn notes(kind: Kind, drawn: [(PassNumber, Hours)], first_hour: Int) -> List<PileNote<Size>> {
  drawn.map(((pass, time)) => note(kind, pass, first_hour + time))
}
