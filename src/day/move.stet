// One move, and what a report on it changes.
part of day

pub data Move {
  order: Order,
  // The gate from each place of the route to the next. These aren't saved, since a replay finds the
  // same ones open.
  gates: List<GateId>,
  sent: Minute,
  // Where the herd was last heard of on the way, until the move is confirmed.
  news: PlaceId? = none,
  // The latest location that didn't fit this move, until a report that fits denies it.
  doubt: Location? = none,

  // A count is kept in one of the next three, by the kind of report that gave it. Each is later
  // than any below it, so the first that's there is the move's latest.

  // From a report that didn't fit. Any other count on the move replaces it.
  stray_count: Sighting? = none,
  // From the report that ended the move, or its last correction.
  confirmed: Sighting? = none,
  // From news, until the move is confirmed. News from a lane leaves it, and so can't hide a loss.
  news_count: Sighting? = none,

  // Confirmed counts that a later one corrected, oldest first.
  earlier_counts: List<Head> = [],
}

spec fn latest_count_on(move: Move) -> Sighting? {
  move.stray_count else move.confirmed else move.news_count
}

pub fn Move.is_open(self) -> Bool { @confirmed is none }

pub fn Move.needs_report(self) -> Bool { @is_open() or @doubt is not none }

pub fn Move.uses(self, passage: Passage) -> Bool {
  match passage {
    :gate(id) => @gates.has(id)
    :lane(id) => @order.route.has(id)
  }
}

// When the move is expected to end.
pub fn Move.due(self, farm: Farm) -> Int { @sent + farm.minutes_along(@order.route) }

// A report at any time in the minute that the move is due is on time.
pub fn Move.is_overdue(self, farm: Farm, now: Minute) -> Bool { @is_open() and now > @due(farm) }

// What a report means for its move.
pub type Verdict =
  | noted      // It's news from on the way.
  | confirmed  // It ends the move.
  | recounted  // It corrects the count of a move that has ended.
  | repeated   // It gives that count again.
  | doubted    // It doesn't fit the move.

// A report ends the move if the herd has reached the target, or has stopped in a pasture of the
// route. Otherwise the rider may still be driving it.
fn Move.verdict_on(self, report: Report) -> Verdict {
  spec seen_in = report.location.place()

  // A route is freed just when the herd is at rest on it.
  claim (result == :confirmed)
    == (is_on_open_route(self, seen_in)
      and says_herd_is_at_rest(:heard(report), report.move, @order))
  claim (result == :noted) == (is_on_open_route(self, seen_in) and result != :confirmed)

  // A report is doubted just when it puts the herd off its route, or away from where the move
  // ended.
  spec is_where_it_ended = report.location is :pasture(_) and @confirmed?.pasture == seen_in
  claim (result == :doubted) == not (is_on_open_route(self, seen_in) or is_where_it_ended)

  if not @fits(report.location) { return :doubted }
  :pasture(sighting) = report.location else return :noted
  if @confirmed is some(known) {
    return if known.head == sighting.head { :repeated } else { :recounted }
  }

  if report.is_stopped or sighting.pasture == @order.target() { :confirmed } else { :noted }
}

fn Move.take_in(edit self, report: Report) {
  spec before = old self
  spec outcome = before.verdict_on(report)
  spec counted = count_in(report.location)

  // News takes the place of earlier news, but only a count takes the place of a count.
  claim @stray_count
    == if counted is none {
      before.stray_count
    } else if outcome == :doubted {
      counted
    } else {
      none
    }

  claim if outcome == :doubted {
    self == Move { ..before, doubt: report.location, stray_count: @stray_count }
  } else if outcome == :noted {
    self == Move {
      ..before,
      news: report.location.place(),
      news_count: counted else before.news_count,
      doubt: @doubt,
      stray_count: @stray_count,
    }
  } else {
    counted is not none and @confirmed == counted and @news is none
  }

  // A report that fits clears up a doubt just when it denies that doubt's place.
  spec is_denied = before.doubt is some(doubt)
    and (report.denies == :place(doubt.place()) or report.denies == :any_place)
  claim if outcome != :doubted {
    @doubt == if is_denied { none } else { before.doubt }
  }

  // A correction doesn't erase the count before it.
  claim if before.confirmed is some(known) and outcome != :doubted and counted?.head != known.head {
    @earlier_counts == before.earlier_counts + [known.head]
  } else {
    @earlier_counts == before.earlier_counts
  }

  verdict = @verdict_on(report)
  if verdict is :doubted {
    @doubt = report.location
  } else {
    @news = if verdict is :noted { report.location.place() } else { none }
    if @doubt is some(doubt) and report.denies.covers(doubt.place()) { @doubt = none }
  }

  if report.location is :pasture(sighting) { @record_count(sighting, verdict) }
}

// What `take_in` makes of the move, so that `Day.hear` can claim all that it does.
spec fn after_report(move: Move, report: Report) -> Move {
  var after = copy move
  after.take_in(report)
  after
}

fn Move.record_count(edit self, count: Sighting, verdict: Verdict) {
  @stray_count = if verdict is :doubted { count } else { none }
  match verdict {
    :doubted | :repeated => {}
    :noted => @news_count = count
    :confirmed | :recounted => {
      if @confirmed is some(corrected) { @earlier_counts.push(corrected.head) }
      @confirmed = count
      @news_count = none
    }
  }
}

fn Move.fits(self, location: Location) -> Bool {
  known = @confirmed else return @order.route.has(location.place())
  location is :pasture(sighting) and sighting.pasture == known.pasture
}

fn Denial.covers(self, place: PlaceId) -> Bool {
  match self {
    :nothing => false
    :place(denied) => denied == place
    :any_place => true
  }
}

spec fn is_on_open_route(move: Move, place: PlaceId) -> Bool {
  move.confirmed is none and move.order.route.has(place)
}

spec fn count_in(location: Location) -> Sighting? {
  if location is :pasture(seen) { seen } else { none }
}
