// One move, and what a report on it changes.
part of day

pub data Move {
  order: Order,
  // The gate from each place of the route to the next. These aren't saved, since a replay finds the
  // same ones open.
  gates: List<GateId>,
  sent: Minute,
  // Where the herd was last heard of on the way, until the move is confirmed.
  news: PlaceId? = none,
  // The latest count in that news. News from a lane leaves it, so that it can't hide a loss.
  news_count: Sighting? = none,
  confirmed: Sighting? = none,
  // Counts that a later one corrected, oldest first.
  earlier_counts: List<Head> = [],
  // The latest location that didn't fit this move, until a report that fits denies it.
  doubt: Location? = none,
  // The move's latest count, if its report didn't fit. Only another count replaces it.
  stray_count: Sighting? = none,
}

pub fn Move.is_open(self) -> Bool { @confirmed is none }

pub fn Move.needs_report(self) -> Bool { @is_open() or @doubt is not none }

pub fn Move.uses(self, passage: Passage) -> Bool {
  match passage {
    :gate(id) => @gates.has(id)
    :lane(id) => @order.route.has(id)
  }
}

// When the move is expected to end.
pub fn Move.due(self, farm: Farm) -> Int { @sent + farm.minutes_along(@order.route) }

// A report at any time in the minute that the move is due is on time.
pub fn Move.is_overdue(self, farm: Farm, now: Minute) -> Bool { @is_open() and now > @due(farm) }

pub type Verdict = noted | confirmed | recounted | repeated | doubted

fn Move.fits(self, location: Location) -> Bool {
  known = @confirmed else return @order.route.has(location.place())
  location is :pasture(sighting) and sighting.pasture == known.pasture
}

fn Denial.covers(self, place: PlaceId) -> Bool {
  match self {
    :nothing => false
    :place(denied) => denied == place
    :any_place => true
  }
}
