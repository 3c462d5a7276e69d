// A row's three ranges make a block in space. This finds a gap that other rows' blocks leave in
// one.
import ./row { Span }

pub data Point { arrival: Int, departure: Int, day: Int }
pub data Block { arrivals: Span, departures: Span, days: Span }

pub fn Block.has(self, point: Point) -> Bool {
  @arrivals.has(point.arrival) and @departures.has(point.departure) and @days.has(point.day)
}

pub fn Block.overlaps(self, other: Block) -> Bool {
  @arrivals.overlaps(other.arrivals)
    and @departures.overlaps(other.departures)
    and @days.overlaps(other.days)
}

pub fn Block.is_within(self, other: Block) -> Bool {
  @arrivals.is_within(other.arrivals)
    and @departures.is_within(other.departures)
    and @days.is_within(other.days)
}

pub fn Block.common(self, other: Block) -> Block {
  require @overlaps(other)

  Block {
    arrivals: @arrivals.common(other.arrivals),
    departures: @departures.common(other.departures),
    days: @days.common(other.days),
  }
}

fn length(span: Span) -> Int { span.last - span.first + 1 }

fn Block.volume(self) -> Int { length(@arrivals) * length(@departures) * length(@days) }

// Unlike `volume`, this can't overflow.
spec fn point_count(block: Block) -> Int {
  claim result >= 1

  (block.arrivals.last - block.arrivals.first + 1)
    * (block.departures.last - block.departures.first + 1)
    * (block.days.last - block.days.first + 1)
}

// Cuts the span in two at an end of `cover`, which has some of it but not all.
fn cut(span: Span, cover: Span) -> (Span, Span) {
  require span.overlaps(cover) and not span.is_within(cover)

  start = if span.first < cover.first { cover.first } else { cover.last + 1 }
  (Span { first: span.first, last: start - 1 }, Span { first: start, last: span.last })
}

// Cuts the block in two along a face of `cover`, which has some of it but not all.
fn Block.cut_by(self, cover: Block) -> (Block, Block) {
  require @overlaps(cover) and not @is_within(cover)

  claim result.0.is_within(self) and result.1.is_within(self)
  claim point_count(result.0) + point_count(result.1) == point_count(self)
  claim every point: Point {
    if @has(point) { result.0.has(point) or result.1.has(point) }
  }

  if not @arrivals.is_within(cover.arrivals) {
    (low, high) = cut(@arrivals, cover.arrivals)
    (Block { ..self, arrivals: low }, Block { ..self, arrivals: high })
  } else if not @departures.is_within(cover.departures) {
    (low, high) = cut(@departures, cover.departures)
    (Block { ..self, departures: low }, Block { ..self, departures: high })
  } else {
    (low, high) = cut(@days, cover.days)
    (Block { ..self, days: low }, Block { ..self, days: high })
  }
}

// The most pieces that cutting a block again and again can make, counting the block itself.
spec fn most_pieces(block: Block) -> Int { 2 * point_count(block) - 1 }

pub spec fn is_in_any(point: Point, blocks: [Block]) -> Bool {
  any block in blocks { block.has(point) }
}

// Returns a part of the block that none of `covers` touches, or none if together they cover it all.
pub fn Block.find_gap(self, covers: [Block]) -> Block? {
  claim if result is some(gap) {
    gap.is_within(self) and every cover in covers { not cover.overlaps(gap) }
  }

  claim if result is none {
    every point: Point {
      if @has(point) { is_in_any(point, covers) }
    }
  }

  claim terminates

  var pending: List<Block> = [self]
  while pending.pop() is some(piece) {
    decreases pending.sum(part => most_pieces(part))
    invariant every part in pending { part.is_within(self) }
    invariant every point: Point {
      if @has(point) { is_in_any(point, covers) or is_in_any(point, pending) }
    }

    touching = covers.filter(cover => cover.overlaps(piece))

    // Starting with the largest keeps small covers from dicing up what a large one would remove.
    largest = touching.max_by(cover => cover.common(piece).volume()) else return piece
    if piece.is_within(largest) { continue }
    (low, high) = piece.cut_by(largest)
    pending.push(high)
    pending.push(low)
  }

  none
}
