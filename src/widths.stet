// Estimates the slack's width in each region, from the latest reversals there.
import json { Json }
import ./units { Distance, Span }

pub type Widths {
  regions: List<Region>,
  // The user's figure, which is the estimate everywhere until a reversal is measured.
  pub readonly given: Distance?,
}

pub Widths is Json

// The latest samples, oldest first. The median of three ignores one bad reading, and follows a real
// change after two reversals. They aren't a List, since every request copies every region.
type Region =
  | unmeasured
  | one(Distance)
  | two(Distance, Distance)
  | three(Distance, Distance, Distance)

pub fn Widths.new(region_count: Size, given: Distance? = none) -> Widths {
  claim result.region_count() == region_count

  Widths { regions: List.filled(region_count, Region.unmeasured), given }
}

pub fn Widths.region_count(self) -> Size { @regions.size }

// Returns none if nothing has been measured in this region.
pub fn Widths.measured_in(self, region: Size) -> Distance? {
  require region < @region_count()

  @regions[region].median()
}

// A region that has no reversals of its own borrows from the nearest one that has.
pub fn Widths.estimate_for(self, region: Size) -> Distance? {
  require region < @region_count()

  claim if @measured_in(region) is some(width) { result == width }
  claim every width: Distance {
    if @is_everywhere(width) { result == width }
  }

  claim if @has_only(@given) { result == @given }
  claim (result else 0) <= @widest()

  for away in 0..@regions.size {
    if region >= away and @measured_in(region - away) is some(width) { return width }
    if region + away < @regions.size and @measured_in(region + away) is some(width) { return width }
  }

  @given
}

// Whether this width was given or measured, and no region has an estimate of its own that differs.
pub spec fn Widths.is_everywhere(self, width: Distance) -> Bool {
  (@given == width or any i in 0..@regions.size { @regions[i].median() == width })
    and every i in 0..@regions.size { (@regions[i].median() else width) == width }
}

// Whether it has this figure, and no reversal.
pub spec fn Widths.has_only(self, given: Distance?) -> Bool {
  @given == given and every i in 0..@regions.size { @regions[i] is :unmeasured }
}

// The largest estimate of any region, or 0 if there's none.
pub fn Widths.widest(self) -> Distance {
  claim every i in 0..@regions.size { (@regions[i].median() else 0) <= result }
  claim if @has_only(@given) { result == (@given else 0) }

  @regions.filter_map(region => region.median()).max() else @given else 0
}

// The largest width that has been measured in any region but these, or 0 if there's none.
pub fn Widths.widest_outside(self, first: Size?, second: Size?) -> Distance {
  claim result <= @widest()

  var widest: Distance = 0
  for at, region in @regions {
    if first != at and second != at { widest = max(widest, region.median() else 0) }
  }

  widest
}

// A reversal showed that the width is within `seen`. That's a single number, unless the reversal
// took several moves and some of them may have stuck.
pub fn Widths.note_reversal(edit self, region: Size, seen: Span, noise: Distance = 0) {
  require region < @region_count()

  claim @region_count() == (old self).region_count()

  // A reversal that agrees with the estimate never changes it.
  claim if seen.least == seen.most and (old self).is_everywhere(seen.most) {
    @is_everywhere(seen.most)
  }

  // If the estimate is just what it would be had they all stuck, they probably did. Otherwise the
  // upper bound is the one to keep: too much compensation crosses the slack in one move, which
  // measures it exactly, while too little would leave the same doubt next time.
  have_stuck = @estimate_for(region) is some(known) and (known - seen.least).abs() <= 2 * noise
  width = if have_stuck { seen.least } else { seen.most }
  @regions[region].add(width)
  @given = none
}

// Replaces whatever has been measured in a region.
pub fn Widths.set(edit self, region: Size, width: Distance) {
  require region < @region_count()

  claim @region_count() == (old self).region_count()
  claim @measured_in(region) == width

  @regions[region] = :one(width)
}

fn Region.add(edit self, width: Distance) {
  claim if ((old self).median() else width) == width { @median() == width }

  self = match self {
    :unmeasured => :one(width)
    :one(a) => :two(a, width)
    :two(a, b) | :three(_, a, b) => :three(a, b, width)
  }
}

// Of two samples this picks the smaller, since falling short is easier to correct than going past.
fn Region.median(self) -> Distance? {
  match self {
    :unmeasured => none
    :one(a) => a
    :two(a, b) => min(a, b)
    :three(a, b, c) => c.clamp(min(a, b), max(a, b))
  }
}
