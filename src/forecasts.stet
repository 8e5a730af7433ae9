// Forecasts a night from what it holds now, and from its matches' pickup: the rooms that they went
// on to gain, less those that they lost, from the same number of days out.
import ./curves { Curve }
import ./sizes { RoomsForSale }
import ./spread { Spread, median_of, nth_smallest }

pub type MinMatches = Int where it >= 1
pub type Percent = Int where 0 <= it <= 100

// `margin` is how far from the usual final count a night may be before it's weak or strong.
pub data Policy { min_matches: MinMatches, margin: Percent }

// These run from the worst to the best.
pub type Outlook = weak | normal | strong | sell_out

// `low` and `high` follow from the worst and the best pickup, and `usual` is the matches' median
// final count. Each is capped at the night's size, if that's known.
pub data Forecast { likely: Int, low: Int, high: Int, usual: Int, outlook: Outlook }

// Whether `made` has the figures that README.md describes.
pub spec fn follows_from(
  made: Forecast,
  held: Int,
  days_left: Int,
  matches: [Curve],
  margin: Int,
  size: Int?,
) -> Bool {
  gains = gains_between(matches, days_left, 0)
  is_full = size is some(rooms) and made.likely == rooms
  made.likely == at_most(size, likely_on(held, days_left, matches, 0))
    and made.low == at_most(size, max(held + nth_smallest(gains, 0), 0))
    and made.high == at_most(size, max(held + nth_smallest(gains, gains.size - 1), 0))
    and made.usual == at_most(size, median_of(matches.map(curve => on_day(curve, 0))))
    and (made.outlook is :sell_out) == is_full
    and (made.outlook is :weak) == (100 * (made.usual - made.likely) > margin * made.usual)
    and (made.outlook is :strong)
      == (not is_full and 100 * (made.likely - made.usual) > margin * made.usual)
}

// The likely count at `until` days out, if the hotel had no limit.
spec fn likely_on(held: Int, days_left: Int, matches: [Curve], until: Int) -> Int {
  max(held + median_of(gains_between(matches, days_left, until)), 0)
}

// Today's count is a fact and not a forecast, so it isn't capped.
pub spec fn path_on(held: Int, days_left: Int, matches: [Curve], size: Int?, until: Int) -> Int {
  likely = likely_on(held, days_left, matches, until)
  if until == days_left { likely } else { at_most(size, likely) }
}

spec fn at_most(size: Int?, count: Int) -> Int {
  if size is some(rooms) and count > rooms { rooms } else { count }
}

spec fn gains_between(matches: [Curve], from: Int, until: Int) -> [Int] {
  matches.map(curve => on_day(curve, until) - on_day(curve, from))
}

spec fn on_day(curve: [Int], days_left: Int) -> Int { curve.get(days_left) else 0 }

pub fn forecast(
  held: Int,
  days_left: Size,
  matches: [Curve],
  policy: Policy,
  size: RoomsForSale? = none,
) -> Forecast? {
  require every curve in matches { days_left < curve.size }
  claim (result is none) == (matches.size < policy.min_matches)
  claim if result is some(made) { 0 <= made.low <= made.likely <= made.high }
  claim if result is some(made) {
    follows_from(made, held, days_left, matches, policy.margin, size)
  }

  // No figure is above the size, and a night that's likely to be full is never called weak.
  claim if result is some(made) and size is some(rooms) {
    made.high <= rooms
      and made.usual <= rooms
      and (made.likely < rooms or made.outlook is :sell_out)
  }

  if matches.size < policy.min_matches { return none }

  pickup = pickups(matches, days_left, 0)
  usual = capped(Spread.of(matches.map(curve => curve[0])).median, size)
  likely = capped(after_pickup(held, pickup.median), size)
  Forecast {
    likely,
    low: capped(after_pickup(held, pickup.low), size),
    high: capped(after_pickup(held, pickup.high), size),
    usual,
    outlook: if size == likely { :sell_out } else { outlook(likely, usual, policy.margin) },
  }
}

// The likely rest of the curve, from the final count back to the `held` of today.
pub fn likely_path(
  held: Int,
  days_left: Size,
  matches: [Curve],
  size: RoomsForSale? = none,
) -> Curve {
  require matches.size > 0, every curve in matches { days_left < curve.size }
  claim result.size == days_left + 1 and result[days_left] == max(held, 0)
  claim every until, rooms in result { rooms == path_on(held, days_left, matches, size, until) }

  List.filled_by(days_left + 1, until => {
    likely = after_pickup(held, pickups(matches, days_left, until).median)
    if until < days_left { capped(likely, size) } else { likely }
  })
}

fn pickups(matches: [Curve], from: Int, until: Int) -> Spread {
  Spread.of(matches.map(curve => curve[until] - curve[from]))
}

// The matches may have lost more rooms than this night has to lose.
fn after_pickup(held: Int, pickup: Int) -> Int { max(held + pickup, 0) }

fn capped(count: Int, size: RoomsForSale?) -> Int { min(count, size else count) }

fn outlook(likely: Int, usual: Int, margin: Percent) -> Outlook {
  if likely * 100 < usual * (100 - margin) { return :weak }
  if likely * 100 > usual * (100 + margin) { :strong } else { :normal }
}
