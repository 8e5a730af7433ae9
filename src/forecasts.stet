// Forecasts a night from what it holds now, and from its matches' pickup: the rooms that they went
// on to gain, less those that they lost, from the same number of days out.
import ./curves { Curve }
import ./spread { Spread, median_of, nth_smallest }

pub type MinMatches = Int where it >= 1
pub type Percent = Int where 0 <= it <= 100

// `margin` is how far from the usual final count a night may be before it's weak or strong.
pub data Policy { min_matches: MinMatches, margin: Percent }

pub type Outlook = weak | normal | strong

// `low` and `high` follow from the worst and the best pickup, and `usual` is the matches' median
// final count.
pub data Forecast { likely: Int, low: Int, high: Int, usual: Int, outlook: Outlook }

// Whether `made` has the figures that README.md describes.
pub spec fn follows_from(
  made: Forecast,
  held: Int,
  days_left: Int,
  matches: [Curve],
  margin: Int,
) -> Bool {
  gains = gains_between(matches, days_left, 0)
  made.likely == likely_on(held, days_left, matches, 0)
    and made.low == max(held + nth_smallest(gains, 0), 0)
    and made.high == max(held + nth_smallest(gains, gains.size - 1), 0)
    and made.usual == median_of(matches.map(curve => on_day(curve, 0)))
    and (made.outlook is :weak) == (100 * (made.usual - made.likely) > margin * made.usual)
    and (made.outlook is :strong) == (100 * (made.likely - made.usual) > margin * made.usual)
}

// The likely count at `until` days out.
pub spec fn likely_on(held: Int, days_left: Int, matches: [Curve], until: Int) -> Int {
  max(held + median_of(gains_between(matches, days_left, until)), 0)
}

spec fn gains_between(matches: [Curve], from: Int, until: Int) -> [Int] {
  matches.map(curve => on_day(curve, until) - on_day(curve, from))
}

spec fn on_day(curve: [Int], days_left: Int) -> Int { curve.get(days_left) else 0 }

pub fn forecast(held: Int, days_left: Size, matches: [Curve], policy: Policy) -> Forecast? {
  require every curve in matches { days_left < curve.size }
  claim (result is none) == (matches.size < policy.min_matches)
  claim if result is some(made) { 0 <= made.low <= made.likely <= made.high }
  claim if result is some(made) { follows_from(made, held, days_left, matches, policy.margin) }

  if matches.size < policy.min_matches { return none }

  pickup = pickups(matches, days_left, 0)
  usual = Spread.of(matches.map(curve => curve[0])).median
  likely = after_pickup(held, pickup.median)
  Forecast {
    likely,
    low: after_pickup(held, pickup.low),
    high: after_pickup(held, pickup.high),
    usual,
    outlook: outlook(likely, usual, policy.margin),
  }
}

// The likely rest of the curve, from the final count back to the `held` of today.
pub fn likely_path(held: Int, days_left: Size, matches: [Curve]) -> Curve {
  require matches.size > 0, every curve in matches { days_left < curve.size }
  claim result.size == days_left + 1 and result[days_left] == max(held, 0)
  claim every until, rooms in result { rooms == likely_on(held, days_left, matches, until) }

  List.filled_by(
    days_left + 1,
    until => after_pickup(held, pickups(matches, days_left, until).median),
  )
}

fn pickups(matches: [Curve], from: Int, until: Int) -> Spread {
  Spread.of(matches.map(curve => curve[until] - curve[from]))
}

// The matches may have lost more rooms than this night has to lose.
fn after_pickup(held: Int, pickup: Int) -> Int { max(held + pickup, 0) }

fn outlook(likely: Int, usual: Int, margin: Percent) -> Outlook {
  if likely * 100 < usual * (100 - margin) { return :weak }
  if likely * 100 > usual * (100 + margin) { :strong } else { :normal }
}

pub proof fn selling_less_never_looks_safer(
  less: Int,
  more: Int,
  days_left: Size,
  matches: [Curve],
  policy: Policy,
) {
  require less <= more, every curve in matches { days_left < curve.size }
  claim if forecast(less, days_left, matches, policy) is some(worse)
      and forecast(more, days_left, matches, policy) is some(better) {
    worse.likely <= better.likely and Int(worse.outlook) <= Int(better.outlook)
  }
}
