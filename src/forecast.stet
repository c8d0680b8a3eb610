// Turns a forecast's points into an outdoor temperature for each minute.
import json { Json }
import ./model { is_weather }
import ./refusal { Refusal }
import ./units { Celsius, Minute }

// Forecasts often come in steps of three hours, so an end point stands for that long beyond itself.
const max_reach_minutes = 180

pub data Point is Json { at: Moment, outdoor: Celsius }

fn Point.minute(self) -> Minute { units.minute_of(@at) }

// Returns the temperature for `count` minutes from `first`, on straight lines between the points,
// which may come in any order.
pub fn by_minute(forecast: [Point], first: Minute, count: Size) -> List<F64> {
  claim if succeeds {
    identical(result, temperatures(forecast, first, first + count))
  }

  claim if succeeds {
    every outdoor in result { is_weather(outdoor) }
  }

  // A forecast is refused exactly if it doesn't come within three hours of both ends.
  claim succeeds == covers(forecast, first, first + count)

  points = in_order(forecast)
  earliest = points.first() else fail Refusal.short_forecast
  latest = points.last() else fail Refusal.short_forecast
  if earliest.minute() - max_reach_minutes > first { fail Refusal.short_forecast }
  if latest.minute() + max_reach_minutes < first + count { fail Refusal.short_forecast }

  List.filled_by(count, offset => outdoor_at(points, first + offset))
}

fn in_order(forecast: [Point]) -> List<Point> {
  claim is_permutation(result, forecast) and is_in_order(result)

  forecast.sorted_by(point => point.at)
}

spec fn is_in_order(points: [Point]) -> Bool {
  every later in 0..points.size {
    every earlier in 0..later { points[earlier].at <= points[later].at }
  }
}

// The forecast's temperature for each minute from `first` up to `end`.
pub spec fn temperatures(forecast: [Point], first: Int, end: Int) -> [F64] {
  points = in_order(forecast)
  range_list(first, end).map(minute => outdoor_at(points, minute))
}

pub spec fn covers(forecast: [Point], first: Int, end: Int) -> Bool {
  (any point in forecast { point.minute() <= first + 180 })
    and (any point in forecast { point.minute() >= end - 180 })
}

fn outdoor_at(points: [Point], minute: Minute) -> F64 {
  require points.size > 0
  proved require is_in_order(points)

  claim is_weather(result)

  // The ends stay level.
  claim if minute < points[0].minute() { identical(result, points[0].outdoor) }
  claim if minute >= points[points.size - 1].minute() {
    identical(result, points[points.size - 1].outdoor)
  }

  // Any other minute is on the line between the points on either side of it.
  claim every i in 1..points.size {
    (from, to) = (points[i - 1], points[i])
    if from.minute() <= minute < to.minute() { identical(result, between(from, to, minute)) }
  }

  passed = points.partition_point(point => point.minute() <= minute)
  if passed == 0 { return points[0].outdoor }
  from = points[passed - 1]
  to = points.get(passed) else return from.outdoor
  between(from, to, minute)
}

fn between(from: Point, to: Point, minute: Minute) -> F64 {
  require from.minute() <= minute < to.minute()

  // Each point counts for more, the nearer it is.
  spec passed = F64(minute - from.minute()) / F64(to.minute() - from.minute())
  claim (result - ((1.0 - passed) * from.outdoor + passed * to.outdoor)).abs() <= 1e-9
  claim is_weather(result)

  share = F64(minute - from.minute()) / F64(to.minute() - from.minute())
  prove 0.0 <= share <= 1.001
  from.outdoor + (to.outdoor - from.outdoor) * share
}
