// Turns a forecast's points into an outdoor temperature for each minute.
import json { Json }
import ./refusal { Refusal }
import ./units { Celsius, Minute }

// Forecasts often come in steps of three hours, so an end point stands for that long beyond itself.
const max_reach_minutes = 180

pub data Point is Json { at: Moment, outdoor: Celsius }

fn Point.minute(self) -> Minute { units.minute_of(@at) }

// Returns the temperature for `count` minutes from `first`, on straight lines between the points,
// which may come in any order.
pub fn by_minute(forecast: [Point], first: Minute, count: Size) -> List<F64> {
  claim if succeeds { result.size == count }

  points = forecast.sorted_by(point => point.at)
  earliest = points.first() else fail Refusal.short_forecast
  latest = points.last() else fail Refusal.short_forecast
  if earliest.minute() - max_reach_minutes > first { fail Refusal.short_forecast }
  if latest.minute() + max_reach_minutes < first + count { fail Refusal.short_forecast }

  List.filled_by(count, offset => outdoor_at(points, first + offset))
}

fn outdoor_at(points: [Point], minute: Minute) -> F64 {
  require points.size > 0

  passed = points.partition_point(point => point.minute() <= minute)
  if passed == 0 { return points[0].outdoor }
  from = points[passed - 1]
  to = points.get(passed) else return from.outdoor
  share = F64(minute - from.minute()) / F64(to.minute() - from.minute())
  from.outdoor + (to.outdoor - from.outdoor) * share
}
