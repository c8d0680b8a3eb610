fn point(minute: Int, outdoor: Celsius) -> Point {
  Point { at: Moment.from_seconds(minute * 60), outdoor }
}

test "points are joined by lines in order of time, and the ends stay level" {
  expect by_minute([point(5, 8.0), point(1, 0.0)], 0, 7) == [0.0, 0.0, 2.0, 4.0, 6.0, 8.0, 8.0]
}

test "two points in one minute make a step" {
  points = [point(0, 0.0), point(2, 2.0), point(2, 6.0), point(4, 8.0)]
  expect by_minute(points, 0, 5) == [0.0, 1.0, 6.0, 7.0, 8.0]
}

test "a forecast has to come within three hours of both ends" {
  expect by_minute([point(180, 1.0)], 0, 360) succeeds
  expect by_minute([point(181, 1.0)], 0, 360) fails :short_forecast
  expect by_minute([point(180, 1.0)], 0, 361) fails :short_forecast
  expect by_minute([], 0, 1) fails :short_forecast
}

test "two points are joined however far apart they are" {
  expect by_minute([point(-200_000, 20.0), point(200_000, 0.0)], 0, 1) == [10.0]
}
