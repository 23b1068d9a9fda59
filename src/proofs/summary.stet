// Picking the hot readings out of one long list gives the same totals as going a day at a time.
part of summary

proof fn hot_readings_by_day(logs: [DayLog], warning: Celsius) {
  spec hot =
    logs.flat_map(log => log.temperatures.filter_map(each => each)).filter(each => each > warning)
  claim hot.size == hot_days(logs, warning)
  claim hot.sum(each => each - warning).units == total_excess(logs, warning)

  if logs.last() is some(log) {
    hot_readings_by_day(logs[..logs.size - 1], warning)
    hot_readings(log.temperatures, warning)
  }
}

proof fn hot_readings(readings: [Celsius?], warning: Celsius) {
  spec hot = readings.filter_map(each => each).filter(each => each > warning)
  claim hot.size == readings.count(each => excess(each, warning) > 0)
  claim hot.sum(each => each - warning).units == readings.sum(each => excess(each, warning))

  if readings.size > 0 { hot_readings(readings[..readings.size - 1], warning) }
}

proof fn readings_by_day(logs: [DayLog]) {
  spec readings = logs.flat_map(log => log.temperatures.filter_map(each => each))
  claim every reading: Celsius {
    readings.has(reading) == logs.any(log => log.temperatures.has(some(reading)))
  }

  if logs.size > 0 { readings_by_day(logs[..logs.size - 1]) }
}
