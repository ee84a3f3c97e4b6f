part of summary

proof fn thresholds_count_depths(forecasts: [Forecast], percent: Yield) {
  require every it in forecasts { it.lowest_yield() returns _ }
  claim forecasts.filter_map(it => it.lowest_yield()).count(it => it <= percent)
    == deep_enough(forecasts, percent)

  if forecasts.last() is some(last) {
    thresholds_count_depths(forecasts[..forecasts.size - 1], percent)
    prove last.is_enough_at(percent) == (last.lowest_yield() is some(lowest) and lowest <= percent)
  }
}
