part of forecast

// A run that gives less never makes a sample deeper.
pub proof fn less_yield_is_never_deeper(it: Forecast, lower: Yield, higher: Yield) {
  require lower <= higher
  claim it.depth_at(lower) <= it.depth_at(higher)
}

proof fn promised_within_share(forecasts: [Forecast], output: Int, total: i128, percent: Yield) {
  require every it in forecasts { it.output == output and it.total == total }
  claim bases_promised(forecasts, percent) * total
    <= output * percent * forecasts.sum(it => it.amount)

  if forecasts.size > 0 {
    promised_within_share(forecasts[..forecasts.size - 1], output, total, percent)
  }
}
