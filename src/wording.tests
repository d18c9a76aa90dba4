test "at any speed, the cars an hour are right to the nearest tenth" (cycle: Cycle) {
  figure = line_speed(cycle)
    .trim_prefix("a car every {cycle} s, ")
    .trim_suffix(" an hour")
    .replace(".", "")
  expect figure.to_int() is some(tenths) and 2 * (tenths * cycle - 36_000).abs() <= cycle
}
