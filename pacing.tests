test "a short pause doesn't cancel a longer one, whichever comes first" {
  var pacer = stated_rate(5, 1s)
  (first, second) = each((1m, 1s), (1s, 1m), (1m, 0s), (1m, -1h))
  pacer.pause(first)
  pacer.pause(second)
  expect pacer.begin() == :wait(1m)
}
