import ./helpers { minute, period }

test "periods join if they're within the gap, in any order" {
  periods = [
    period(minute(61), minute(70)),
    period(minute(40), minute(50)),
    period(minute(5), minute(10)),
    period(minute(0), minute(30)),
  ]
  expect join(periods, 10m) == [period(minute(0), minute(50)), period(minute(61), minute(70))]
}

test "there's no free moment between periods that touch" {
  timeline = Timeline.new([period(minute(0), minute(10) - 1us), period(minute(10), minute(20))])
  expect timeline.first_free(period(minute(5), minute(60))) == minute(20) + 1us
  expect timeline.first_free(period(minute(5), minute(20))) is none
  expect timeline.first_free(period(minute(-1), minute(20))) == minute(-1)
  expect Timeline.new([]).first_free(period(minute(5), minute(5))) == minute(5)
}
