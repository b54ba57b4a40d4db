import ./helpers { minute }

fn minutes(first: Int, last: Int) -> Period { Period { first: minute(first), last: minute(last) } }

test "periods join if they're within the gap, in any order" {
  periods = [minutes(61, 70), minutes(40, 50), minutes(5, 10), minutes(0, 30)]
  expect join(periods, 10m) == [minutes(0, 50), minutes(61, 70)]
}

test "there's no free moment between periods that touch" {
  timeline = Timeline.new([Period { first: minute(0), last: minute(10) - 1us }, minutes(10, 20)])
  expect timeline.first_free(minutes(5, 60)) == minute(20) + 1us
  expect timeline.first_free(minutes(5, 20)) is none
  expect timeline.first_free(minutes(-1, 20)) == minute(-1)
  expect Timeline.new([]).first_free(minutes(5, 5)) == minute(5)
}
