test "every time of day reads back" {
  time = TimeOfDay { quarter: each(0..=96) }
  expect TimeOfDay.read("{time}") == time
}

expect "{TimeOfDay { quarter: 33 }}" == "08:15"

test "a time is refused unless it's on a quarter hour of the day" {
  expect TimeOfDay.read(each("", "8:00", "08:10", "08:60", "24:15", "25:00", "+8:00", "0800"))
    is none
}

test "a span covers its start and not its end" {
  span = json.decode<Span>(`{"day":"tuesday","from":"08:00","to":"09:00"}`)
  expect [127, 128, 131, 132].map(slot => span.covers(slot)) == [false, true, true, false]
}

test "a span has to end after it starts" {
  end = each("08:00", "07:45")
  expect json.try_decode<Span>(`{"day":"monday","from":"08:00","to":"` + end + `"}`) is none
}
