import ./drawn_journal { central }

fn times_on(date: Str, every_minutes: Minutes) -> List<Text> {
  day = time.Date.read(date) else panic("that's a date")
  due_on(day, every_minutes, central()).map(at => central().format("%H:%M %Z", at))
}

test "rounds count from local midnight" {
  expect times_on("2027-01-07", 500) == ["00:00 CST", "08:20 CST", "16:40 CST"]
}

test "a change of the clocks neither loses an hour nor shifts the day" {
  expect times_on("2027-03-14", 60).size == 23 and times_on("2027-11-07", 60).size == 25
  expect times_on("2027-03-14", 120)[..3] == ["00:00 CST", "03:00 CDT", "04:00 CDT"]
  expect times_on("2027-11-07", 60)[1..4] == ["01:00 CDT", "01:00 CST", "02:00 CST"]
}

test "the round after the day's last is at midnight" {
  last = time.parse("2027-01-07T23:00:00-06:00") else panic("that's a time")
  expect next_after(last, 60, central()) == last + 1h
  expect next_after(last - 1ms, 60, central()) == last
}

// Greenland's clocks go from 23:00 to midnight.
const nuuk = "<-02>2<-01>,M3.5.0/-1,M10.5.0/0"

test "a skipped time doesn't displace the next day's first round" {
  here = zone.parse_posix(nuuk) else panic("that's a zone")
  last = time.parse("2027-03-27T22:30:00-02:00") else panic("that's a time")
  expect next_after(last, 50, here) == last + 30m
}
