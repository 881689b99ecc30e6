// The rules trust the library to say when a day begins, so this compares that with the local clock.

// Days on which some zone's clocks change at midnight, and the calendar's last.
const odd_days: List<Text> = [
  "2027-03-14", "2027-03-28", "2027-04-04", "2027-04-30", "2027-09-05", "2027-11-07", "9999-12-31",
]

test "in every zone, a date starts just as the clocks there first show it" {
  for name in tzdata.names() {
    zone = zone_named(name)
    for day in odd_days {
      date = Date.parse(day) else panic("that isn't a date")
      start = start_of(date, name)
      expect zone.to_local(start).date == date and zone.to_local(start - 1ms).date < date
    }
  }
}
