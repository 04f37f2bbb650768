// The times are in UTC.
fn weekend_in(place: Str, first_day: Weekday, day: Str) -> Text? {
  calendar = Calendar { zone: tzdata.load(place) else panic("a real zone"), first_day }
  weekend = try calendar.weekend(Date.parse(day) else panic("a real date"))
  "{zone.format("%F %R", weekend.starts)} to {zone.format("%F %R", weekend.ends)}"
}

test "a weekend runs from local midnight to local midnight, even if the clocks change" {
  expect weekend_in("UTC", :saturday, "2027-03-06") == "2027-03-06 00:00 to 2027-03-08 00:00"
  expect weekend_in("America/Los_Angeles", :saturday, "2027-03-13")
    == "2027-03-13 08:00 to 2027-03-15 07:00"
  expect weekend_in("Asia/Riyadh", :friday, "2027-03-05") == "2027-03-04 21:00 to 2027-03-06 21:00"
}

test "no weekend begins on another day, or ends after the year 9999" {
  expect weekend_in("UTC", :saturday, each("2027-03-05", "2027-03-07")) is none
  expect weekend_in("UTC", :friday, "9999-12-31") is none
}
