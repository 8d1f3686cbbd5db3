import time

fn at(text: Str) -> Moment {
  time.parse(text) else panic("the test's time is well formed")
}

test "a time is plausible from 2000 until five minutes from now" {
  now = at("2027-03-01T09:00:00Z")
  expect is_plausible(at("2000-01-01T00:00:00Z"), now)
  expect is_plausible(at("2027-03-01T09:05:00Z"), now)
  expect not is_plausible(at("1999-12-31T23:59:59Z"), now)
  expect not is_plausible(at("2027-03-01T09:05:01Z"), now)
}
