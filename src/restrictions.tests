import tzdata

fn new_york() -> Zone { tzdata.load("America/New_York") else panic("that's a zone") }

fn moment(text: Str) -> Moment { time.parse(text) else panic("{text} isn't a time") }

fn sign(days: Str, from: Str, to: Str) -> Restriction {
  json.decode_strict<Restriction>(
    "\{\"days\":{json.encode(days.words().list())},\"from\":\"{from}\",\"to\":\"{to}\"}"
  )
}

fn permits(restriction: Restriction, first: Str, length: Duration = 0s) -> Bool {
  permits_stopping([restriction], new_york(), moment(first), moment(first) + length)
}

// January 4, 2027 is a Monday.
test "a restriction includes its start and not its end, by the local clock" {
  rush = sign("mon tue", "07:00", "09:00")
  expect permits(rush, "2027-01-04T06:59:59-05:00")
  expect not permits(rush, "2027-01-04T07:00:00-05:00")
  expect not permits(rush, "2027-01-05T08:59:59-05:00")
  expect permits(rush, "2027-01-05T09:00:00-05:00")
  expect permits(rush, "2027-01-06T08:00:00-05:00")
  expect not permits(rush, "2027-07-05T07:00:00-04:00")
}

test "a restriction that begins, ends or lies within the time counts" {
  brief = sign("mon", "07:00", "07:01")
  expect permits(brief, "2027-01-04T06:58:00-05:00", 119s)
  expect not permits(brief, "2027-01-04T06:58:00-05:00", each(120s, 10m, 1000h))
  expect not permits(brief, "2027-01-04T07:00:59-05:00", 10m)
}

test "a restriction runs overnight, even from Sunday into Monday" {
  night = sign("sun", "22:00", "06:00")
  expect permits(night, "2027-01-03T05:00:00-05:00")
  expect not permits(night, "2027-01-04T05:59:59-05:00")
  expect permits(night, "2027-01-04T06:00:00-05:00", 24h)
}

test "midnight to midnight is the whole day" {
  saturday = sign("sat", "00:00", "00:00")
  expect not permits(saturday, each("2027-01-09T00:00:00-05:00", "2027-01-09T23:59:59-05:00"))
  expect permits(saturday, each("2027-01-08T23:59:59-05:00", "2027-01-10T00:00:00-05:00"))
}

test "the clocks may jump over a restriction, into one, or back into one" {
  expect permits(sign("sun", "02:10", "02:50"), "2027-03-14T01:59:00-05:00", 5m)
  expect not permits(sign("sun", "02:30", "04:00"), "2027-03-14T01:59:00-05:00", 1m)
  expect not permits(sign("sun", "01:00", "01:01"), "2027-11-07T01:59:00-04:00", 5m)
  expect permits(sign("sun", "02:00", "03:00"), "2027-11-07T01:59:00-04:00", 5m)
}

test "weekdays are right long ago and far ahead" {
  noon = each("1969-07-20T17:00:00Z", "2400-01-02T17:00:00Z", "9999-12-26T17:00:00Z")
  expect not permits(sign("sun", "00:00", "00:00"), noon)
  expect permits(sign("mon tue wed thu fri sat", "00:00", "00:00"), noon)
}

test "a restriction needs real days and times" {
  expect sign("", "07:00", "09:00") fails json.Error { .. }
  expect sign("monday", "07:00", "09:00") fails json.Error { .. }
  expect sign("mon", "07:00", "25:00") fails json.Error { .. }
}
