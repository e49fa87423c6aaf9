import ./notation { Role }
import ./spelling { Form }

fn clock_for(cell: Str, places: Int, min_places: Int) -> Notation {
  Notation { places, min_places, spelling: Spelling.of(cell, true), role: :clock }
}

fn spelled(clock: Notation, moment: Time) -> List<u8> {
  var out = List<u8>()
  write(clock, moment, edit out)
  out
}

test "dated times, worked by hand" {
  (cell, places, min_places, ticks, zone) = each(
    ("1970-01-01T00:00:00", 0, 0, 0, 0),
    ("2026-03-02T06:00:00.100Z", 3, 3, 1_772_431_200_100, 0),
    ("2026-03-02 06:00:00,1+01:00", 3, 0, 1_772_431_200_100, 61),
    ("2026-03-02 06:00:00+00:00", 3, 0, 1_772_431_200_000, 1),
    ("2000-02-29T00:00:00.0-00:00", 2, 1, 95_178_240_000, 1441),
    (`"2200-12-31T23:59:59.999999999-23:59"`, 9, 9, 7_289_654_399_999_999_999, 2880),
  )

  clock = clock_for(cell, places, min_places)
  expect read(clock, cell) == Time { ticks, zone }
    and spelled(clock, Time { ticks, zone }) == cell.bytes
}

test "a time that never was, or that's out of range or spelled otherwise, isn't read" {
  usual = "2026-03-02T06:00:00.100+01:00"
  (from, to) = each(
    ("03-02", "02-30"),
    ("03-02", "02-29"),
    ("2026-03-02", "2100-02-29"),
    ("03-02", "04-31"),
    ("03-02", "13-02"),
    ("03-02", "00-02"),
    ("03-02", "03-00"),
    ("2026", "1969"),
    ("2026", "2201"),
    ("T06", "T24"),
    ("06:00", "06:60"),
    ("00.1", "60.1"),
    ("+01", "+24"),
    ("+01:00", "+01:60"),
    ("T", " "),
    ("T", "t"),
    (".", ","),
    (".100", ".1"),
    (".100", ".1000"),
    (".100", ""),
    (".100", "."),
    ("+01:00", ""),
    ("+01:00", "z"),
    ("+01:00", "+0100"),
    ("+01:00", "+01"),
  )

  expect read(clock_for(usual, 3, 3), usual.replace(from, to)) is none
}

test "every day is spelled as the standard library spells it, and reads back" {
  clock = clock_for("2026-03-02T06:00:00.100Z", 3, 3)
  for day in 0..end_seconds / day_seconds {
    ticks = day * day_seconds * 1000 + day * 7_654_321 % (day_seconds * 1000)
    cell = time.format_ms(Moment.from_ms(ticks))
    expect spelled(clock, Time { ticks }) == cell.bytes and read(clock, cell) == Time { ticks }
  }
}

test "whatever is read is spelled the same way again, with any one byte changed or left out" {
  usual = each(`"2028-02-29 23:59:59,25-09:30"`, "2026-10-31T10:00:00Z", "1772431200.123456789")
  clock = Notation { ..clock_for(usual, 2, 0), role: :fine_clock }
  expect read(clock, usual) is not none
  for at in 0..usual.size {
    for byte in 0..=256 {
      middle: List<u8> = if byte == 256 { [] } else { [u8(byte)] }
      cell = concat([usual.bytes[..at], middle, usual.bytes[at + 1..]])
      if read(clock, cell) is some(moment) { expect spelled(clock, moment) == cell }
    }
  }
}

test "a time that a forger made up isn't spelled" {
  clock = Notation { spelling: Spelling { form: Form.t_date }, role: :clock }
  expect spelled(clock, Time { ticks: each(-1, end_seconds, Int.max_value()) }) fails TooLarge {}
}

test "a time is the reading that its cell would be, on any step and on each side of 19 digits" {
  places = each(0, 3, 9)
  clock = Notation {
    places,
    min_places: each(0, places),
    step: each(1, 5, 100, 10.pow(17)),
    spelling: Spelling { form: each(Form.number, Form.t_date) },
    role: each(Role.clock, Role.fine_clock),
  }

  for near in [0, 1_772_431_200, 10.pow(18) - 1000, 1_772_431_200 * 10.pow(9)] {
    for more in [0, 1, 5, 10, 100, 999, 1000, 1001, 1005, 1010, 10.pow(6), 10.pow(9)] {
      moment = Time { ticks: near + more }
      cell = spelled(clock, moment) catch _ { continue }
      expect as_reading(clock, moment) == clock.read(cell)
    }
  }
}
