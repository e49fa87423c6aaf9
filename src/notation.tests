fn spelled(notation: Notation, reading: Int) -> List<u8> {
  var out = List<u8>()
  notation.write(reading, edit out)
  out
}

test "readings, worked by hand" {
  eighths = Notation { places: 3, min_places: 1, step: 125 }
  expect [7, 8, 0, -1].map(reading => spelled(eighths, reading)).join(" ")
    == "0.875 1.0 0.0 -0.125".bytes
  expect spelled(Notation { places: 2, min_places: 2 }, 705) == "7.05".bytes
  expect spelled(Notation { places: 2 }, 700) == "7".bytes
  expect eighths.read("0.875") == 7
  expect eighths.read(each("1", "1.00", "0.8", "0.8750")) is none
}

test "quotes and a decimal comma are part of the spelling" {
  quoted = Notation { places: 2, spelling: Spelling { is_quoted: true, has_comma: true } }
  expect spelled(quoted, -750) == `"-7,5"`.bytes and quoted.read(`"-7,5"`) == -750
  expect quoted.read(each("7,5", `"7.5"`, `"7,5`, `7,5"`, `""`, `"`, `""7""`)) is none
}

test "an unusual spelling isn't a reading" {
  cell = each("", "-", "-0", "-0.0", "007", "+7", "7.", ".7", "7.1.1", " 7", "1e3", "NaN")
  expect Notation { places: 2 }.read(cell) is none
}

test "the longest numbers" {
  expect Notation {}.read("-999999999999999999") == -999_999_999_999_999_999
  expect Notation {}.read("1000000000000000000") is none
  expect Notation { places: 17 }.read("100") is none
  expect spelled(Notation { step: 2 }, Int.max_value()) fails TooLarge {}
  expect spelled(Notation {}, Int.min_value()) fails TooLarge {}
}

test "every short cell that's read is spelled the same way again" {
  places = each(0..3)
  notation = Notation { places, min_places: each(0..=places), step: each(1, 5) }
  for size in 0..=6 {
    for n in 0..5.pow(size) {
      cell = List.filled_by(size, at => "-.015".bytes[n / 5.pow(at) % 5])
      if notation.read(cell) is some(reading) { expect spelled(notation, reading) == cell }
    }
  }
}

test "what's written reads back" (places: Places, dropped: Places, step: u8, reading: i32) {
  notation = Notation { places, min_places: max(places - dropped, 0), step: Int(step) + 1 }
  expect notation.read(spelled(notation, reading)) == Int(reading)
}
