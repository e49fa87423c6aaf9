import random
import ./logs { rising_by }
import ./plain

test "predictors that no stretch uses are left out, and the rest keep their stretches" {
  log = [0, 3, 6, 9, 10, 11, 12, 13].map(level => "{level},{level},{level}\n").join("")
  predictors = [rising_by(7), rising_by(1), rising_by(5), rising_by(3)]
  archive = plain.archive_of(log, logs.wild_layout(), predictors)
  expect archive.predictors.map(kept => kept.channels[0].formula.bias) == [3, 1]
  expect archive.blocks[0].stretches
    == [Stretch { start: 0, end: 4, predictor: 0 }, Stretch { start: 4, end: 8, predictor: 1 }]
  expect plain.log_of(archive) == log.bytes
}

test "a log with no rows has no predictors" {
  log = each("", "not a row")
  archive = plain.archive_of(log, logs.wild_layout(), [rising_by(0)])
  expect archive.predictors.is_empty() and plain.log_of(archive) == log.bytes
}

test "a log comes back wherever its blocks end, even inside a line" (seed: Int, size: u8) {
  var rng = random.new(seed)
  log = logs.wild(edit rng, 30)
  predictors = List.filled_by(4, _ => logs.wild_predictor(edit rng))
  expect plain.log_of(plain.archive_of(log, logs.wild_layout(), predictors, Int(size) + 1)) == log
}
