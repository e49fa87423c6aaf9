import server/scenarios { read_file, start_command }
import ../logs

test "Ctrl-C keeps the log until the moment of its removal" with scenarios {
  var removal = 0, too_late = List<Int>()
  at_each_file_operation((edit pause) => {
    packing = start_command("pack a.csv a.trk --remove")
    (_, was_there) = pause.during(
      () => packing.wait_for_exit(2m),
      () => {
        packing.signal(:int)
        io.exists("a.csv")
      },
    )

    if was_there != true { return }
    removal = pause.operation  // It's the last one that finds the log there.
    if read_file("a.csv") != log {
      expect packing.stderr() == removed(log).stderr and io.read("a.trk") == logs.packed(log)
      too_late.push(pause.operation)
    }
  })

  // Those are two to look for a writer, one to look at the name, and the removal.
  expect too_late == List.filled_by(4, n => removal - 3 + n)
}
