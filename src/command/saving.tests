import server/scenarios {
  CommandResult, check_all_or_nothing, check_concurrent, read_file, read_file_bytes, run_command,
  start_command, wait, write_file,
}
import ../logs

test "a file is replaced only by --force, and never by its own output" with scenarios {
  with_tool(() => {
    command = each("pack", "unpack")
    write_file("a.trk", logs.packed(log))
    expect run_command("{command} a.trk old.csv")
      == refused(2, "the output already exists; add --force to replace it")
    expect run_command("{command} a.csv ./a.csv --force")
      == refused(2, "the output is the same file as the input")
    expect read_file("a.csv") == log and read_file("old.csv") == "1,2\n"
    expect run_command("unpack a.trk old.csv --force").exit_code == 0
      and read_file("old.csv") == log
  })
}

test "a file that appears while pack waits for its input isn't replaced" with scenarios {
  with_tool(() => {
    slow = start_command("pack - a.trk")
    slow.type_text("1,2\n")
    wait(1s)
    expect run_command("pack a.csv a.trk").exit_code == 0
    slow.close_input()
    expect slow.wait_for_exit(1m) == 2
    expect slow.stderr() == "truckpack: the output already exists; add --force to replace it\n"
    expect read_file_bytes("a.trk") == logs.packed(log)
  })
}

test "without --force, nothing is replaced, whenever it appears" with scenarios {
  command = each("pack a.csv new", "unpack a.trk new")
  at_each_file_operation((edit pause) => {
    write_file("a.trk", logs.packed(log))
    (result, was_free) = pause.during(
      () => run_command(command),
      () => {
        is_free = read_file_bytes("new") is none
        if is_free { write_file("new", "someone else's") }
        is_free
      },
    )

    if was_free == true {
      expect result == refused(2, "the output already exists; add --force to replace it")
      expect read_file("new") == "someone else's"
    } else {
      expect result.exit_code == 0
    }
  })
}

test "an output in a missing folder, or that names one, isn't made" with scenarios {
  with_tool(() => {
    expect run_command("pack a.csv {each("new/", "new/.", "new/a.trk")}").exit_code == 2
    expect read_file_bytes("new") is none
  })
}

test "of two runs that write one new file, only one succeeds" with scenarios {
  with_tool(() => {
    write_file("a.trk", logs.packed(log))
    check_concurrent(each("pack a.csv new", "unpack a.trk new"), "pack old.csv new", busy: ["busy"])
  })
}

test "whatever fails, the output is the old file or the whole new one" with scenarios {
  with_tool(() => {
    write_file("a.trk", logs.packed(log))
    check_all_or_nothing("{each("pack a.csv", "unpack a.trk")} {each("old.csv -f", "new")}")
  })
}

test "a long file comes back, and a failure leaves the old output or the whole new one"
    with scenarios {
  with_tool(() => {
    write_file("long.csv", long_log())
    expect run_command("pack long.csv long.trk").exit_code == 0
      and read_file_bytes("long.trk") == logs.packed(long_log())
    expect run_command("unpack long.trk -") == CommandResult { stdout: long_log() }
    check_all_or_nothing(each("pack long.csv old.csv -f", "unpack long.trk old.csv -f"))
  })
}
