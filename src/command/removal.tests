import system { FakeDisk }
import server/scenarios {
  CommandResult, main_host, read_file, read_file_bytes, run_command, start_command, write_file,
}
import ../logs
import ../plain

fn kept(text: [u8], reason: Str) -> CommandResult {
  CommandResult {
    exit_code: 2,
    stderr: "{sizes_of(text)}\ntruckpack: the log wasn't removed: {reason}\n",
  }
}

test "--remove deletes a log once it's packed, and only pack has it" with scenarios {
  monday = [
    "time;speed_kmh;rpm",
    "2026-03-02 06:00:00,0;17,35;1596",
    "2026-03-02 06:00:00,1;17,38;",
    "2026-03-02 06:00:00,2;17,42;1603",
    "",
  ].join("\r\n")
  tuesday = "t,rpm\n0.1,600\n0.2,612\n"

  with_tool(() => {
    write_file("logs/monday.csv", monday)
    write_file("logs/tuesday.csv", tuesday)
    expect run_command("pack logs/monday.csv monday.trk --remove") == removed(monday)
    expect run_command("pack logs/monday.csv again.trk {each("", "--remove")}")
      == refused(2, "\"logs/monday.csv\": no such file or folder")
    for command in ["unpack monday.trk back.csv", "show monday.trk"] {
      expect run_command("{command} --remove") == refused(2, "unknown option --remove (see --help)")
    }

    expect run_command("unpack monday.trk -") == CommandResult { stdout: monday }
    expect run_command("pack logs/tuesday.csv tuesday.trk")
      == CommandResult { stderr: "{sizes_of(tuesday)}\n" }
    expect run_command("pack --remove logs/tuesday.csv tuesday.trk --force") == removed(tuesday)
    expect run_command("pack - piped.trk --remove", input: "t,rpm\n0.1,600\n")
      == refused(2, "with --remove, the log has to be a plain file")
    expect run_command("unpack piped.trk -") == refused(2, "\"piped.trk\": no such file or folder")
    expect io.list_names("logs").is_empty()
  })
}

test "--remove is in pack's help, and has no short form" with scenarios {
  with_tool(() => {
    expect run_command("pack --help").stdout.contains("\n  --remove     delete the log once")
    expect not run_command("unpack --help").stdout.contains("--remove")
    expect run_command("pack a.csv a.trk -r") == refused(2, "unknown option -r (see --help)")
  })
}

test "--remove takes just the name that's given, and makes the same file as without it"
    with scenarios {
  with_tool(() => {
    text = each("", log, long_log())
    write_file("logs/b.csv", text)
    file_details.chmod("logs/b.csv", each(0o644, 0o440, 0o400))
    file_details.make_hard_link("logs/b.csv", "logs/other.csv")
    file_details.make_symlink("logs", "link")
    expect run_command("pack logs/b.csv plain.trk").exit_code == 0
    names = io.list_names(".") + ["b.trk"]
    expect run_command("pack {each("logs", "link")}/b.csv b.trk --remove") == removed(text)
    expect io.list_names(".") == names.sorted()
    expect io.list_names("logs") == ["other.csv"] and io.read("logs/other.csv") == text.bytes
    expect io.read("b.trk") == io.read("plain.trk") and mode_of("b.trk") == mode_of("plain.trk")
  })
}

test "a log with a stray longitude is removed, and comes back" with scenarios {
  with_tool(() => {
    text = eastward(40, -3000, 4)
    write_file("east.csv", text)
    expect run_command("pack east.csv east.trk --remove") == removed(text)
    expect run_command("unpack east.trk -") == CommandResult { stdout: text }
  })
}

// What's refused or can't be removed.

test "--remove writes and deletes nothing unless the log is a plain file" with scenarios {
  with_tool(() => {
    file_details.make_symlink("a.csv", "link")
    file_details.make_symlink("nothing", "broken")
    file_details.make_pipe("pipe", 0o600)
    io.make_folders("folder")
    names = io.list_names(".")
    input = each("-", "link", "link/", "broken", "pipe", "folder", "/dev/null")
    expect run_command("pack {input} {each("new", "old.csv -f", "-")} --remove")
      == refused(2, "with --remove, the log has to be a plain file")
    expect io.list_names(".") == names
    expect read_file("a.csv") == log and read_file("old.csv") == "1,2\n"
  })
}

test "--remove keeps a log whose output is refused" with scenarios {
  with_tool(() => {
    file_details.make_hard_link("a.csv", "hard")
    file_details.make_symlink("a.csv", "soft")
    output = each("old.csv", "a.csv -f", "hard -f", "soft -f", "missing/a.trk")
    expect run_command("pack a.csv {output} --remove").exit_code == 2
    expect io.read_text("a.csv") == log and read_file("old.csv") == "1,2\n"
  })
}

test "--remove keeps a log that was packed to a stream or a device" with scenarios {
  with_tool(() => {
    refusal = kept(log, "the output wasn't saved as a plain file")
    expect run_command("pack a.csv /dev/null --remove") == refusal
    printing = start_command("pack a.csv - --remove")
    expect printing.wait_for_exit(1m) == 2 and printing.stderr() == refusal.stderr
    expect printing.stdout_bytes() == logs.packed(log) and read_file("a.csv") == log
  })
}

test "a log in a read-only folder stays, and so does its packed file" with scenarios {
  with_tool(() => {
    write_file("logs/b.csv", log)
    file_details.chmod("logs", 0o555)
    expect run_command("pack logs/b.csv b.trk --remove")
      == kept(log, "\"logs/b.csv\": access is denied")
    expect read_file("logs/b.csv") == log and read_file_bytes("b.trk") == logs.packed(log)
  })
}

// A log that has a writer.

test "--remove keeps a log that a logger still has open" with scenarios {
  with_tool(() => {
    logger = io.open_to_write("a.csv")
    expect run_command("pack a.csv a.trk --remove") == kept(log, "it's still open for writing")
    expect read_file("a.csv") == log and read_file_bytes("a.trk") == logs.packed(log)
    logger.close()

    reader = io.open("a.csv")
    expect run_command("pack a.csv a.trk -f --remove") == removed(log)
    reader.close()
  })
}

const cant_tell = "there's no telling whether it's still open for writing"

test "--remove keeps another user's log while its logger is writing" with scenarios {
  with_tool(() => {
    logger = io.open_to_write("a.csv")
    file_details.chown("a.csv", 1001, none)
    main_host().edit_disk(disk => disk.user = 1000)
    expect run_command("pack a.csv a.trk --remove") == kept(log, cant_tell)
    expect read_file("a.csv") == log and read_file_bytes("a.trk") == logs.packed(log)
    logger.close()
  })
}

test "whoever runs it, --remove deletes a log only if it's known to have no writer" with scenarios {
  with_tool(() => {
    (user, owner) = (each(0, 1000), each(0, 1000, 1001))
    logger = if each(false, true) { some(io.open_to_write("a.csv")) } else { none }
    file_details.chown("a.csv", owner, none)
    main_host().edit_disk(disk => disk.user = user)
    expected = if user != 0 and user != owner {
      kept(log, cant_tell)
    } else if logger is not none {
      kept(log, "it's still open for writing")
    } else {
      removed(log)
    }

    expect run_command("pack a.csv a.trk --remove") == expected
    expect io.exists("a.csv") == (expected != removed(log)) and io.read("a.trk") == logs.packed(log)
    if take logger is some(file) { file.close() }
  })
}

test "--remove keeps a log on a disk that can't say whether it has a writer" with scenarios {
  with_tool(() => {
    FileInfo.has_writer_in.answer_next(:unknown)
    expect run_command("pack a.csv a.trk --remove") == kept(log, cant_tell)
    expect read_file("a.csv") == log and read_file_bytes("a.trk") == logs.packed(log)
  })
}

// A log that changes, and runs that overlap.

// What another program may do to b.csv. The last three give its name to something else.
type Meddling = append | rewrite | rewrite_and_reset_time | rotate | replace | link

// Returns what b.csv then reads as, which is never what it did before.
fn Meddling.apply(self, text: Str) -> Text {
  other = if self == :append { text + "8.0,650\n" } else { text.replace("600", "700") }
  before = file_details.metadata("b.csv", follow: false) else panic("it's still there")
  match self {
    :append => io.open_to_write("b.csv").add(other[text.size..])
    :rewrite | :rewrite_and_reset_time => io.open_to_write("b.csv").write_at(0, other)
    :rotate => {
      io.rename("b.csv", "b.csv.1")
      io.save("b.csv", other)
    }
    :replace => io.save("b.csv", other)
    :link => {
      io.rename("b.csv", "b.csv.1")
      io.save("b.csv.2", other)
      file_details.make_symlink("b.csv.2", "b.csv")
    }
  }

  if self != :append and self != :rewrite {
    file_details.set_times("b.csv", before.modified, before.accessed)
  }

  other
}

test "whenever a log changes or loses its name, --remove deletes only what it has packed"
    with scenarios {
  text = each(log, long_log())
  meddling = each(Meddling.all)
  var removal = 0, missed = List<Int>()
  at_each_file_operation((edit pause) => {
    io.save("b.csv", text)
    (result, meddled) = pause.during(
      () => run_command("pack b.csv b.trk --remove"),
      () => if io.exists("b.csv") { some(meddling.apply(text)) } else { none },
    )

    some(some(latest)) = meddled else return
    removal = pause.operation  // It's the last one that finds the log there.
    if meddling is :rotate | :link { expect io.read_text("b.csv.1") == text }
    if io.exists("b.csv") {
      expect result.exit_code == 2 and io.read_text("b.csv") == latest
      return
    }

    expect result.exit_code == 0 and result.stderr.ends_with(", and removed the log\n")
    saved = plain.log_of(file_format.decode(io.read("b.trk")))
    if saved != latest.bytes {
      expect saved == text.bytes
      missed.push(pause.operation)
    }
  })

  // Nothing can see a write between the removal and the look before it.
  expect missed == if meddling is :rotate | :replace | :link { [] } else { [removal] }
}

test "a log with other bytes isn't removed, even if its size and times show nothing"
    with Fs, Disk, FileInfo, FileControl = FakeDisk.new() {
  plan = logs.planned(log)
  written = logs.written(plan, log)
  text = each(log, log.replace("600", "700"))
  io.save("a.csv", text)
  was = file_details.metadata_of(io.open("a.csv"))
  if text == log {
    remove_log("a.csv", "a.trk", was, plan, written.text_checksums)
  } else {
    expect remove_log("a.csv", "a.trk", was, plan, written.text_checksums) fails LogChanged {}
  }

  expect io.exists("a.csv") == (text != log)
}

test "of two runs that remove one log, only one succeeds, and its file is whole" with scenarios {
  at_each_file_operation((edit pause) => {
    (first, other) = pause.during(
      () => run_command("pack a.csv first --remove"),
      () => run_command("pack a.csv second --remove"),
    )

    second = other else run_command("pack a.csv second --remove")
    (name, winner, loser) = if first.exit_code == 0 {
      ("first", first, second)
    } else {
      ("second", second, first)
    }

    expect winner == removed(log) and read_file_bytes(name) == logs.packed(log)
    expect loser.exit_code == 2 and loser.stderr.ends_with("no such file or folder\n")
    expect read_file("a.csv") is none
  })
}

// Crashes, power cuts and failing disks.

test "whatever fails, --remove leaves the log or its whole packed file" with scenarios {
  with_tool(() => {
    write_file("out/old", "1,2\n")
    (output, flags) = each(("out/new", ""), ("out/old", "-f"))
    var result = CommandResult {}
    simulate(() => {
      result = run_command("pack a.csv {output} {flags} --remove")
      if result.exit_code == 0 { expect read_file("a.csv") is none }
      if result.exit_code == 2 { expect read_file("a.csv") == log }
    })

    // Syncing the log's folder makes its removal last, whether or not the packed file would.
    io.sync(".") catch _ {}
    scenarios.power_loss()
    if read_file("a.csv") != log or result.exit_code == 0 {
      expect read_file_bytes(output) == logs.packed(log)
    }
  })
}

test "--remove keeps a log that was packed into a drop folder, which can't be synced"
    with scenarios {
  with_tool(() => {
    io.make_folders("out")
    file_details.chmod("out", 0o333)
    expect run_command("pack a.csv out/a.trk --remove")
      == kept(log, "the packed file's name couldn't be synced: access is denied")
    expect read_file("a.csv") == log and read_file_bytes("out/a.trk") == logs.packed(log)

    expect run_command("pack a.csv out/b.trk") == CommandResult { stderr: "{sizes_of(log)}\n" }
    expect run_command("unpack out/b.trk out/b.csv") == CommandResult {}
    expect read_file("out/b.csv") == log
  })
}

// What may keep a name in the folder `out` from being synced.
type Obstacle = nothing | drop_folder | no_folder_syncs | failing_syncs

test "wherever it's packed to, a power cut after --remove leaves the log or its packed file"
    with scenarios {
  with_tool(() => {
    io.make_folders("out")
    file_details.make_symlink("out/a.trk", "link")
    io.sync_all(["a.csv", "."])
    obstacle = each(Obstacle.all)
    match obstacle {
      :nothing => {}
      :drop_folder => file_details.chmod("out", 0o333)
      :no_folder_syncs => main_host().edit_disk(disk => disk.can_sync_folders = false)
      :failing_syncs => main_host().edit_disk(disk => disk.syncs_before_failure = 1)
    }

    result = run_command("pack a.csv {each("out/a.trk", "out/a.trk -f", "link -f")} --remove")
    expect result.exit_code == (if obstacle is :nothing { 0 } else { 2 })
    expect read_file_bytes("out/a.trk") == logs.packed(log)

    scenarios.power_loss()
    if obstacle is :nothing {
      expect read_file_bytes("out/a.trk") == logs.packed(log)
    } else {
      expect read_file("a.csv") == log
    }
  })
}

test "a log that was removed stays away after a power cut" with scenarios {
  with_tool(() => {
    io.make_folders("out")
    expect run_command("pack a.csv out/a.trk --remove") == removed(log)
    scenarios.power_loss()
    expect read_file("a.csv") is none and read_file_bytes("out/a.trk") == logs.packed(log)
  })
}
