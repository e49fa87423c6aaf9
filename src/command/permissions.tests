import server/scenarios { read_file_bytes, run_command, write_file }
import ../logs

test "a private log gives a private packed file, and that gives a private log" with scenarios {
  with_tool(() => {
    file_details.chmod("a.csv", 0o600)
    expect run_command("pack a.csv a.trk").exit_code == 0 and mode_of("a.trk") == 0o600
    expect run_command("unpack a.trk b.csv").exit_code == 0 and mode_of("b.csv") == 0o600
  })
}

test "what's made from a private file is private at every moment, even under its hidden name"
    with scenarios {
  command = "{each("pack a.csv", "unpack a.trk")} {each("out/new", "out/new -f", "link -f")}"
  at_each_file_operation((edit pause) => {
    write_file("a.trk", logs.packed(log))
    for name in ["a.csv", "a.trk"] { file_details.chmod("./{name}", 0o600) }
    io.make_folders("out")
    file_details.make_symlink("out/new", "link")
    (result, were_private) = pause.during(
      () => run_command(command),
      () => io.list_names("out").all(name => mode_of("out/{name}") == 0o600),
    )

    expect were_private != false and result.exit_code == 0 and mode_of("out/new") == 0o600
  })
}

test "a private log stays private if what had the output's name is removed during the run"
    with scenarios {
  was_there = each("file", "folder")
  at_each_file_operation((edit pause) => {
    file_details.chmod("a.csv", 0o600)
    if was_there == "file" { io.save_private("new", "") } else { io.make_folders("new") }
    _ = pause.during(() => run_command("pack a.csv new -f"), () => io.remove("new"))
    if read_file_bytes("new") is not none { expect mode_of("new") == 0o600 }
  })
}
