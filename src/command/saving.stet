// Checks the output, and saves it all or nothing.
part of main

table BadOutput | message: LogLine {
  is_input      | "the output is the same file as the input"
  exists        | "the output already exists; add --force to replace it"
}

// Two swapped arguments would otherwise replace a log.
fn check_output(input: FileOrDash, output: FileOrDash, saving: Saving) {
  check_apart(input.path(), output.path())
  if output.path() is some(to) and not saving.force and io.stat(to)?.kind == :file {
    fail BadOutput.exists
  }
}

// None stands for a standard stream. Both streams may well be one terminal, but not one file.
fn check_apart(input: Path?, output: Path?) {
  from = (if input is some(path) { io.stat(path) } else { stdin_stat() }) else return
  to = (if output is some(path) { io.stat(path) } else { stream_stat("/dev/stdout") }) else return
  are_named = input is not none and output is not none
  if from.is_same_file(to) and (from.kind == :file or are_named) { fail BadOutput.is_input }
}

// The name that the output gets, or none unless it's a plain file that can be saved.
// `io.save_or_print` knows what to do with any other.
fn path_to_save(output: FileOrDash, saving: Saving) -> Path? {
  named = try output.path()
  if is_special(named) { return none }
  if saving.force { link_end(named) } else { named }
}

// The name that a link leads to, which needn't exist, or else the path itself. Returns none for a
// link that a save doesn't follow, such as /dev/stdout.
fn link_end(path: Path) -> Path? {
  end = file_details.resolve_link(path) catch io.Error { reason: :denied, .. } { return none }
  if file_details.metadata(end, follow: false)?.kind == :link { none } else { end }
}

// Whether the path leads to a pipe, a device or anything else that isn't a plain file.
fn is_special(path: Path) -> Bool { io.stat(path) is some(stat) and stat.kind != :file }

// Saves what `fill` writes, all or nothing, and returns what it returned.
fn save_output<R: Owned, E>(
  path: Path,
  saving: Saving,
  mode: Mode,
  fill: fn(edit Writer) -> R fails E | io.Error,
) -> R {
  var filled: R? = none
  {
    save_file(path, saving, mode, (edit out) => { filled = some(fill(edit out)) })
  } catch io.Error { reason: :exists, .. } {
    fail BadOutput.exists
  }

  take filled else panic("a file is filled before it's saved")
}

// Like `io.save`, but a piece at a time. A new file has `mode` from the moment that it's created,
// and one that's replaced keeps its own. The name may have been taken since `check_output`, so
// without --force the rename itself refuses to replace anything.
fn save_file<E>(path: Path, saving: Saving, mode: Mode, fill: fn(edit Writer) fails E | io.Error) {
  claim before Disk.draft(_, _, overwrite, _) { saving.force or overwrite == :nothing }
  claim before Disk.draft(_, _, _, asked) { asked == mode }
  claim before Disk.publish(_, _, _) {
    file_changes.write_from returned _ and io.File.sync returned _
  }

  claim before io.sync_parent(_) { Disk.publish returned :done }
  claim if succeeds { io.sync_parent(path) returned _ }

  // A final slash asks for a folder, but `name` ignores it.
  if path.display().ends_with("/") { fail io.error(path, :invalid) }
  name = path.name() else fail io.error(path, :invalid)
  folder = match FileInfo.open_parent(path, :manage) {
    :ok(handle) => handle
    :failed(reason) => fail io.error(path, reason)
  }

  may_replace: system.Overwrite = if saving.force { :writable } else { :nothing }
  draft = match Disk.draft(folder, name.bytes, may_replace, mode) {
    :ok(handle) => io.File.of(handle, path.display())
    :failed(reason) => fail io.error(path, reason)
  }

  {
    file_changes.write_from(draft, 0, fill)
    draft.sync()
    match Disk.publish(draft.handle, even_if_canceled: false, stays_open: false) {
      :done => {}
      :failed(reason) => fail draft.error(reason)
      :canceled => fail draft.error(:canceled)
      :timed_out | :malformed => fail draft.error(:other)
    }
  } catch e {
    _ = Disk.unlink(draft.handle)
    fail e
  }

  io.sync_parent(path)
}
