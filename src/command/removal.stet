// Deletes a log for `pack --remove`, once it's known that nothing would be lost.
part of main

data NotPlainLog {}

// Why --remove left a log that was packed.
type LogKept =
  | not_saved
  | not_synced(system.FsError)
  | in_use
  | maybe_in_use
  | changed
  | interrupted
  | failed(io.Error)

LogKept is Shown {
  fn text(self) -> LogLine {
    match self {
      :not_saved => "the output wasn't saved as a plain file"
      :not_synced(reason) => "the packed file's name couldn't be synced: {reason}"
      :in_use => "it's still open for writing"
      :maybe_in_use => "there's no telling whether it's still open for writing"
      :changed => "it has changed since it was opened"
      :interrupted => "interrupted"
      :failed(error) => "{error}"
    }
  }
}

// A missing log is reported when it's opened.
fn check_plain(log: FileOrDash) {
  path = log.path() else fail NotPlainLog {}
  if file_details.metadata(path, follow: false) is some(found) and found.kind != :file {
    fail NotPlainLog {}
  }
}

// Fails with the reason if it keeps the log.
fn remove_if_saved(
  log: FileOrDash,
  source: Source,
  saved_as: Path?,
  plan: Packer,
  text_checksums: [u32],
) fails LogKept {
  // There's no telling whether what was printed has reached a disk.
  packed = saved_as else fail :not_saved
  path = log.path() else panic("a plain log has a name")
  was = source.metadata else panic("a named file has metadata")
  remove_log(path, packed, was, plan, text_checksums) catch e {
    fail match e {
      LogKept(reason) => reason
      LogChanged(_) => LogKept.changed
      Interrupted(_) => LogKept.interrupted
      io.Error(error) => LogKept.failed(error)
    }
  }
}

// Removes the name if it still leads to the file that was packed, just as it `was`. The system
// can't look and remove in one step, so the quick looks come last.
fn remove_log(path: Path, packed: Path, was: Metadata, plan: Packer, text_checksums: [u32]) {
  // It changes nothing but that one name.
  claim never uses files except [files.read, Disk.open, Disk.unlink, Disk.sync_parent]
  claim before Disk.unlink(file) { Disk.open(:path(path)) returned :ok(file) }

  // Nothing is deleted unless the system has said that the packed file's name is synced.
  claim before Disk.unlink(_) { Disk.sync_parent(packed) returned :done }

  // The log has no writer: the system's last answer says so, and no earlier one said otherwise.
  claim before Disk.unlink(_) {
    last io.is_open_for_writing(path) returned some(false)
      and io.is_open_for_writing(path) never returned some(true)
  }

  // Nothing is deleted that was seen to be another file, or to have changed.
  claim before Disk.unlink(_) {
    Packer.check_unchanged returned _
      and last file_details.metadata(path, false) returned some(now)
      and now.kind == :file
      and (now.device, now.inode, now.size) == (was.device, was.inode, was.size)
      and (now.modified, now.changed) == (was.modified, was.changed)
  }

  // If it says that the log was kept, it wasn't removed.
  claim succeeds == Disk.unlink returned :done

  // Saving calls `io.sync_parent`, which succeeds even if the folder can't be synced.
  if Disk.sync_parent(packed) is :failed(reason) { fail LogKept.not_synced(reason) }

  log = match Disk.open(:path(path), :manage, :default) {
    :ok(handle) => io.File.of(handle, path.display())
    :failed(reason) => fail io.error(path, reason)
  }

  // A file's times miss a write within a tick of the last, or through a mapping.
  plan.check_unchanged(text_checksums, span => {
    if tasks.is_canceled() { fail Interrupted {} }
    log.read_exact(span.start, span.end - span.start) else fail LogChanged {}
  })

  // This is a signal's last chance. It's only noticed during a real wait, which 0s isn't.
  if tasks.sleep(1ms) != :woke { fail Interrupted {} }

  // A logger would go on writing to a file that nobody can read.
  has_writer = io.is_open_for_writing(path) else fail LogKept.maybe_in_use
  if has_writer { fail LogKept.in_use }
  now = file_details.metadata(path, follow: false) else fail log.error(:missing)
  if has_named_file_changed(was, now) { fail LogChanged {} }
  if Disk.unlink(log.handle) is :failed(reason) { fail log.error(reason) }

  // The log has gone, so the run has succeeded. At worst, a power cut brings the log back.
  _ = Disk.sync_parent(path)
}
