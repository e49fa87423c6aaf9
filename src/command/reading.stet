// Opens the input, and reads spans of it.
part of main

// A long file is read a piece at a time. What can only be read once, like a pipe, is held whole.
type Source = file(io.File, opened: io.Stat, size: Size) | held(List<u8>)

// Files in /proc and /sys report a size below this, whatever they hold.
const long_file_size = 128 * 1024

// Also returns the mode for a new file that's made from it, and its metadata from before it was
// read. Those come from the open file, since its name may lead to another by now.
fn open_source(input: FileOrDash) -> (Source, Mode, Metadata?) {
  file = if input.path() is some(path) { io.open(path) } else { io.open_stdin() }
  opened = take file else return (:held(read_rest_of_stdin()), stdin_mode(), none)
  metadata = file_details.metadata_of(opened)
  mode = mode_for(metadata)
  stat = opened.stat()
  if stat.kind != :file or stat.size < long_file_size {
    // A Reader can wait for a pipe, but doesn't notice that a file has changed.
    bytes = if stat.kind == :file { opened.read_all() } else { opened.reader().read_all() }
    return (:held(bytes), mode, metadata)
  }

  size = Size.of(stat.size) else fail opened.error(:too_large)
  (:file(opened, stat, size), mode, metadata)
}

// Input that has to be read in order may still be a file. It can't be read again to see what a
// write has changed, so any write is refused.
fn read_rest_of_stdin() -> List<u8> {
  before = stdin_stat()
  bytes = io.stdin().read_all()
  if before?.kind == :file and stdin_stat() != before { fail io.error("/dev/stdin", :changed) }
  bytes
}

// What's added to a file after it's opened is left out.
fn Source.size(self) -> Size {
  match self {
    :file(_, _, size) => size
    :held(bytes) => bytes.size
  }
}

// Every block starts with a read, so this is where a signal stops the work.
fn Source.read(self, span: Span) -> List<u8> {
  if tasks.is_canceled() { fail Interrupted {} }
  match self {
    :file(file, _, _) =>
      file.read_exact(span.start, span.end - span.start) else fail file.error(:changed)
    :held(bytes) => held_bytes(bytes, span)
  }
}

fn held_bytes(bytes: [u8], span: Span) -> List<u8> {
  copy (bytes.slice(span.start, span.end) else panic("a span is within its source"))
}

// Whether anything has been written to the file since it was opened, going by its size and time.
fn Source.was_written_to(self) -> Bool {
  :file(file, opened, _) = self else return false
  now = file.stat()
  now.size != opened.size or now.modified != opened.modified
}

// A packed file's blocks are read again after its checksum was checked, so it mustn't change.
fn Source.read_unchanged(self, span: Span) -> List<u8> {
  bytes = @read(span)
  if self is :file(file, _, _) and @was_written_to() { fail file.error(:changed) }
  bytes
}

// `Stdin` doesn't describe a file that has been partly read, or that's open for writing too.
fn stdin_stat() -> io.Stat? {
  if Stdin.stat_file() is :ok(stat) { stat } else { stream_stat("/dev/stdin") }
}

// A stream still works where its name in /dev can't be followed, so that isn't an error.
fn stream_stat(name: Path) -> io.Stat? {
  io.stat(name) catch _ { none }
}
