// Opens the input, and reads spans of it.
part of main

// The metadata is none only for standard input that can't be looked up.
type Source { contents: Contents, metadata: Metadata? }

// A long file is read a piece at a time. What can only be read once, like a pipe, is held whole.
type Contents = file(io.File, opened: io.Stat, size: Size) | held(List<u8>)

// Files in /proc and /sys report a size below this, whatever they hold.
const long_file_size = 128 * 1024

// The metadata is from before the file was read. It comes from the open file, since its name may
// lead to another by now.
fn open_source(input: FileOrDash) -> Source {
  file = if input.path() is some(path) { io.open(path) } else { io.open_stdin() }
  opened = take file else return read_rest_of_stdin()
  metadata = file_details.metadata_of(opened)
  Source { contents: contents_of(opened), metadata }
}

fn contents_of(take file: io.File) -> Contents {
  stat = file.stat()

  // A Reader can wait for a pipe, but doesn't notice that a file has changed.
  if stat.kind != :file { return :held(file.reader().read_all()) }
  if stat.size < long_file_size { return :held(file.read_all()) }
  size = Size.of(stat.size) else fail file.error(:too_large)
  :file(file, stat, size)
}

// Standard input that can only be read in order may still be a file.
fn read_rest_of_stdin() -> Source {
  before = stdin_stat()
  bytes = io.stdin().read_all()
  if before?.kind == :file and has_stream_changed(before, stdin_stat()) {
    fail io.error("/dev/stdin", :changed)
  }

  metadata = file_details.metadata("/dev/stdin", follow: true) catch _ { none }
  Source { contents: :held(bytes), metadata }
}

// What's added to a file after it's opened is left out.
fn Source.size(self) -> Size {
  match @contents {
    :file(_, _, size) => size
    :held(bytes) => bytes.size
  }
}

// Every block starts with a read, so this is where a signal stops the work.
fn Source.read(self, span: Span) -> List<u8> {
  if tasks.is_canceled() { fail Interrupted {} }
  match @contents {
    :file(file, _, _) =>
      file.read_exact(span.start, span.end - span.start) else fail file.error(:changed)
    :held(bytes) => held_bytes(bytes, span)
  }
}

fn held_bytes(bytes: [u8], span: Span) -> List<u8> {
  copy (bytes.slice(span.start, span.end) else panic("a span is within its source"))
}

// What's held can't change any more.
fn Source.has_changed(self) -> Bool {
  @contents is :file(file, opened, _) and has_open_file_changed(opened, file.stat())
}

// A packed file's blocks are read again after its checksum was checked, so it mustn't change.
fn Source.read_unchanged(self, span: Span) -> List<u8> {
  bytes = @read(span)
  if @contents is :file(file, _, _) and @has_changed() { fail file.error(:changed) }
  bytes
}

// `Stdin` doesn't describe a file that has been partly read, or that's open for writing too.
fn stdin_stat() -> io.Stat? {
  if Stdin.stat_file() is :ok(stat) { stat } else { stream_stat("/dev/stdin") }
}

// A stream still works where its name in /dev can't be followed, so that isn't an error.
fn stream_stat(name: Path) -> io.Stat? {
  io.stat(name) catch _ { none }
}
