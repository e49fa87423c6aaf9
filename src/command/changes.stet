// Whether the input has changed between two looks at it. There are three questions, from the most
// forgiving to the least, because a wrong answer costs more each time. None of them sees a write
// that leaves the size and the times as they were, so `--remove` also compares the contents, by
// `Packer.check_unchanged`.
part of main

// For a long file that's still open, and so is the same file whatever has become of its name.
// `pack` then reads it again, so that a log may grow, and `unpack` and `show` stop.
fn has_open_file_changed(before: io.Stat, now: io.Stat) -> Bool {
  now.size != before.size or now.modified != before.modified
}

// For a file on standard input that's read in order. It can't be read again to see what a write has
// changed, so any difference stops the run.
fn has_stream_changed(before: io.Stat?, now: io.Stat?) -> Bool { now != before }

// For the name of a log that's about to be deleted, which may lead to another file by now. A copy
// such as `cp -p` can put `modified` back, but not `changed`.
fn has_named_file_changed(before: Metadata, now: Metadata) -> Bool {
  now.kind != :file
    or not now.is_same_file(before)
    or now.size != before.size
    or now.modified != before.modified
    or now.changed != before.changed
}
