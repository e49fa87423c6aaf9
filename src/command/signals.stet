// Stops a run that's saving a file, on Ctrl-C, SIGTERM or SIGHUP.
part of main

data Interrupted {}

// A file is written under a hidden name until it's whole. A signal would leave that behind, so it
// cancels the work instead, which removes it. A write to a pipe can't be canceled, and needn't be.
fn until_signal<E>(output: FileOrDash, work: fn() fails E) {
  path = output.path() else return work()
  if is_special(path) { return work() }

  (_, received) = sockets.until_signal([:int, :term, :hup], 1m, work)
  if received is some(signal) { Signals.exit_with_signal(signal) }
}
