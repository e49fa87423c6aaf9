// Keeps a new file as private as the input that it's made from.
part of main

// The permissions that a new file asks for. The system takes the umask off them.
type Mode = Int where 0 <= it <= 0o777

const usual_mode = 0o666
const private_mode = 0o600

fn mode_for(input: Metadata) -> Mode {
  claim is_as_private(result, input)

  if input.kind == :file { usual_mode & (input.mode | private_mode) } else { usual_mode }
}

// Standard input that can only be read in order may still be a file. If there's no telling, it
// counts as a private one.
fn stdin_mode() -> Mode {
  input = file_details.metadata("/dev/stdin", follow: true) catch _ { none }
  if input is some(known) { mode_for(known) } else { private_mode }
}

spec fn is_as_private(mode: Int, input: Metadata) -> Bool {
  input.kind != :file or (mode & 0o077 & ~input.mode) == 0
}
