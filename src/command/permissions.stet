// Keeps a new file as private as the input that it's made from.
part of main

// The permissions that a new file asks for. The system takes the umask off them.
type Mode = Int where 0 <= it <= 0o777

const usual_mode = 0o666
const private_mode = 0o600

// Standard input may be a file, so if there's no telling, it counts as a private one.
fn mode_for(input: Metadata?) -> Mode {
  claim if input is some(known) { is_as_private(result, known) }

  known = input else return private_mode
  if known.kind == :file { usual_mode & (known.mode | private_mode) } else { usual_mode }
}

spec fn is_as_private(mode: Int, input: Metadata) -> Bool {
  input.kind != :file or (mode & 0o077 & ~input.mode) == 0
}
