// Decides whether a picture may be written where `--out` says. It only looks, and changes no file.
import io

pub table Objection | message: Str {
  the_plan          | "--out would overwrite the plan"
  other_file        | "--out would overwrite a file that isn't empty and doesn't begin with <svg"
}

// No plan begins like this.
const picture_start = "<svg"

// These are added to, and not replaced, even if the shell has sent them to a file.
const standard_streams: List<Text> = [
  "/dev/stdout", "/dev/stderr", "/dev/fd/1", "/dev/fd/2", "/proc/self/fd/1", "/proc/self/fd/2",
]

// Returns none if writing to `out` loses nothing but an earlier picture. The plan that's being
// drawn was read as `plan_bytes` from `plan_path`, which is none for standard input.
//
// An ordinary file that holds the plan isn't a picture, so `the_plan` only gives it a more exact
// message. But pipes, devices and standard streams are otherwise let through, so it's all that
// stops `draw pipe -o pipe` or `draw p.plan -o /dev/stdout >> p.plan`.
pub fn objection(out: Path, plan_path: Path?, plan_bytes: [u8]) -> Objection? {
  if plan_path is some(input) and io.is_same_file(input, out) { return :the_plan }

  // Reading a pipe or a device could wait forever, or take what was meant for another program.
  stat = try io.stat(out)
  if stat.kind is not :file { return none }

  // A plan that was piped in doesn't say which file it came from, so it's known by its bytes too.
  if stat.size == plan_bytes.size and io.read(out) == plan_bytes { return :the_plan }

  if standard_streams.has(out.display()) or stat.size == 0 or is_picture(out) { return none }
  :other_file
}

fn is_picture(path: Path) -> Bool {
  io.open(path).read_exact(0, picture_start.size) is some(start) and start == picture_start.bytes
}
