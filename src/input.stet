// Reads standard input as numbered lines, and decides which of them arrive together.
import error
import io
import streams
import system
import tasks

// This much of what's waiting in a pipe arrives together. Without a limit, a sender who never
// pauses would hold up the notices.
const pipe_limit_bytes = 64 << 10

// A file arrives together however long it is, so this only affects speed.
const file_read_bytes = 64 << 10

pub type Input {
  pub readonly is_file: Bool,  // Anything else counts as a pipe.
  pub readonly is_open: Bool = true,
  lines: streams.LineReader = streams.LineReader.new(system.no_limit),
}

pub fn Input.new() -> Input { Input { is_file: is_stdin_a_file() } }

// `stat_file` overlooks a file that's open for writing too, or has been partly read. /dev/stdin
// shows those, where the system has it.
fn is_stdin_a_file() -> Bool {
  Stdin.stat_file() is :ok(_) or (io.stat("/dev/stdin") catch _ { none })?.kind == :file
}

// Waits for a first read, to be passed to `gather`. Once the input has ended, it waits until it's
// canceled.
pub fn Input.wait(self) -> Stdin.read {
  if @is_open {
    return Stdin.read(if @is_file { file_read_bytes } else { pipe_limit_bytes })
  }

  _ = tasks.sleep(forever)
  :canceled
}

// Passes on the lines of a first read and of all that arrives with it. Returns whether anything had
// come, which may be just the input's end.
pub fn Input.gather(edit self, take first_read: Stdin.read, on_line: fn(Int, [u8])) -> Bool {
  if not @is_open { return false }
  if @is_file {
    @gather_whole_file(first_read, on_line)
    true
  } else {
    @gather_from_pipe(first_read, on_line) > 0 or not @is_open
  }
}

fn Input.gather_whole_file(edit self, take first_read: Stdin.read, on_line: fn(Int, [u8])) {
  _ = @split_into_lines(first_read, on_line)
  while @is_open { _ = @split_into_lines(Stdin.read(file_read_bytes), on_line) }
}

// Takes what's already waiting, up to the limit, and returns how many bytes that was.
fn Input.gather_from_pipe(edit self, take first_read: Stdin.read, on_line: fn(Int, [u8])) -> Int {
  var size: Int = @split_into_lines(first_read, on_line)

  // Asking for one byte more shows whether the pipe has closed right at the limit.
  while @is_open and size <= pipe_limit_bytes {
    more = @split_into_lines(read_without_waiting(pipe_limit_bytes + 1 - size), on_line)
    if more == 0 { break }
    size += more
  }

  size
}

// The read is canceled as soon as it has to wait. A short time limit wouldn't do, since on a busy
// machine that can run out before the read is tried.
fn read_without_waiting(max_bytes: Int) -> Stdin.read {
  tasks.race(() => {}, () => Stdin.read(max_bytes)).1
}

// Passes on each line that this read completes, and returns how many bytes it brought. The input's
// end completes a last line that has no line break.
fn Input.split_into_lines(edit self, take outcome: Stdin.read, on_line: fn(Int, [u8])) -> Size {
  var bytes = List<u8>()
  match take outcome {
    :ok(received) => bytes = received
    :closed => @is_open = false
    :timed_out | :canceled => return 0
    :failed(reason) => fail error.other("the input can't be read: {reason}")
    :malformed => fail error.other("the input can't be read")
  }

  size = bytes.size
  while @lines.next_from_buffer(edit bytes, not @is_open) { on_line(@lines.number, @lines.line()) }
  size
}
