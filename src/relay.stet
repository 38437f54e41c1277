// Carries what's written to a pipe on to one of the command's own streams. Whoever writes to the
// pipe can't tell whether that stream is read, read slowly or broken.
import error
import exec { ChildId, Stream }
import io
import net { Conn, ConnId, Net }
import tasks

const chunk_bytes = 64 << 10

// This is 256 MiB. Without a limit, output that nobody reads could use up the memory, and so end
// the run.
const max_backlog_chunks = 4096

// Linux lets a pipe grow to hold 1 MiB. Reading until it's empty might never end.
const max_pipe_bytes = 1 << 20

// How long a finished command waits for a reader that's taking nothing.
const patience = 1s

// A shell that takes over when the command ends, or is killed. Its input is the backlog, which
// `tail` holds until that input ends, and descriptor 3 is the pipe. If passing that on fails, it
// still reads it, so that no writer is killed.
const successor_script = `
  PATH=/usr/bin:/bin:$PATH
  exec >&"$1" 2> /dev/null
  tail -c "$2"
  cat <&3 || cat <&3 > /dev/null
  `

type Successor { child: ChildId, input: Conn }

pub type Relay {
  source: Conn,
  stream: Stream,
  sink: ConnId?,  // A plain file has none, and is written directly.
  successor: Successor?,
  backlog: Deque<List<u8>> = Deque(),
  has_writers: Bool = true,
}

// Returns the relay, and the end of its pipe to write to.
pub fn Relay.open(stream: Stream) -> (Relay, Conn) {
  :ok(source, inlet) = Exec.pipe() else fail error.other("can't make a pipe for the output")
  successor = start_successor(stream, source)
  (Relay { source, stream, sink: open_sink(stream), successor }, inlet)
}

// Runs until it's canceled.
pub fn Relay.pump(edit self) {
  while @has_writers and Net.wait_for_any([@source.id()], @blocked_sinks()) is :ready(_) {
    _ = @collect()
    @deliver()
    _ = tasks.yield_now()
  }
}

// Delivers what has been written so far. What the reader isn't ready for, and whatever is written
// later, is left to the successor.
pub fn Relay.finish(edit self) {
  var total = 0
  while total < max_pipe_bytes {
    count = @collect()
    if count == 0 { break }
    total += count
  }

  @deliver()
  while not @backlog.is_empty()
      and tasks.limit_waits(patience, () => Net.wait_for_any([], @blocked_sinks())) is :ready(_) {
    @deliver()
  }

  successor = @successor else return
  for chunk in @backlog { _ = Net.write(successor.input, chunk) }
  Net.close(successor.input)
  if @backlog.is_empty() and not @has_writers { _ = exec.wait_for_end(successor.child) }
}

// Moves up to a chunk from the pipe to the backlog, and returns how many bytes that was.
fn Relay.collect(edit self) -> Size {
  var bytes = List<u8>()
  room = chunk_bytes - (@backlog.last()?.size else 0) % chunk_bytes
  bytes.reserve(room)
  @has_writers = Net.read_some(@source, edit bytes, room) is :ok(_)
  count = bytes.size
  if room < chunk_bytes and edit @backlog.last() is some(last) {
    last.extend(bytes)
  } else if count > 0 {
    if @backlog.size == max_backlog_chunks { @backlog.pop_front() }
    @backlog.push_back(bytes)
  }

  count
}

// Writes as much of the backlog as there's room for, and drops what can't be written.
fn Relay.deliver(edit self) {
  while @backlog.pop_front() is some(chunk) {
    sink = @sink else {
      write_or_drop(@stream, chunk)
      continue
    }

    if Net.write_some(sink, chunk) is :sent(count) and count < chunk.size {
      @backlog.push_front(copy chunk[count..])
      return
    }
  }
}

// Waits for a slow reader, but a stream that can't be written doesn't change the exit code.
pub fn write_or_drop(stream: Stream, bytes: [u8]) {
  if stream == :output {
    io.write_stdout(bytes) catch _ {}
  } else {
    _ = Stderr.write(bytes)
  }
}

fn Relay.blocked_sinks(self) -> List<ConnId> {
  if not @backlog.is_empty() and @sink is some(sink) { [sink] } else { [] }
}

// Returns a way to write to the stream without waiting. For standard output, `standard_stream` only
// suits a pipe or a socket, since a full disk or a closed terminal would change the exit code.
fn open_sink(stream: Stream) -> ConnId? {
  if stream == :output
      and (io.stat("/dev/stdout") catch _ { none })?.kind is not some(:pipe | :socket) {
    :ok(terminal) = Exec.open_stream("/dev/stdout", :writes) else return none
    return terminal.into_id()
  }

  :ok(sink) = Exec.standard_stream(stream) else return none
  sink
}

fn start_successor(stream: Stream, source: Conn) -> Successor? {
  descriptor = if stream == :output { "1" } else { "2" }
  words: List<Text> = [
    "-c",
    successor_script,
    "flip-output",
    descriptor,
    "{max_backlog_chunks * chunk_bytes}",
  ]
  options = exec.Start {
    input: :pipe,
    output: :inherit,
    error: :inherit,
    extra_fds: [source.id()],
    folder: "/",
    group: :new_session,
  }

  :started(child) =
    exec.start_detached(exec.any_program("/bin/sh", words), options) else return none
  Successor { child, input: (try Exec.stream(child, :input)).into_owner() }
}
