// What's printed during a change goes through here, so that it can't matter whether anyone reads
// it.
import exec { Stream }
import io
import net { Conn, ConnId, Net }
import tasks
import ./relay { Relay }

// The pipes that stand in for standard output and standard error.
pub port Output {
  stdout() readonly -> ConnId
  stderr() readonly -> ConnId
}

pub type Pipes { output: ConnId, error: ConnId }

pub Pipes is Output {
  fn stdout(self) -> ConnId { @output }

  fn stderr(self) -> ConnId { @error }
}

// Progress goes to standard error, so that standard output has only what the checks print.
pub fn say(line: LogLine) {
  _ = Net.write(Output.stderr(), "flip: {line}\n")
  _ = tasks.sleep(0s)  // This gives the relay a turn.
}

// Passes on what's written to the pipes, both while `command` runs and afterward.
pub fn with_pipes<R: Owned>(command: fn(Pipes) -> R) -> R {
  // If both streams go to one place, one pipe keeps their lines in order.
  is_merged = io.is_same_file("/dev/stdout", "/dev/stderr") catch _ { false }
  streams: List<Stream> = if is_merged { [:error] } else { [:output, :error] }
  var relays = List<Relay>(), inlets = List<Conn>()
  for stream in streams {
    (relay, inlet) = Relay.open(stream)
    relays.push(relay)
    inlets.push(inlet)
  }

  pipes = Pipes { output: inlets[0].id(), error: inlets[inlets.size - 1].id() }
  ending = tasks.cancel_when_with(edit relays, () => command(pipes), pump_all)
  inlets.clear()
  for edit relay in relays { relay.finish() }
  ending
}

fn pump_all(edit relays: List<Relay>) {
  tasks.each(edit relays, (_, edit relay) => relay.pump())
  _ = tasks.sleep(forever)  // Returning sooner would cancel the command.
}
