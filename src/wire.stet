// The connection to the console. The real one is a program on a pseudo-terminal.
import exec
import net
import tasks

pub type Opened = opened | failed(reason: Text)

// `bytes` is empty if nothing came in time.
pub type Received = bytes(List<u8>) | closed

pub port Wire {
  open() within forever -> Opened
  send(bytes: [u8], wait: Duration) within forever -> sent | closed
  receive(wait: Duration) within forever -> Received

  // Returns how the console's program ended.
  close() within forever -> Text
}

type Running { child: exec.Child, terminal: net.ConnId }

pub type Terminal { command: Command, running: Running? = none }

pub fn Terminal.new(take command: Command) -> Terminal { Terminal { command } }

// The terminal mustn't echo or translate anything. An echo of its own would come at once, and could
// land in the middle of an alarm.
fn raw_modes() -> exec.TerminalModes {
  var modes = exec.TerminalModes {}
  modes.set([:icrnl, :ixon, :opost, :isig, :icanon, :echo, :iexten], false)
  modes
}

pub Terminal is Wire {
  fn open(edit self) -> Wire.open {
    options = exec.Start {
      input: :terminal,
      output: :terminal,
      error: :terminal,
      rows: 24,
      columns: 80,
      terminal_modes: raw_modes(),
      group: :tree(0s),  // The program may be a script, whose children would keep hold of the port.
    }

    child = match exec.start(@command, options) {
      :started(started) => started
      :not_runnable => return :ok(:failed("the console's program can't be run"))
      :failed(cause) => return :ok(:failed("the console's program didn't start: {cause}"))
    }

    terminal = Exec.stream(child, :input) else panic("the input is a terminal")
    @running = Running { child, terminal }
    :ok(:opened)
  }

  fn send(edit self, bytes: [u8], wait: Duration) -> Wire.send {
    terminal = @running?.terminal else return :closed
    if tasks.limit_waits(wait, () => Net.write(terminal, bytes)) is :sent { :sent } else { :closed }
  }

  fn receive(edit self, wait: Duration) -> Wire.receive {
    terminal = @running?.terminal else return :ok(:closed)
    var bytes = List<u8>()
    match tasks.limit_waits(wait, () => Net.read(terminal, edit bytes, 4096)) {
      :ok(_) | :timed_out | :canceled => :ok(:bytes(bytes))
      :closed | :malformed => :ok(:closed)
    }
  }

  fn close(edit self) -> Wire.close {
    running = @running.take() else return :ok("it wasn't running")
    ending = exec.stop(running.child, :term, 2s)
    Net.close(running.terminal)
    :ok(match ending {
      :exited(code) => "exit code {code}"
      :killed(signal) => "signal {signal}"
      :gone | :timed_out => "no exit code"
    })
  }
}
