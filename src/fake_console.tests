// A console that fits the sample profile, in simulated time. It answers its nth question for a
// reading with "n.5", so a test can tell which question a value belongs to.
//
// consoles.tests says which console suits which test.
import sim
import ./consoles { Output }
import ./wire { Wire }

// How it treats one question for a reading.
pub type Mood =
  | prompt
  | after(Duration)  // Later answers wait their turn behind this one.
  | stall(Duration)  // It stops in the middle of the number.
  | interrupt(Text)  // This lands in the middle of the number.
  | followed_by(Text)
  | ignore
  | refuse
  | exit

pub shared type FakeConsole {
  pub moods: List<Mood> = [],
  // Some consoles echo a line as it's typed, and others only when they get to it.
  pub echoes_at_once: Bool = false,
  pub is_bare: Bool = false,  // It has no echo, and prints a value with no "=".
  pub marker_prefix: Text = "",
  pub pace: Duration = 0s,  // How long it takes over each line.
  pub is_dead: Bool = false,
  pub exits_at_once: Bool = false,
  pub is_missing: Bool = false,
  pub is_open: Bool = false,
  pub opens: Int = 0,
  pub typed: List<Text> = [],
  pub questions: Size = 0,
  // As on a serial line, what it has yet to print outlasts the connection.
  pub output: Output = Output {},
  pub busy_until: Moment = Moment.epoch(),
}

pub fn FakeConsole.print_at(edit self, at: Moment, text: Str) { @output.add(at, text) }

pub FakeConsole is Wire {
  fn open(edit self) -> Wire.open {
    if @is_missing { return :ok(:failed("it's missing")) }
    @is_open = not @exits_at_once
    @opens += 1
    :ok(:opened)
  }

  fn send(edit self, bytes: [u8], _wait: Duration) -> Wire.send {
    line = bytes.utf8_lossy()
    @typed.push(line)
    if sim.should_fail("the line drops") { @is_open = false }
    if not @is_open { return :closed }
    if @is_dead { return :sent }

    var at = max(Clock.now(), @busy_until) + @pace
    if not @is_bare {
      @print_at(if @echoes_at_once { Clock.now() } else { at }, line)
    }

    if line.strip_prefix("say ") is some(token) {
      @print_at(at, "{@marker_prefix}{token}$ ")
      @busy_until = at
      return :sent
    }

    mood = copy (@moods.get(@questions) else Mood.prompt)
    @questions += 1
    (start, end) = (if @is_bare { "{@questions}" } else { "={@questions}" }, ".5\n$ ")
    match mood {
      :prompt => @print_at(at, start + end)
      :after(delay) => {
        at += delay
        @print_at(at, start + end)
      }
      :stall(delay) => {
        @print_at(at, start)
        at += delay
        @print_at(at, end)
      }
      :interrupt(text) => @print_at(at, "{start}{text}{end}")
      :followed_by(text) => @print_at(at, "{start}{end}{text}")
      :ignore => {}
      :refuse => @print_at(at, "? BUSY\n$ ")
      :exit => {
        @print_at(at, start)
        @is_open = false
      }
    }

    @busy_until = at
    :sent
  }

  fn receive(edit self, wait: Duration) -> Wire.receive {
    if sim.should_fail("the line drops while it's being read") { @is_open = false }
    if not @is_open and not @output.is_due_within(wait) { return :ok(:closed) }
    :ok(:bytes(@output.receive(wait)))
  }

  fn close(edit self) -> Wire.close {
    @is_open = false
    :ok("exit code 1")
  }
}
