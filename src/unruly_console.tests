// A console that fits the sample profile, and that may misbehave before any byte. It prints a byte
// each millisecond and lists them all, so an entry's time says at which byte its text began.
//
// consoles.tests says which console suits which test.
import sim
import ./wire { Wire }

pub type Act =
  | print(Text)
  | pause(Duration)
  | refuse  // It refuses the next question for a reading.
  | forget  // It drops what it had yet to print.
  | exit    // What it had yet to print comes on the next connection, as on a serial line.

pub shared type UnrulyConsole {
  // Each act comes this many bytes after the one before.
  pub script: List<(Size, Act)> = [],
  pub printed: List<u8> = [],
  pub times: List<Moment> = [],
  pub waiting: List<u8> = [],
  pub quiet_until: Moment = Moment.epoch(),
  pub questions: Int = 0,
  pub will_refuse: Bool = false,
  pub is_open: Bool = false,
}

pub UnrulyConsole is Wire {
  fn open(edit self) -> Wire.open {
    @is_open = true
    :ok(:opened)
  }

  fn send(edit self, bytes: [u8], _wait: Duration) -> Wire.send {
    if not @is_open { return :closed }
    @waiting.extend(bytes)
    if bytes.strip_prefix("say ") is some(token) {
      @waiting.extend(token)
    } else {
      @questions += 1
      @waiting.extend(
        if replace(edit @will_refuse, false) { "? BUSY\n" } else { "={@questions}.5\n" }
      )
    }

    @waiting.extend("$ ")
    :sent
  }

  fn receive(edit self, wait: Duration) -> Wire.receive {
    while @script.first() is some((0, _)) {
      match @script.remove(0).1 {
        :print(text) => @waiting = concat([text, @waiting])
        :pause(time) => @quiet_until = Clock.now() + time
        :refuse => @will_refuse = true
        :forget => @waiting.clear()
        :exit => @is_open = false
      }
    }

    if not @is_open { return :ok(:closed) }
    delay = max(@quiet_until - Clock.now(), 1ms)
    if @waiting.is_empty() or delay > wait {
      Sim.delay(wait.ms())
      return :ok(:bytes([]))
    }

    Sim.delay(delay.ms())
    byte = @waiting.remove(0)
    @printed.push(byte)
    @times.push(Clock.now() + delay)
    if not @script.is_empty() { @script[0].0 -= 1 }
    :ok(:bytes([byte]))
  }

  fn close(edit self) -> Wire.close {
    @is_open = false
    :ok("exit code 1")
  }
}
