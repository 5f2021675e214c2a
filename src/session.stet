// The conversation with the console. Every byte that it prints passes through here, and is sorted
// into the journal.
//
// The console answers in order, so an answer is the latest question's only if no earlier one is
// still to come. That's called being *in step*. Anything but a clean answer ends it, and only the
// marker, whose answer repeats a fresh token, brings it back.
import system
import tasks
import ./answers { Judgment, Verdict }
import ./doubts
import ./events { Entry, Event, Gap, Outage, Outcome }
import ./holding { Hold }
import ./journal
import ./printable { printable }
import ./profile { Profile, Question }
import ./shapes
import ./sorting { Sorted }
import ./wire { Wire }

// Text is gathered until the console pauses, so that a message is seldom looked at in halves.
const pause = 100ms
const longest_gathering = 1s

// A flood is sorted in pieces of about this size, which ends any wait for an answer.
const flood_bytes = 16_384

// Overlapping alarms are held back together, until there's this much of them.
const max_held_bytes = 4 * flood_bytes

type Link = closed | out_of_step | in_step

pub type Session {
  pub readonly plant: Profile,
  folder: Path,
  link: Link = :closed,
  // The text that hasn't been sorted yet, and when each byte of it came.
  heard: List<u8> = [],
  arrivals: List<Moment> = [],
  last_arrival: MonotonicTime,
  // This much of it is only waiting for its line to end.
  unfinished: Size = 0,
  // That text may begin in the middle of a message, as it does on a new connection. An alarm or a
  // clean answer ends the doubt.
  may_begin_midway: Bool = true,
  // The latest `listening` or `not_listening` event, so that it isn't repeated.
  status: Event? = none,
}

pub fn Session.new(take plant: Profile, folder: Path) -> Session {
  claim result.link is :closed

  Session { plant, folder, last_arrival: Clock.monotonic() }
}

// Asks until there's a clean answer or the tries run out.
pub fn Session.take_reading(edit self, question: Question) -> Outcome {
  claim never uses Wire.send except [Session.exchange]

  // A value is the clean answer to the last thing that was typed, which was this question.
  claim if succeeds and result is :value(value) {
    last Session.exchange(_, asking) returned :answered(answer)
      and answer == value.bytes
      and asking is :reading(asked)
      and asked == question
  }

  var gap: Gap? = none
  for _ in 0..@plant.tries {
    if not @get_in_step() { break }
    gap = match @exchange(:reading(question)) {
      :answered(value) => return :value(value.utf8() else panic("a number is ASCII"))
      :refused(reply) => :refused(printable(reply))
      :ambiguous => :ambiguous
      :garbled => :garbled
      :unfinished if @link is :closed => :no_console
      :unfinished => :no_reply
    }
  }

  if tasks.is_canceled() { return :missing(:stopped) }
  :missing(gap else if @link is :closed { :no_console } else { :out_of_step })
}

// Connects if it has to. Returns false if the console can't be brought into step.
pub fn Session.get_in_step(edit self) -> Bool {
  claim if succeeds and result { @link is :in_step }
  claim if succeeds and result and old @link is not :in_step {
    last Session.exchange(asking: :marker) returned :answered(_)
  }

  if tasks.is_canceled() { return false }
  if @link is :closed { @connect() }

  (began, began_at) = (Clock.monotonic(), Clock.now())
  for _ in 0..@plant.tries {
    @settle()
    if @link is not :out_of_step or tasks.is_canceled() { break }
    if @exchange(:marker) is :answered(_) { @set_status(:listening, Clock.now()) }
  }

  // A console that's still printing is left connected, since it may print an alarm.
  if @link is :out_of_step and not tasks.is_canceled() {
    if @last_arrival < began {
      // The line may have been dead ever since its last byte.
      @hang_up("the console was silent", Clock.now() - (Clock.monotonic() - @last_arrival))
    } else {
      @set_status(
        :not_listening(Outage { reason: "the console wasn't answering cleanly" }),
        began_at,
      )
    }
  }

  @link is :in_step
}

// Waits for a flood to pass, and for text that was held back to be finished or given up on, since
// either would spoil the marker's answer. An unfinished line would too, but it isn't waited for.
fn Session.settle(edit self) {
  deadline = Clock.monotonic() + @plant.timeout
  while @link is :out_of_step and Clock.monotonic() < deadline and not tasks.is_canceled() {
    if @heard.size == @unfinished and Clock.monotonic() - @last_arrival >= pause { break }
    @listen(pause)
  }

  if @unfinished > 0 { @record_unasked(:alarm_with_line) }
}

type Asking = marker | reading(read Question)

// Types one question, and waits for a clean answer, or a reading's refusal. Anything else gets the
// whole timeout, so that the console has most likely finished before the marker is typed.
fn Session.exchange(edit self, asking: Asking) -> Verdict {
  // A reading is asked for only in step, and only a clean answer leaves the session in step.
  proved require asking is :marker or @link is :in_step
  claim if @link is :in_step and succeeds { result is :answered(_) }

  // Each question has a new token, and only `judge` makes a value, knowing all the alarms and how
  // much of the text came before the question.
  claim before Wire.send(_, _) { new_token returned _ }
  claim Wire.send.calls.size <= 1
  claim if succeeds and result is :answered(_) {
    last answers.judge(_, _, known, earlier_bytes) returned judged
      and judged.verdict == result
      and known == @plant.interruptions
      and earlier_bytes == old @heard.size
  }

  token = new_token()
  question = match asking {
    :marker => @plant.marker.with_token(token)
    :reading(template) => template.with_token(token)
  }

  @link = :out_of_step
  typed = question.typed.only_text() else panic("the profile allows an ask no blank but its token")
  var is_open = Wire.send(typed, @plant.timeout) is not :closed
  var judgment = Judgment { verdict: :unfinished }
  (deadline, asked_at) = (Clock.monotonic() + @plant.timeout, @heard.size)
  while is_open
      and Clock.monotonic() < deadline
      and @heard.size < asked_at + flood_bytes
      and not tasks.is_canceled() {
    is_open = @gather(deadline - Clock.monotonic())
    judgment = answers.judge(@heard, question, @plant.interruptions, asked_at)

    // Out of step, a refusal may be an earlier question's, with this one's answer still to come.
    if judgment.verdict is :refused(_) and asking is :reading(_) { break }
    if judgment.verdict is :answered(_) { break }
  }

  @record_sorted(sorting.sort_answer(@heard, question, judgment, @plant, asked_at))
  verdict = judgment.verdict
  if verdict is :answered(_) { @may_begin_midway = false }
  if not is_open { @notice_closing() } else if verdict is :answered(_) { @link = :in_step }

  verdict
}

// It's random so that it differs from those of earlier runs, whose answers may be late too.
fn new_token() -> List<u8> {
  // Each of ten letters has its own draw from twenty, so two tokens match once in 10^13. These
  // numbers aren't taken from the constants, so that shrinking those breaks the claim.
  claim result.size == 10
  claim before Random.below(choices) { choices == 20 }
  claim Random.below.calls.size == 10
  claim every at, draw in Random.below.calls {
    draw.result is some(choice) and result.get(at) == shapes.token_letters.get(choice)
  }

  letters = shapes.token_letters
  List.filled_by(shapes.token_size, _ => letters[Random.below(letters.size)])
}

// Waits up to `wait` for text, and then takes it until there's a pause. Returns false if the
// connection has closed.
fn Session.gather(edit self, wait: Duration) -> Bool {
  size_limit = @heard.size + flood_bytes
  var deadline: MonotonicTime? = none
  loop {
    bytes = match Wire.receive(if deadline is none { wait } else { pause }) {
      :ok(:bytes(bytes)) => bytes
      :ok(:closed) | :malformed => return false
      :timed_out | :canceled => return true
    }

    if bytes.is_empty() { return true }
    @heard.extend(bytes)
    @arrivals.grow_by(bytes.size, Clock.now())
    @last_arrival = Clock.monotonic()
    end = deadline else (@last_arrival + longest_gathering)
    if @last_arrival >= end or @heard.size >= size_limit { return true }
    deadline = end
  }
}

pub fn Session.is_connected(self) -> Bool { @link is not :closed }

// Records what the console prints unasked. It returns after `wait` or after some text, whichever
// comes first. The next question will need a marker, since anything may have happened meanwhile.
pub fn Session.listen(edit self, wait: Duration) {
  require @is_connected()
  claim @link is not :in_step

  @link = :out_of_step
  is_open = @gather(wait)
  @record_unasked(@hold())
  if @heard.size >= max_held_bytes { @record_held() }
  if not is_open { @notice_closing() }
}

// Nothing is waited for after a whole timeout of silence, nor the end of a line in a flood.
fn Session.hold(self) -> Hold {
  if Clock.monotonic() - @last_arrival >= @plant.timeout { return :nothing }
  if @heard.size < flood_bytes { :any_line } else { :alarm_with_line }
}

fn Session.record_unasked(edit self, hold: Hold) {
  // Text is overdue unless it came within the last timeout.
  now = Clock.now()
  overdue = @arrivals.find_where(at => now - @plant.timeout < at <= now) else @heard.size
  @record_sorted(sorting.sort_unasked(@heard, hold, @plant, @unfinished, overdue))
}

fn Session.connect(edit self) {
  match Wire.open() {
    :ok(:opened) => {
      @link = :out_of_step
      @listen(longest_gathering)  // There may be a greeting.
    }
    :ok(:failed(reason)) => @set_status(:not_listening(Outage { reason }), Clock.now())
    :timed_out | :canceled | :malformed => {}
  }
}

fn Session.notice_closing(edit self) {
  _ = @gather(pause)  // If it was the typing that failed, its last words haven't been read.
  now = Clock.now()
  ending = @disconnect() else "no exit code"
  @set_status(:not_listening(Outage { reason: "the console's program ended, with {ending}" }), now)
}

pub fn Session.hang_up(edit self, reason: Str, since: Moment) {
  claim @link is :closed

  _ = @disconnect()
  @set_status(:not_listening(Outage { reason }), since)
}

// Returns how the console's program ended.
fn Session.disconnect(edit self) -> Text? {
  @link = :closed
  @record_held()
  :ok(ending) = tasks.uncanceled(forever, () => Wire.close()) else return none
  ending
}

fn Session.set_status(edit self, status: Event, at: Moment) {
  if @status == status { return }
  journal.add(@folder, [Entry { at, event: status }])
  @status = status
  if status is :not_listening(outage) {
    Log.line("not listening: {system.unquoted_line(outage.reason)}")
  } else {
    Log.line("listening")
  }
}

// Stops waiting for the rest of what was held back.
fn Session.record_held(edit self) {
  @record_sorted(sorting.sort_last(@heard, @plant, @unfinished))
  @may_begin_midway = true
}

fn Session.record_sorted(edit self, take sorted: Sorted) {
  // Text is forgotten only as far as it was sorted, and only once the journal has its findings.
  claim if succeeds { @heard == (old @heard)[old sorted.end..] } else { @heard == old @heard }
  claim if succeeds {
    last journal.add(_, entries) returned _ and entries.size == old sorted.findings.size
  }

  @may_begin_midway = doubts.doubt_start(edit sorted.findings, @heard, @may_begin_midway, @plant)
  entries = sorted.findings.map(found => Entry { at: @arrivals[found.start], event: found.event })
  journal.add(@folder, entries)
  @heard.remove_range(0, sorted.end)
  @arrivals.remove_range(0, sorted.end)
  @unfinished = sorted.unfinished

  // If the outage goes on, it's recorded again, to show that this alarm's clearing may be missed.
  if @status is some(:not_listening(_)) and entries.any(entry => entry.event is :raised(_)) {
    @status = none
  }
}

pub fn Session.record(self, event: Event) {
  claim if succeeds { journal.add returned _ }

  journal.add(@folder, [Entry { at: Clock.now(), event }])
}
