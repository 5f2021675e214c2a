import exec { FakeExec, FakeStreams, Script, Scripts }

with Exec, Scripts = FakeExec.new(), Net = FakeStreams.new()

fn terminal() -> Terminal { Terminal.new(exec.any_program("console", ["-b", "9600"])) }

test "it talks to a program on a raw terminal until that exits" {
  Exec.register("console", Script {
    steps: [:read_until("hi\r"), :sleep(2s), :stdout("hello")],
    code: 3,
  })

  with Wire = terminal() {
    expect Wire.open() == :ok(:opened) and Exec.calls == [["console", "-b", "9600"]]
    expect Exec.terminal is some(modes)
      and not modes.has(:echo)
      and not modes.has(:opost)
      and not modes.has(:icrnl)
      and not modes.has(:icanon)
      and not modes.has(:isig)
      and not modes.has(:ixon)
    expect Wire.send("hi\r", 1s) == :sent
    expect Wire.receive(1s) == :ok(:bytes([]))
    expect Wire.receive(5s) == :ok(:bytes("hello".bytes))
    expect Wire.receive(5s) == :ok(:closed)
    expect Wire.close() == :ok("exit code 3")
  }
}

test "a program that's missing is reported" {
  with Wire = terminal() {
    expect Wire.open() is :ok(:failed(reason))
      and reason.starts_with("the console's program didn't start")
  }
}
