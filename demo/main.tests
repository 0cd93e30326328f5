import system { FakeLog, FakeStdout }

test "the demo reports on the four offers" {
  var stdout = FakeStdout.new()
  code = with Console = edit stdout, Log = FakeLog.new() { main() }
  expect code == 0
  expect stdout.out.utf8_lossy() == """
    At 40% quality: Birch, Alder, Hazel, Cedar
    Crossings:
      at 1/4: Alder, Birch -> Birch, Alder
      at 1/2: Alder, Hazel, Cedar -> Cedar, Hazel, Alder
      at 2/3: Birch, Cedar -> Cedar, Birch
    In the lead:
      Alder [0, 1/4]
      Birch (1/4, 2/3]
      Cedar (2/3, 1]
    In the top two:
      Alder [0, 1/2]
      Birch [0, 1]
      Cedar (1/2, 1]
      Hazel never

    """
}
