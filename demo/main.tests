import system { FakeLog, FakeStdout }

test "Bob takes the key from Ann, and can then reach the cellar" {
  var stdout = FakeStdout.new()
  code = with Console = edit stdout, Log = FakeLog.new() { main() }
  expect code == 0
  expect stdout.out.utf8_lossy() == """
    Bob takes the key.
      - key is held by Ann
      - Ann holds key
      + Bob holds key
      + key is held by Bob
    What leads to the cellar?
      hall adjoins cellar
      key opens cellar
    Where can Bob get to?
    Bob
      holds key
        opens cellar
          adjoins hall
        opens chest
      holds lamp

    """
}
