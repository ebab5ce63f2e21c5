import system { FakeDisk, FakeEnv, FakeLog, FakeStdin, FakeStdout }

with Fs, Disk, FileInfo, FileControl = FakeDisk.new(), Log = FakeLog.new()

// Returns what the demo prints, apart from its questions.
fn ranked(replies: Str) -> List<Text> {
  var stdout = FakeStdout.new()
  env = FakeEnv { arguments: ["fig", "pear", "plum", "lime"], trusts_arguments: true }
  code = with Console = edit stdout, Stdin = FakeStdin.new(replies), Env = env { main() }
  expect code == 0
  stdout.out.utf8_lossy().lines().filter_map(line => {
    if line.starts_with("Which") { none } else { Text(line) }
  })
}

test "it prints the order that the replies give" {
  expect ranked("1\n2\n=\n") == ["1. plum", "2. fig", "2. lime", "4. pear"]
}

test "if the judge stops, it prints the ranks that each item could still take" {
  expect ranked(each("what?\n1\nq\n", "1\n"))
    == ["1 to 3. plum", "2 to 4. fig", "1 to 4. pear (pending)", "1 to 4. lime (pending)"]
}
