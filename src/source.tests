// A read that fails, or a save, partway through a run.
import sim
import system { FakeDisk, FakeEnv, FakeLog, FakeStdout }
import server/scenarios { CommandResult, run_command }
import ./main
import ./plain
import ./random_text
import ./running { sample, sample_report, with_tool }

// Hands out its bytes a few at a time, and then fails where it should have ended.
shared type FailingStdin { unread: List<u8> }

FailingStdin is Stdin {
  fn read(edit self, max_bytes: Int) -> Stdin.read {
    if @unread.is_empty() { return :failed(:denied) }
    rest = @unread.split_off(min(@unread.size, min(max_bytes, 7)))
    :ok(replace(edit @unread, rest))
  }

  fn read_into(edit self, edit into: [u8]) -> Stdin.read_into {
    :ok(bytes) = @read(into.size) else return :failed(:denied)
    into[..bytes.size].copy_from(bytes)
    :ok(bytes.size)
  }

  fn open_file(self) -> Stdin.open_file { :stream }
  fn stat_file(self) -> Stdin.stat_file { :stream }
}

test "a read that fails partway leaves the problems before it, no tally, and exit code 2"
    with Env = FakeEnv.new(),
      Log = FakeLog.new(),
      Stdout, Console = FakeStdout.new(),
      Fs, Disk, FileInfo, FileControl = FakeDisk.new() {
  size = each(0..=sample.size)
  with Stdin = FailingStdin { unread: copy sample.bytes[..size] } { expect main.main() == 2 }

  // The second problem has no blank line after it, so more of it might have followed.
  has_first_problem = sample.bytes[..size].contains("\n\n")
  first_report = sample_report.cut_text("\n\n").0 + "\n\n"
  expect Stdout.out.utf8_lossy() == if has_first_problem { first_report } else { "" }
  expect Log.lines == [`stepcheck: "standard input": access is denied`]
}

test "a problem is reported once its blank line is read, however the reads cut its endings"
    with Env = FakeEnv.new(),
      Log = FakeLog.new(),
      Stdout, Console = FakeStdout.new(),
      Fs, Disk, FileInfo, FileControl = FakeDisk.new() {
  input = "{" ".repeat(each(0..7))}x = 1\n1 = x\n\nx".replace("\n", each(random_text.endings))
  with Stdin = FailingStdin { unread: copy input.bytes } { expect main.main() == 2 }

  expect Stdout.out.utf8_lossy()
    == "line 1: x = 1\nline 2: 1 = x\n  rearrangement of line 1, with the sides exchanged\n\n"
}

test "whenever a file is saved, a tally follows the whole report of one version" with scenarios {
  // The comments spread these few problems over several reads.
  (sound, slip) = ("2x = 8 #{" ".repeat(3000)}\nx = 4\n\n".repeat(5), "2x = 8\nx = 5\n\n")
  (first, saved) = (sound + slip, each(slip + sound, sound + sound + slip, slip))
  operation = each(1..=20)
  with_tool(() => {
    scenarios.write_file("t.txt", first)
    (ran, save) = sim.pause_at_file_operation(
      operation,
      1m,
      () => run_command("t.txt"),
      _ => scenarios.write_file("t.txt", saved),
    )

    if operation == 20 { expect save is none }  // So no operation was left out.
    if ran.exit_code == 2 and save is not none {
      expect ran.stderr == "stepcheck: \"t.txt\": it changed during the run, so check it again\n"
      expect not ran.stdout.contains(" unexplained, ")
    } else {
      expect [first, saved].any(version => {
        ran == CommandResult { exit_code: 1, stdout: plain.output(version) }
      })
    }
  })
}
