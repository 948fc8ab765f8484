// These tests run the real main on a fake terminal. Time is simulated, so waiting takes no time.
import sockets { FakeSignals }
import system { FakeDisk, FakeEnv, FakeLog, FakeStdin, FakeStdout }
import unix { FakeTerminal }
import ./helpers { add_files, contents, folder_with }

with Env = FakeEnv { vars: Map(), arguments: ["scans"] },
  Fs, Disk, FileInfo, FileControl = FakeDisk.new(),
  Log = FakeLog.new(),
  Signals = FakeSignals.new(),
  Stdin = FakeStdin { input: [], stays_open: true },
  Stdout, Console = FakeStdout.new(),
  Terminal = FakeTerminal.new()

test "q quits, and the terminal is put back" {
  add_files(["a.pdf"])

  // If the q were lost, the program would rightly keep running.
  run_as_written()
  Stdin.after(2s, "q")
  expect main() == 0 and Terminal.mode is :normal
  expect Stdout.out.contains("a.pdf")
}

test "Ctrl-C isn't a success" {
  add_files(["a.pdf"])
  run_as_written()
  Stdin.after(1s, "\x03")
  expect main() == 130
}

test "the terminal is put back after SIGTERM" {
  add_files(["a.pdf"])
  run_as_written()  // If the signal were lost, the program would rightly keep running.
  Signals.after(1s, :term)
  _ = main()
  expect Terminal.mode is :normal and Signals.exit_signal == :term
}

test "it says so if there's no terminal" {
  add_files(["a.pdf"])
  Terminal.attached = false
  expect main() == 1 and Log.lines.any(line => line.contains("can't use the terminal"))
}

test "it says so if there's no such folder" {
  expect main() == 1 and Log.lines.any(line => line.contains("no such file or folder"))
}

test "it says so if it's given a plain file" {
  Fs.files["scans"] = []
  expect main() == 1 and Log.lines.any(line => line.contains("it isn't a folder"))
}

test "it has to be given a folder" {
  Env.arguments = []
  expect main() == 2 and Log.lines.any(line => line.contains("too few arguments"))
}

test "it can't be given two folders" {
  Env.arguments = ["scans", "photos"]
  expect main() == 2 and Log.lines.any(line => line.contains("too many arguments"))
}

test "a batch is renamed in one session, and undone in the next" {
  run_as_written()
  folder = folder_with(["a.pdf"])
  Stdin.after(1s, "n\rgy")
  Stdin.after(2s, "q")
  expect main() == 0 and contents(folder) == "a 001.pdf=a.pdf"

  Stdin.after(1s, "ugy")
  Stdin.after(2s, "q")
  expect main() == 0 and contents(folder) == "a.pdf=a.pdf"
}
