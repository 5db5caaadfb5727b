// These tests run the real main on a fake terminal. Time is simulated, so waiting takes no time.
import sockets { FakeSignals }
import system { FakeDisk, FakeEnv, FakeLog, FakeStdin, FakeStdout }
import time
import unix { FakeTerminal }
import ./samples

with Env = FakeEnv.new(),
  Fs, Disk, FileInfo, FileControl = FakeDisk.new(),
  Log = FakeLog.new(),
  Signals = FakeSignals.new(),
  Stdin = FakeStdin { input: [], stays_open: true },
  Stdout, Console = FakeStdout.new(),
  Terminal = FakeTerminal.new()

const commute = "river.txt --from office --home 9 --minutes 60 --wind N0 --day mon --leave 17:00"

fn run_main(arguments: Str, keys: Str = "q") -> u8 {
  run_as_written()  // If a key were lost, the program would rightly keep running.
  Fs.files["river.txt"] = copy samples.river.bytes
  Env.arguments = arguments.words().map(word => "{word}")
  Stdin.after(2s, keys)
  main()
}

fn has_logged(message: Str) -> Bool { Log.lines.any(line => line.contains(message)) }

test "the strip is printed after the terminal is put back" {
  expect run_main(commute, "bap") == 0 and Terminal.mode is :normal
  expect Stdout.out.contains("=  10.500 km") and Stdout.out.ends_with("┘\n")
}

test "without a wind, it starts at the settings" {
  expect run_main(commute.replace("--wind N0", ""), "+\rhp") == 0
  expect Stdout.out.contains("Bft") and Stdout.out.contains("56 min to spare")
}

test "q and Ctrl-C print no strip" {
  (key, exit_code) = each(("q", 0), ("\x03", 130))
  expect run_main(commute, "h{key}") == exit_code and not Stdout.out.contains("home at")
}

test "the terminal is put back after SIGTERM" {
  Signals.after(1s, :term)
  _ = run_main(commute)
  expect Terminal.mode is :normal and Signals.exit_signal == :term
}

test "a number that two junctions share isn't guessed at" {
  expect run_main(commute.replace("office", "12")) == 2
  expect has_logged("12 could be 12 North Bank or 12 South Bank")
}

test "a bad option is refused" {
  (good, bad) = each(("office", "77"), ("17:00", "25:00"), ("N0", "N13"), ("60", "0"))
  expect run_main(commute.replace(good, bad)) == 2
}

test "it says what's wrong with the network" {
  expect run_main(commute.replace("river", "other")) == 1 and has_logged("can't read the network")
  Fs.files["other.txt"] = copy "\npath a b 1".bytes
  expect run_main(commute.replace("river", "other")) == 1 and has_logged("line 2 of the network")
}

test "it says so if there's no terminal" {
  Terminal.attached = false
  expect run_main(commute) == 1 and has_logged("can't use the terminal")
}

test "now is the next whole minute on the local clock" {
  amsterdam = zone.parse_posix("CET-1CEST,M3.5.0,M10.5.0/3") else panic("that's a zone")
  sunday = time.parse("2027-01-10T22:59:00Z") else panic("that's a time")
  expect next_minute(amsterdam, sunday) == (:sun, clock.day - clock.minute)
  expect next_minute(amsterdam, sunday + 1s) == (:mon, 0)
}
