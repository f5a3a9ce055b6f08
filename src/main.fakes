// The fakes and helpers for the tests in runs/. Those run the real main with a fake disk and
// simulated time, while a task plays the build.
import exec { FakeExec, FakeStreams, Script, Scripts }
import sockets { FakeSignals }
import system { Disks, FakeEnv, FakeLog }
import tasks
import unix { FakeTerminal, FakeWatch, Terminal }
import ./helpers { disk_with, epoch }

fn commands() -> FakeExec {
  var fake = FakeExec.new()
  fake.register("make", Script { steps: [:sleep(10s)] })
  fake.register("make", Script { steps: [:sleep(10s)], code: 3 }, ["broken"])
  fake.register("slow", Script { steps: [:sleep(15s)] })
  fake.register("slow", Script { steps: [:sleep(15s)], code: 3 }, ["broken"])
  fake.register("brief", Script { steps: [:sleep(1.1s)] })
  fake.register("notes.txt", Script { runnable: false })
  fake
}

with Env = FakeEnv {
  vars: Map.of_pairs([("SOURCE_DATE_EPOCH", "{epoch}")]),
  trusts_arguments: true,
},
  Fs, Disk, Disks, FileInfo, FileControl = disk_with(["out/old", "secrets/key"]),
  Watch = FakeWatch.new(),
  Exec, Scripts = commands(),
  Net = FakeStreams.new(),
  Terminal = FakeTerminal.new(),
  Signals = FakeSignals.new(),
  Log = FakeLog.new()

pub fn run_with(arguments: List<Text>) -> u8 {
  Env.arguments = arguments
  main()
}

pub fn run(command_line: Str) -> u8 { run_with(command_line.words().list().map(word => "{word}")) }

pub fn pause(time: Duration) { _ = tasks.sleep(time) }

// Runs the tool, and `work` beside it from one second later. Returns the exit code.
pub fn run_beside(command_line: Str, work: concurrent fn() fails io.Error) -> u8 {
  tasks.all(
    () => run(command_line),
    () => {
      pause(1s)
      work()
    },
  ).0
}

pub fn has_logged(text: Str) -> Bool { Log.lines.any(line => line.contains(text)) }

pub const build_failed = "timeclamp: the build failed, so nothing was clamped"

// The pauses that the models draw from. The quiet interval is one second.
pub table Pause | tenths: Int {
  brief         | 1
  almost        | 9
  long          | 15
  longer        | 25
}
