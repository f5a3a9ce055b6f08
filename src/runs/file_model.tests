// A model of files. Several writers work on three names, and the files are compared with it
// between their steps.
import io
import sockets { Signals }
import system { FileTime }
import tasks
import ../helpers {
  at, epoch, is_clamped, is_dated, set_times, start_writing, times_of, top, write,
}
import ../main { Pause, pause, run }
import ../times { Times }

with main

type Name = a | b | c

type Step =
  | write(Name)
  | open(Name)
  | close(Name)
  | peek(Name)  // It opens the file for writing, and closes it without a write.
  | stamp(Name, modified: Stamp, accessed: Stamp)
  | rename(Name, Name)
  | remove(Name)
  | pause(Pause)

table Stamp | seconds: Int {
  early     | 5
  on_time   | 1_000_000_000
  late      | 1_000_000_001
  future    | 9_000_000_000
}

// `times` are those that the build left at `changed_at`.
type Output { times: Times, changed_at: MonotonicTime, writer: io.File? = none }

type Model {
  is_release: Bool,
  outputs: Map<Text, Output> = Map(),
  // When an entry was last added, removed or renamed.
  folder_changed_at: MonotonicTime,
}

fn Model.note_change(edit self, name: Str) {
  output = Output { times: times_of("out/{name}"), changed_at: Clock.monotonic() }
  var writer: io.File? = none
  if @outputs.swap_remove(name) is some(earlier) {
    writer = take earlier.writer
  } else {
    @folder_changed_at = Clock.monotonic()
  }

  @outputs[name] = Output { ..output, writer }
}

fn Model.apply(edit self, step: Step) {
  match step {
    :write(file) => {
      write(file.name)
      @note_change(file.name)
    }
    :open(file) => {
      writer = start_writing(file.name)
      @note_change(file.name)
      @outputs[file.name].writer = writer
    }
    :close(file) => if edit @outputs.get(file.name) is some(output) and output.writer is not none {
      output.writer = none
      output.changed_at = Clock.monotonic()
    }
    // Only the watch shows this, and a little late. So no program could tell that it had happened
    // just as the file fell due (see README.md), and it's left out then.
    :peek(file) => if @outputs.get(file.name) is some(output) and not output.is_falling_due() {
      _ = top().open_to_write(file.name, durable: false)
      @note_change(file.name)
    }
    :stamp(file, modified, accessed) => if @outputs.has(file.name) {
      set_times(file.name, at(modified.seconds, accessed.seconds))
      @note_change(file.name)
    }
    :rename(from, to) => if from != to and @outputs.swap_remove(from.name) is some(output) {
      top().rename(from.name, to.name, durable: false)
      @outputs[to.name] = output
      @note_change(to.name)
      @folder_changed_at = Clock.monotonic()
    }
    :remove(file) => {
      top().remove(file.name, durable: false)
      if @outputs.swap_remove(file.name) is not none { @folder_changed_at = Clock.monotonic() }
    }
    :pause(length) => for _ in 0..length.tenths {
      pause(100ms)
      @check()
    }
  }
}

fn Output.is_falling_due(self) -> Bool { 2s <= Clock.monotonic() - @changed_at <= 2.2s }

fn lowered(times: Times) -> Times {
  limit = FileTime.from_seconds(epoch)
  Times { modified: min(times.modified, limit), accessed: min(times.accessed, limit) }
}

// The quiet interval is one second. A file gets two and a folder one, and the tool gets a fifth of
// a second more to act.
fn Model.check(self) {
  folder_quiet_for = Clock.monotonic() - @folder_changed_at
  if not @is_release or folder_quiet_for < 1s {
    expect not is_dated("out")
  } else if folder_quiet_for > 1.2s {
    expect is_dated("out")
  }

  for name, output in @outputs {
    quiet_for = Clock.monotonic() - output.changed_at
    if output.writer is not none or quiet_for < 1s {
      expect times_of("out/{name}") == output.times
    } else if quiet_for > 2.2s {
      expect times_of("out/{name}") == lowered(output.times)
    }
  }
}

fn check_against_model(steps: [Step], is_release: Bool) {
  var model = Model { is_release, folder_changed_at: Clock.monotonic() }
  (_, code) = tasks.all(
    () => {
      // A release is in its last wait throughout, which this writer keeps going.
      _writer = if is_release { start_writing("old") } else { none }
      pause(1s)
      for step in steps { model.apply(step) }

      if not is_release { Signals.after(0s, :int) }
      model.apply(:pause(:longer))
      for file in Name.all { model.apply(:close(file)) }
    },
    () => run(if is_release { "--release out" } else { "out" }),
  )

  expect code == 0 and is_clamped("out/old") == is_release and is_dated("out") == is_release
  for name, output in model.outputs { expect times_of("out/{name}") == lowered(output.times) }
}

test "matches a simple model" (steps: List<Step>) { check_against_model(steps, is_release: false) }

test "a release matches that model too" (steps: List<Step>) {
  check_against_model(steps, is_release: true)
}

test "a writer closes its file just as the quiet interval ends" {
  interval: List<Step> = [:pause(:brief), :pause(:almost)]
  pauses = if each(false, true) { interval } else { interval + interval }
  check_against_model([Step.open(:b)] + pauses + [:close(:b)], each(false, true))
}
