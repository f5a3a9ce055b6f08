// Runs the build command, much as if the shell had started it.
import children { Children }
import exec
import unix { SignalKind, Terminal }
import ./summary

pub type Build { program: Text = "", processes: Children<()> = Children<()>.new(0) }

// A Build that never ends, for a run that only watches.
pub fn Build.absent() -> Build { Build {} }

// A command that can't be started ends at once, with a shell's exit code for that.
pub fn Build.start(program: Str, arguments: [Text]) -> Build {
  options = exec.Start {
    input: :inherit,
    output: :inherit,
    error: :inherit,
    // In this tool's group, it can use the terminal, and gets Ctrl-C and Ctrl-Z from it.
    group: :inherit,
    // An outer make hands its jobserver down by descriptor.
    passes_inherited_fds: true,
  }

  var build = Build { program }
  if not build.processes.add((), exec.start(exec.any_program(program, arguments), options)) {
    panic("a new set has no other child")
  }

  build
}

// Waits for the build to end. A cancel loses nothing.
pub fn Build.wait(edit self) { @processes.wait() }

// Returns the exit code once, after a `wait` has seen the build end.
pub fn Build.take_exit_code(edit self) -> u8? {
  // A code that isn't the build's own comes with a reason.
  claim after Children<()>.next returned some(:exited(_, ended)) {
    ended.status is :exited(_) | :killed(_) or Log.line called
  }

  :exited(_, ending) = try @processes.next() else panic("a child with no pipes can only exit")
  match ending.status {
    :failed(reason) => Log.line("timeclamp: can't run {@program}: {reason}")
    :not_runnable => Log.line("timeclamp: can't run {@program}: it isn't a program")
    :needs_terminal => Log.line("timeclamp: ended {@program}: it needed the terminal")
    :timed_out | :too_large | :canceled => panic("the build has no limits, and is never stopped")
    :exited(_) | :killed(_) => {}
  }

  shell_code(ending.status)
}

// The status as a shell reports it.
fn shell_code(status: exec.ExitStatus) -> u8 {
  claim is_code_of(status, result)

  match status {
    :exited(code) => u8(code)
    :killed(signal) => 128 + u8(signal)
    :failed(:missing) => 127
    :failed(_) | :not_runnable => 126
    :timed_out | :needs_terminal | :too_large | :canceled => summary.own_failure
  }
}

pub spec fn is_code_of(status: exec.ExitStatus, code: Int) -> Bool {
  match status {
    :exited(its_code) => code == its_code
    :killed(signal) => code == 128 + signal and code != 0
    else => code != 0
  }
}

// Sends the build a signal that this tool received. Returns false if there's no build running.
pub fn Build.pass_on(self, signal: SignalKind) -> Bool {
  child = @processes.child(()) else return false

  // At a terminal, the build has had Ctrl-C already, and may take a second one for "don't clean
  // up".
  is_at_terminal = Terminal.is_terminal(:input) or Terminal.is_terminal(:error)
  if signal is :int and is_at_terminal { return true }
  if Exec.signal(child, signal, false) is :failed(reason) {
    Log.line("timeclamp: can't signal {@program}: {reason}")
  }

  true
}
