// The event loop. It follows the tree until it's told to stop, and then until every file settles.
import sockets { SignalQueue }
import tasks
import ./follower { Follower }
import ./summary

type Session {
  follower: Follower,
  // A signal has arrived during the present stage.
  is_interrupted: Bool = false,
}

// Prints the summary, and returns the exit code.
pub fn run(take follower: Follower, signals: SignalQueue) -> u8 {
  var session = Session { follower }
  while not session.is_interrupted { session.step(signals) }

  session.is_interrupted = false
  session.settle(signals)

  for line in summary.lines(session.follower.files, session.follower.unreadable) {
    Log.line("timeclamp: {line}")
  }

  summary.exit_code(0, session.follower.files, session.follower.unreadable)
}

// Goes on until a sweep of the whole tree finds nothing to do, or a signal arrives.
fn Session.settle(edit self, signals: SignalQueue) {
  loop {
    @follower.sweep()
    if @is_interrupted { return }
    if @follower.files.is_settled() {
      // The watch knows of a file that changed after the sweep had passed it.
      @step(signals)
      if @follower.files.is_settled() { return }
    }

    while not @follower.files.is_settled() and not @is_interrupted { @step(signals) }
  }
}

fn Session.step(edit self, signals: SignalQueue) {
  (changes, signal) = tasks.race(() => @follower.wait(), () => signals.next())
  if signal is not none { @is_interrupted = true }
  @follower.advance(changes)
}
