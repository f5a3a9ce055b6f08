import file_details
import system { Disks }
import tasks
import ./helpers {
  at, disk_with, epoch, is_clamped, set_times, start_writing, times_of, top, write,
}

with Fs, Disk, Disks, FileInfo, FileControl = disk_with(["out/a", "out/lib/b", "secrets/b"])

const rules = Rules { epoch, quiet: 2s }

// The wait of a file that has just been found closed.
fn begin_wait(name: Str) -> Wait {
  file = tree.look(top(), name) else panic("the file is missing")
  Wait.checked(file, Clock.monotonic(), :closed)
}

fn attempt_after(time: Duration, name: Str, wait: Wait) -> Outcome {
  _ = tasks.sleep(time)
  attempt(top(), name, wait, rules, OwnFiles {})
}

fn settle(name: Str) -> Outcome { attempt_after(2s, name, begin_wait(name)) }

fn wait_of(outcome: Outcome) -> Wait {
  :waiting(wait) = outcome else panic("the file isn't waiting")
  wait
}

test "a file is clamped once it has been quiet for the whole interval, and no sooner" {
  wait = begin_wait("lib/b")
  expect attempt_after(1999ms, "lib/b", wait) == :waiting(wait)
  expect FileControl.set_times_in never called
  expect attempt_after(1ms, "lib/b", wait) is :settled(_, :clamped)
  expect is_clamped("out/lib/b")
}

test "a change that nobody reported starts the interval again" {
  first = begin_wait("a")
  _ = tasks.sleep(1s)
  write("a")
  second = wait_of(attempt_after(1s, "a", first))
  expect second.since == Clock.monotonic() and not is_clamped("out/a")
  expect attempt_after(1999ms, "a", second) == :waiting(second)
  third = wait_of(attempt_after(1ms, "a", second))
  expect attempt_after(1999ms, "a", third) == :waiting(third)
  expect attempt_after(1ms, "a", third) is :settled(_, :clamped)
}

test "a file is clamped only after its writer closes it, and a whole interval later" {
  writer = start_writing("a")
  open = wait_of(settle("a"))
  still_open = wait_of(attempt_after(1h, "a", open))
  expect still_open.stage is :checked(:open) and FileControl.set_times_in never called

  writer.sync()
  _ = take writer
  closed = wait_of(attempt_after(2s, "a", still_open))
  expect closed.stage is :checked(:closed) and FileControl.set_times_in never called
  expect attempt_after(2s, "a", closed) is :settled(_, :clamped)
  expect before FileControl.set_times_in(_, _, _, _) { last FileInfo.has_writer_in returned :no }
}

test "a reader doesn't hold up the clamp" {
  _reader = top().open("a")
  expect settle("a") is :settled(_, :clamped)
}

test "a file at or before the epoch isn't touched" {
  set_times("a", at(each(epoch, 5), each(epoch, 5)))
  expect settle("a") is :settled(_, :already_early)
  expect FileControl.set_times_in.calls.size == 1
}

test "only the late one of a file's times is lowered" {
  set_times("a", at(5, epoch + 1))
  expect settle("a") is :settled(_, :clamped)
  expect times_of("out/a") == at(5, epoch)
}

test "a link's own times are clamped, and its target's aren't" {
  file_details.make_symlink("../secrets/b", "out/link")
  expect settle("link") is :settled(_, :clamped)
  expect is_clamped("out/link") and not is_clamped("secrets/b")
}

test "a folder that's swapped for a link isn't followed" {
  wait = begin_wait("lib/b")
  io.rename("out/lib", "moved")
  file_details.make_symlink(each("../secrets", "../moved"), "out/lib")
  expect attempt_after(2s, "lib/b", wait) is :gone
  expect FileControl.set_times_in never called
}

test "a named pipe is left alone" {
  file_details.make_pipe("out/pipe", 0o600)
  expect settle("pipe") is :settled(_, :special)
  expect FileControl.set_times_in never called
}

test "a file isn't touched if the system can't tell whether it's open" {
  FileInfo.has_writer_in.answer_next(:unknown)
  expect settle("a") is :settled(_, :failed(:writers_unknown))
  expect FileControl.set_times_in never called
}

test "a clamp that's refused is a failure" {
  FileControl.set_times_in.answer_next(:failed(:read_only))
  expect settle("a") is :settled(_, :failed(:refused(:read_only)))
}

test "a clamp that the disk ignores is a failure" {
  FileControl.set_times_in.answer_next(:done)
  expect settle("a") is :settled(_, :failed(:not_kept))
}

const release = Rules { ..rules, is_release: true }

fn settle_folder(name: Str) -> Outcome {
  folder = tree.look(top(), name, with_folders: true) else panic("the folder is missing")
  wait = Wait.checked(folder, Clock.monotonic(), :closed)
  _ = tasks.sleep(2s)
  attempt(top(), name, wait, release, OwnFiles {})
}

test "a late folder has each of its late times lowered" {
  name = each("lib", tree.top_name)
  accessed = each(5, epoch + 1)
  set_times(name, at(epoch + 1, accessed))
  expect settle_folder(name) is :settled(_, :clamped)
  expect tree.look(top(), name, with_folders: true)?.times == at(epoch, min(accessed, epoch))
}

test "a folder with an early modification time isn't touched, whatever its access time" {
  set_times("lib", at(each(5, epoch), epoch + 1))
  expect settle_folder("lib") is :settled(_, :already_early)
  expect FileControl.set_times_in.calls.size == 1
}

test "a folder whose modification time the disk won't lower is a failure, not a new wait" {
  set_times("lib", at(epoch + 1, epoch + 1))
  kept = file_details.metadata_in(top(), "lib") else panic("the folder is missing")
  set_times("lib", at(epoch + 1, epoch + 9))
  listed = file_details.metadata_in(top(), "lib") else panic("the folder is missing")

  // The last is for the look after the clamp, which finds that only the access time has moved.
  for metadata in [listed, listed, listed, kept] { FileInfo.stat.answer_next(:ok(metadata)) }

  expect settle_folder("lib") is :settled(_, :failed(:not_kept))
}
