// timeclamp [--release] [--epoch SECONDS] [--quiet DURATION] [--max-wait DURATION]
//     [--report FILE] TREE [--] [COMMAND...]
//
// Clamps the times of all of TREE after a build, or of the files that are written in it as each one
// settles.
import children { Children }
import cli
import exec
import file_details
import file_trees
import file_watch
import io
import settings
import ./build
import ./clamp { Rules }
import ./descriptors
import ./follower { Follower }
import ./report
import ./root { Root }
import ./session
import ./summary
import ./times { Epoch }
import ./tree
import ./waits { Wait }

// To make a release, use --release. It runs COMMAND, and exits with its status. If that succeeds,
// or there's no COMMAND, it lowers the times of every file, link and folder in TREE to the release
// epoch. That changes everything late in TREE for good.
//
// Without --release, it only clamps the files that are written in TREE, each once it's quiet and
// closed, and with no COMMAND it watches until Ctrl-C. Clamping during a build can mislead make,
// and leave a stale program.
//
// Options go before TREE. All that follows it, less one -- straight after it, is COMMAND.
data Options {
  tree: cli.File,      // the build's output folder
  command: cli.Rest,   // the build, and its arguments
  release: Bool,       // clamp all of TREE, and only once COMMAND has succeeded
  epoch: Epoch?,       // the release time, in seconds since 1970 (default: $SOURCE_DATE_EPOCH)
  quiet: Quiet = 1s,   // how long a file has to go unchanged before it's clamped
  max_wait: MaxWait?,  // how long to wait for files to settle at the end (default: no limit)
  report: cli.File?,   // also save the closing lines to FILE, which has to be outside TREE
}

Options is cli.Cli {
  tree as "TREE"
  command as "COMMAND"
  epoch as "--epoch SECONDS"
  quiet as "--quiet DURATION"
  max_wait as "--max-wait DURATION"
  report as "--report FILE"
}

type Quiet = Duration where it > 0s, "has to be more than 0s"
type MaxWait = Duration where it >= 0s, "can't be negative"

fn choose_epoch(option: Epoch?) -> Epoch {
  claim if option is some(epoch) { succeeds and result == epoch }
  claim if option is none and succeeds {
    last settings.int("SOURCE_DATE_EPOCH") returned some(seconds) and result == seconds
  }

  if option is some(epoch) { return epoch }
  seconds = settings.int("SOURCE_DATE_EPOCH", min: 0) catch _ {
    fail cli.invalid("timeclamp", "SOURCE_DATE_EPOCH has to be a whole number, 0 or more")
  }

  seconds else fail cli.invalid("timeclamp", "--epoch or SOURCE_DATE_EPOCH is needed")
}

// `words` are all those that follow TREE.
fn choose_command(words: [Text]) -> List<Text> {
  claim if succeeds { result == command_in(words) }
  claim fails == (words.size > 0 and words[0].starts_with("-") and words[0] != "--")

  first = words.first() else return []
  if first == "--" { return words[1..] }
  if first.starts_with("-") { fail cli.invalid("timeclamp", "options go before TREE") }
  words
}

spec fn command_in(words: [Text]) -> [Text] {
  if words.size > 0 and words[0] == "--" { words[1..] } else { words }
}

fn main() -> u8 {
  // The next claims leave out a command line that's refused. Nothing is started then.
  claim cli.report never called or (Follower.start never called and exec.start never called)

  // Rule 8. If there's a command, a success means that it was seen to exit with 0.
  claim if result == 0 {
    cli.report called
      or (last choose_command returned command and command.is_empty())
      or has_build_succeeded()
  }

  // Rule 4. A success follows a listing of the whole tree, which came after the build's end and the
  // last attempt. Each file in it was early, or special, or as it was before the build started.
  claim if result == 0 and cli.report never called {
    (after clamp.attempt returned _ { tree.list returned _ })
      and (after Children<()>.next returned some(_) { tree.list returned _ })
      and any Follower.start returned started {
        last choose_epoch returned epoch
          and started.files.rules.epoch == epoch
          and session.is_last_listing_clean(started.files)
      }
  }

  // Rule 5. In a release, that listing had the folders too, and nothing in it was late.
  claim if result == 0 and cli.report never called {
    last cli.read<Options> returned options
      and last choose_epoch returned epoch
      and (not options.release or session.is_last_listing_early(epoch))
  }

  // Rule 12. With --report, a success means that FILE was given the closing lines, and nothing
  // else.
  claim if result == 0 and cli.report never called {
    last cli.read<Options> returned options
      and (options.report is not some(file) or session.has_reported(file.setting()))
  }

  // Rule 11.
  claim io.save.calls.size <= 1

  // The code that's worked out at the end is the one that's returned, except that a report which
  // isn't written spoils a success.
  claim every summary.exit_code(_, _, _) returned code {
    result == if code == 0 and report.save failed _ { summary.own_failure } else { code }
  }

  // Rule 8. If the build fails, its status is the tool's.
  claim every Children<()>.next(_) returned event {
    if event is some(:exited(_, ended)) and ended.status is not :exited(0) {
      build.is_code_of(ended.status, result)
    }
  }

  options = cli.read<Options>("timeclamp") catch e { return cli.report(e) }
  command = choose_command(options.command.texts()) catch e { return cli.report(e) }
  epoch = choose_epoch(options.epoch) catch e { return cli.report(e) }
  rules = Rules { epoch, quiet: options.quiet, is_release: options.release }
  own_files = descriptors.own_files()

  // The follower starts before the build, or it would take the build's first files for old ones.
  follower = Follower.start(options.tree.setting(), rules, own_files) catch e {
    return io.report(summary.own_failure, "timeclamp: {e}")
  }

  session.run(follower, command, options.max_wait, options.report?.setting(), own_files)
}

// The rest of this file has the claims about the whole program, under the numbers of the rules in
// NOTES.md. Each heading also says where its rules' other claims are.

// ## Rules 1 to 3: times are only lowered, and only once a file is quiet and closed
// `clamp.attempt_in` claims that of one attempt, and `Follower.advance` claims that a write ends a
// wait. These leave no way around either.

// Nothing else changes the disk, apart from the build and the report (rule 11). The claims of
// `Root.open` say that it only opens the tree.
claim never uses files except [files.read, Root.open, clamp.attempt_in, exec.start, io.save]

// Every attempt comes by this one route, so the claims along it cover them all.
claim never uses clamp.attempt_in except [clamp.attempt]
claim never uses clamp.attempt except [Follower.advance]

// Only an attempt can say that a file was found closed.
claim never uses Wait.checked except [clamp.attempt_in]

// Each attempt goes by the mode, the quiet interval and the epoch that the user asked for.
claim before clamp.attempt(_, _, _, rules, _) {
  last cli.read<Options> returned options
    and rules.is_release == options.release
    and rules.quiet == options.quiet
    and last choose_epoch(options.epoch) returned epoch
    and rules.epoch == epoch
}

// ## Rules 4 and 5: a success leaves nothing late
// `main` claims that above, by way of `session.run` and `Follower.try_to_finish`.

// The files that count as old, and so may stay late, are listed before the build starts.
claim before Follower.start(_, _, _) { exec.start never called }

// ## Rule 6: no link is followed out of the tree
// `Root.open` claims that it finds the tree at one of its places, and `clamp.attempt` and
// `tree.list` claim that they go on from there by calls that follow no link.

// The tree's places are worked out once, from the path on the command line, before the build
// starts.
claim before Root.new(path) {
  Root.new never called
    and exec.start never called
    and last cli.read<Options> returned options
    and path == options.tree.setting()
}

// Files are only clamped and listed below a folder that was found at one of those places.
claim before clamp.attempt(top, _, _, _, _) { is_top(top) }
claim before tree.list(top, _) { is_top(top) }
claim before Root.open(root) { last Root.new returned root }

spec fn is_top(folder: io.Folder) -> Bool {
  any Root.open(_) returned top { identical(top, folder) }
}

// ## Rules 7 and 8: a release waits for its build, and a failed build's status is the tool's
// `main` claims the status above.

// Until a release's build has exited with 0, nothing is clamped. Nor is the tree listed or watched,
// which would raise its folders' access times.
claim before clamp.attempt(_, _, _, _, _) { is_past_any_release_build() }
claim before tree.list(_, _) { is_past_any_release_build() }
claim before file_watch.watch_tree(_, _) { is_past_any_release_build() }

spec fn is_past_any_release_build() -> Bool {
  last cli.read<Options> returned options
    and last choose_command returned command
    and (not options.release or command.is_empty() or has_build_succeeded())
}

spec fn has_build_succeeded() -> Bool {
  last Children<()>.next returned some(:exited(_, ended)) and ended.status is :exited(0)
}

// ## Rule 9: the build gets its own words
// `choose_command` claims which those are.

// The build is all that follows TREE on the command line, less one -- straight after it.
claim before choose_command(words) {
  last cli.read<Options> returned options and words == options.command.texts()
}

claim before build.Build.start(program, arguments) {
  last choose_command returned command
    and command.size > 0
    and program == command[0]
    and arguments == command[1..]
}

// ## Rule 10: it reads no file, and looks at little outside the tree
// The first list limits which calls it makes, and the second limits where it makes them.

// The limits let it read anything, but it only asks about names, and never reads a file's contents.
claim never uses files except [
  // These take a path, and so may follow a link.
  io.stat,
  io.stat_no_follow,
  io.real_path,
  io.is_within,
  io.list_names,
  file_details.metadata,
  file_details.link_target,
  io.Folder.open_to_read,
  io.Folder.open_to_edit,
  file_watch.watch_tree,
  file_watch.TreeWatch.next,
  io.save,
  // These work below an open folder, and follow none.
  io.Folder.stat,
  io.Folder.with_parent,
  io.Folder.is_open_for_writing,
  file_details.metadata_in,
  file_details.set_metadata,
  file_trees.walk_in,
  file_trees.metadata_of,
  exec.start,
]

// Outside the tree, it only looks in order to find the tree, start the build, know what it was
// given open and write the report. The functions that do so have claims on where they look.
claim never uses files except [
  Root.new,
  Root.open,
  exec.start,
  descriptors.own_files,
  report.save,
  // The watch is on the tree's path, as the next claim says.
  file_watch.watch_tree,
  file_watch.TreeWatch.next,
  // These need an open folder, and only `Root.open` gives one out.
  io.Folder.stat,
  io.Folder.with_parent,
  io.Folder.is_open_for_writing,
  file_details.metadata_in,
  file_details.set_metadata,
  file_trees.walk_in,
  file_trees.metadata_of,
]

claim before file_watch.watch_tree(path, _) {
  last Root.new returned root and path == root.path and Root.open returned _
}

// ## Rules 11 and 12: the report is all that it writes
// `report.save` claims that FILE was found to be outside the tree, and `main` claims above that
// there's one save at most, which a success has to include.

// Nothing is saved but the file that --report names, and only once the run has been summed up.
claim never uses io.save except [report.save]

claim before report.save(file, lines, _, _) {
  last cli.read<Options> returned options
    and options.report is some(named)
    and file == named.setting()
    and last session.Session.sum_up returned ending
    and lines == ending.lines
}
