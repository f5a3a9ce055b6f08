// Saves a run's closing lines to the file that --report names.
import io
import system { Setting }

// The file gets all of the lines or none. This never waits for a pipe's reader.
pub fn save(file: Setting, lines: [LogLine]) { io.save("{file}", text_of(lines)) }

fn text_of(lines: [LogLine]) -> Text { lines.map(line => "{line}\n").join("") }
