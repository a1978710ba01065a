// Every reason to refuse a run whose command line is sound, from top to bottom in the order in
// which they're checked. A run passes `check_names` and then `open_files`, or exits with code 2.
import error
import exec
import io
import ./harmful_file { HarmfulFile }
import ./history_file { HistoryFile }
import ./journal { Journal, Refusal }

pub data Paths { harmful: Path, history: Path, journal: Path? }

pub data Files { harmful: HarmfulFile, history: HistoryFile, journal: Journal? }

pub fn check_names(paths: Paths, helper: Setting, command: Command) {
  // The runtime won't run a program in a folder that the pool may write to. So these come before
  // the helper is checked, or the helper would get the blame.
  if paths.journal is some(path) and io.stat(path)?.kind == :folder { fail Refusal.not_its_own }
  for path in [paths.harmful, paths.history] {
    if io.stat(path)?.kind == :folder { fail io.error(path, :is_folder) }
  }

  exec.check_exists(command) catch e { fail error.other("can't run {helper}: {e}") }
}

// Makes the files if they're missing, so that one that can't be written is found before any work.
// `words` are the helper's name and arguments.
pub fn open_files(paths: Paths, words: [Text]) -> Files {
  // Whatever was added to the input would be read as another request, without end.
  if is_standard_input("/dev/stdout") { fail error.other("the results can't go in the input") }
  if is_standard_input(paths.harmful) {
    fail error.other("the input is the file of harmful requests, so name another with --harmful")
  }

  if is_standard_input(paths.history) {
    fail error.other("the input is the history file, so name another with --history")
  }

  // A rerun of that file would take the results for requests.
  if is_same_regular_file("/dev/stdout", paths.harmful) {
    fail error.other("the results can't go in the file of harmful requests")
  }

  // From here on, each file is made first, since only one that exists can be recognized under
  // another name.
  journal = paths.journal.map(path => {
    if io.stat(path) is none { _ = io.open_to_write(path, durable: false) }
    if not is_file_of_its_own(path, paths) { fail Refusal.not_its_own }

    // This refuses one that's in use, and then one that's damaged or is for another helper.
    Journal.open(path, words)
  })

  harmful = HarmfulFile.open(paths.harmful)
  if is_same_regular_file(paths.harmful, paths.history) {
    fail error.other("the history can't go in the file of harmful requests")
  }

  Files { harmful, history: HistoryFile.begin(paths.history), journal }
}

fn is_file_of_its_own(journal: Path, paths: Paths) -> Bool {
  others: List<Path> = ["/dev/stdin", "/dev/stdout", "/dev/stderr", paths.harmful, paths.history]
  io.stat(journal)?.kind == :file and not others.any(other => is_same_regular_file(other, journal))
}

// `Stdin.stat_file` would miss a file that's partly read, or that's open for writing too.
fn is_standard_input(path: Path) -> Bool { is_same_regular_file("/dev/stdin", path) }

// A terminal, a pipe or /dev/null keeps nothing, so it does no harm to share one.
fn is_same_regular_file(first: Path, second: Path) -> Bool {
  io.stat(first)?.kind == :file and io.is_same_file(first, second)
}
