// qticheck FILE...
//
// Checks QTI 2.1 question files, and prints each one's findings and marking key.
import cli
import io
import system
import tasks
import ./report
import ./review { Verdict }

// Checks QTI 2.1 question files, prints their marking keys, and flags any whose declared maximum
// score, pass mark or minimum is out of reach. Exits with 0 if every file is sound, 1 if any is
// faulty, 2 if any can't be read or is too large to check, and 3 if none is faulty but some are
// unchecked.
data Options { files: List<cli.File> } where files.size > 0, "name at least one FILE"

Options is cli.Cli { files as "FILE" }

// No question is this large. Reading a file of any size could use up the memory, and end the run.
const max_file_bytes = 100_000_000

// A file of tiny elements can take hundreds of times its size to check, so that has a limit too.
// The largest file that's mostly embedded media needs about half of this.
const max_memory_bytes = 1_000_000_000

// How many files ended each way.
data Tally { sound: Int = 0, faulty: Int = 0, unchecked: Int = 0, unreadable: Int = 0 }

fn Tally.exit_code(self) -> u8 {
  claim (result == 0) == (@faulty <= 0 and @unchecked <= 0 and @unreadable <= 0)
  claim (result == 2) == (@unreadable > 0)
  claim (result == 1) == (@faulty > 0 and @unreadable <= 0)
  claim (result == 3) == (@unchecked > 0 and @faulty <= 0 and @unreadable <= 0)

  if @unreadable > 0 { 2 } else if @faulty > 0 { 1 } else if @unchecked > 0 { 3 } else { 0 }
}

fn Tally.summary(self) -> Text {
  files = (@sound + @faulty + @unchecked + @unreadable).with_noun("file", "files")
  rest = if @unreadable > 0 { ", {@unreadable} unreadable" } else { "" }
  "{files}: {@sound} sound, {@faulty} faulty, {@unchecked} unchecked{rest}"
}

// Returns a file's verdict and report. If they take too much memory, this fails, and the run goes
// on.
fn judge(name: Str, bytes: [u8]) -> (Verdict, Text) {
  claim if succeeds {
    result.0 == review.check(bytes).verdict()
      and result.1 == report.for_file(name, review.check(bytes))
  }

  tasks.isolated(limits: tasks.Limits { memory: max_memory_bytes }, () => {
    checked = review.check(bytes)
    (checked.verdict(), report.for_file(name, checked))
  })
}

// Prints a file's report, and returns its verdict, or none if it can't be read or checked.
fn check_file(file: cli.File) -> Verdict? {
  claim (result is none) == (io.read failed _ or judge failed _)
  claim if result is none { io.printed() == "" }
  claim if result is some(verdict) {
    any io.read(path, _) returned bytes {
      path == file.path()
        and verdict == review.check(bytes).verdict()
        and io.printed() == report.for_file(file.text(), review.check(bytes)) + "\n"
    }
  }

  bytes = io.read(file.path(), max_file_bytes) catch e {
    _ = io.report(2, "qticheck: {e}")
    return none
  }

  (verdict, text) = judge(file.text(), bytes) catch tasks.StopReport(stop) {
    _ = io.report(
      2,
      "qticheck: {file.text()}: it wasn't checked, because {system.unquoted_line(stop.text())}",
    )
    return none
  }

  Console.print(text)
  verdict
}

// How many files so far have ended this way.
spec fn files_that_were(outcome: Verdict?) -> Int {
  check_file.calls.count(call => call.result == some(outcome))
}

spec fn is_up_to_date(tally: Tally) -> Bool {
  tally.sound == files_that_were(:sound)
    and tally.faulty == files_that_were(:faulty)
    and tally.unchecked == files_that_were(:unchecked)
    and tally.unreadable == files_that_were(none)
}

fn main() -> u8 {
  // Each file that's named is checked once, in order, however the ones before it ended.
  claim cli.read<Options> called
  claim before check_file(file) {
    last cli.read<Options> returned options and options.files.get(check_file.calls.size) == file
  }

  claim every cli.read<Options> returned options { check_file.calls.size == options.files.size }

  // The summary counts the files' verdicts.
  claim before Tally.summary(tally) { is_up_to_date(tally) }

  // 2 outranks 1, 1 outranks 3, and 0 means that every file was read and is sound.
  claim if cli.read<Options> returned _ {
    result
      == if files_that_were(none) > 0 {
        2
      } else if files_that_were(:faulty) > 0 {
        1
      } else if files_that_were(:unchecked) > 0 {
        3
      } else {
        0
      }
  }

  options = cli.read<Options>("qticheck") catch e { return cli.report(e) }
  var tally = Tally {}
  for at, file in options.files {
    invariant check_file.calls.size == at and is_up_to_date(tally)

    match check_file(file) {
      some(:sound) => tally.sound += 1
      some(:faulty) => tally.faulty += 1
      some(:unchecked) => tally.unchecked += 1
      none => tally.unreadable += 1
    }
  }

  Console.print(tally.summary())
  tally.exit_code()
}
