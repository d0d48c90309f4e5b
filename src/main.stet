// qticheck FILE...
//
// Checks QTI 2.1 question files, and prints each one's findings and marking key.
import cli
import io
import ./report
import ./review

// Checks QTI 2.1 question files, prints their marking keys, and flags any whose declared maximum
// score is out of reach. Exits with 0 if every file is sound, 1 if any is faulty, 2 if any can't
// be read, and 3 if none is faulty but some are unchecked.
data Options { files: List<cli.File> } where files.size > 0, "name at least one FILE"

Options is cli.Cli { files as "FILE" }

// How many files ended each way.
data Tally { sound: Int = 0, faulty: Int = 0, unchecked: Int = 0, unreadable: Int = 0 }

fn Tally.exit_code(self) -> u8 {
  claim (result == 0) == (@faulty <= 0 and @unchecked <= 0 and @unreadable <= 0)

  if @unreadable > 0 { 2 } else if @faulty > 0 { 1 } else if @unchecked > 0 { 3 } else { 0 }
}

fn Tally.summary(self) -> Text {
  files = (@sound + @faulty + @unchecked + @unreadable).with_noun("file", "files")
  rest = if @unreadable > 0 { ", {@unreadable} unreadable" } else { "" }
  "{files}: {@sound} sound, {@faulty} faulty, {@unchecked} unchecked{rest}"
}

fn main() -> u8 {
  options = cli.read<Options>("qticheck") catch e { return cli.report(e) }
  var tally = Tally {}
  for file in options.files {
    bytes = io.read(file.path()) catch e {
      _ = io.report(2, "qticheck: {e}")
      tally.unreadable += 1
      continue
    }

    checked = review.check(bytes)
    Console.print(report.for_file(file.text(), checked))
    match checked.verdict() {
      :sound => tally.sound += 1
      :faulty => tally.faulty += 1
      :unchecked => tally.unchecked += 1
    }
  }

  Console.print(tally.summary())
  tally.exit_code()
}
