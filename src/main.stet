// seams FILE [--measurements]
//
// Reads a pattern file, and prints what's wrong with the garment.
import cli
import io
import system
import ./check
import ./measurements
import ./reader
import ./statement { Mistake }

// Measures the edges that will be sewn together in every size of a garment.
data Options {
  file: cli.FileOrDash,  // the pattern file, or - for standard input
  measurements: Bool,    // also print every length that was measured
}

Options is cli.Cli { file as "FILE" }

const exit_faults_found: u8 = 1
const exit_unreadable: u8 = 2
const exit_output_lost: u8 = 3

fn report_error(exit_code: u8, message: Str) -> u8 {
  io.report(exit_code, "seams: {system.unquoted_line(message)}")
}

fn read_source(file: cli.FileOrDash) -> Text {
  io.reader_or_stdin(file.path()).read_all().into_text()
    else fail Mistake { line: none, message: "it isn't UTF-8 text" }
}

fn main() -> u8 {
  // The garment that was read is checked, and all that's found is put in the report.
  claim after reader.read_garment returned _ {
    check.findings returned _ and check.report returned _
  }

  claim before check.findings(checked) {
    last reader.read_garment returned given and identical(checked, given)
  }

  claim before check.report(_, reported) {
    last check.findings returned found and reported == found
  }

  // Unless output was lost, it ends with that report, and the exit code says if there are faults.
  claim after check.findings returned found {
    result == exit_output_lost or result == if found.is_empty() { 0 } else { exit_faults_found }
  }

  claim after check.report returned report {
    result == exit_output_lost or (io.printed() is some(out) and out.ends_with(report))
  }

  options = cli.read<Options>("seams") catch e { return cli.report(e) }
  garment = reader.read_garment(read_source(options.file)) catch e {
    return match e {
      io.Error(error) => report_error(exit_unreadable, "{error}")
      Mistake(mistake) => report_error(exit_unreadable, "{options.file.text()}: {mistake}")
    }
  }

  findings = check.findings(garment)
  tables = if options.measurements { measurements.tables(garment) } else { "" }
  io.with_stdout(print => print(tables + check.report(garment, findings))) catch e {
    return report_error(exit_output_lost, "the output is incomplete: {e}")
  }

  if findings.is_empty() { 0 } else { exit_faults_found }
}
