// seams FILE [--dxf EXPORT]... [--measurements]
// seams EXPORT --corners
//
// Reads a pattern file, and prints what's wrong with the garment.
import cli
import io
import system
import ./check
import ./corners
import ./dxf
import ./measurements
import ./reader
import ./statement { Mistake }

// Measures the edges that will be sewn together in every size of a garment.
data Options {
  file: cli.FileOrDash,  // the pattern file, or - for standard input
  dxf: List<cli.File>,   // a DXF-AAMA export to read outlines from
  measurements: Bool,    // also print every length that was measured
  corners: Bool,         // read FILE as an export, and print a `corners` statement for each block
}
  where not corners or (dxf.is_empty() and not measurements),
    "--corners takes just an export, and no other option"

Options is cli.Cli { file as "FILE", dxf as "--dxf EXPORT" }

const exit_faults_found: u8 = 1
const exit_unreadable: u8 = 2
const exit_output_lost: u8 = 3

fn report_error(exit_code: u8, message: Str) -> u8 {
  io.report(exit_code, "seams: {system.unquoted_line(message)}")
}

fn report_mistake(mistake: Mistake, pattern_file: Str) -> u8 {
  report_error(exit_unreadable, "{mistake.file else pattern_file}: {mistake}")
}

fn report_lost_output(error: io.Error) -> u8 {
  report_error(exit_output_lost, "the output is incomplete: {error}")
}

fn print_corners(file: cli.FileOrDash) -> u8 {
  blocks = dxf.read_blocks(file.text(), io.reader_or_stdin(file.path()).read_all()) catch e {
    return match e {
      io.Error(error) => report_error(exit_unreadable, "{error}")
      Mistake(mistake) => report_mistake(mistake, file.text())
    }
  }

  io.with_stdout(print => print(corners.statements(blocks))) catch e {
    return report_lost_output(e)
  }

  0
}

fn read_source(file: cli.FileOrDash) -> Text {
  io.reader_or_stdin(file.path()).read_all().into_text()
    else fail Mistake { line: none, message: "it isn't UTF-8 text" }
}

fn read_exports(files: [cli.File]) -> List<dxf.Block> {
  files.flat_map(file => dxf.read_blocks(file.text(), io.reader(file.path()).read_all()))
}

fn main() -> u8 {
  // The garment that was read is checked, and all that's found is put in the report.
  claim after reader.read_garment returned _ {
    check.findings returned _ and check.report returned _
  }

  claim before check.findings(checked) {
    last reader.read_garment returned given and identical(checked, given)
  }

  claim before check.report(_, reported) {
    last check.findings returned found and reported == found
  }

  // Unless output was lost, it ends with that report, and the exit code says if there are faults.
  claim after check.findings returned found {
    result == exit_output_lost or result == if found.is_empty() { 0 } else { exit_faults_found }
  }

  claim after check.report returned report {
    result == exit_output_lost or (io.printed() is some(out) and out.ends_with(report))
  }

  options = cli.read<Options>("seams") catch e { return cli.report(e) }
  if options.corners { return print_corners(options.file) }

  garment = reader.read_garment(read_source(options.file), read_exports(options.dxf)) catch e {
    return match e {
      io.Error(error) => report_error(exit_unreadable, "{error}")
      Mistake(mistake) => report_mistake(mistake, options.file.text())
    }
  }

  findings = check.findings(garment)
  tables = if options.measurements { measurements.tables(garment) } else { "" }
  io.with_stdout(print => print(tables + check.report(garment, findings))) catch e {
    return report_lost_output(e)
  }

  if findings.is_empty() { 0 } else { exit_faults_found }
}
