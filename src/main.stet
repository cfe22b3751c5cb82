// truss [FILE]
//
// Reads a truss from the named file or standard input, and prints what the check found.
import cli
import io
import system
import ./check { check_truss }
import ./parse
import ./report

// Checks a pin-jointed plane truss.
data Options {
  file: cli.FileOrDash?,  // the truss, or standard input if there's none
}

Options is cli.Cli { file as "FILE" }

table Exit    | code: u8 {
  holds       | 0
  unsafe      | 1
  bad_input   | 2
  mechanism   | 3
  imprecise   | 4
  output_lost | 5
}

fn stop(exit: Exit, message: Str) -> u8 {
  io.report(exit.code, "truss: {system.unquoted_line(message)}")
}

fn main() -> u8 {
  options = cli.read<Options>("truss") catch e { return cli.report(e) }
  input = io.reader_or_stdin(options.file?.path()).read_all() catch e {
    return stop(:bad_input, "{e}")
  }

  truss = parse.read_truss(input) catch mistake {
    place = if mistake.line is some(line) { "line {line}: " } else { "" }
    return stop(:bad_input, "{place}{mistake.message}")
  }

  checked = check_truss(truss) catch _ {
    return stop(
      :imprecise,
      "can't solve this accurately: it's almost a mechanism, or its stiffnesses differ too widely",
    )
  }

  (text, exit) = match checked {
    :solved(findings) => (
      report.answer(truss, findings),
      if findings.verdict is :holds { Exit.holds } else { Exit.unsafe },
    )
    :refused(mechanism) => (report.refusal(truss, mechanism), Exit.mechanism)
  }

  io.with_stdout(add => add(text)) catch e {
    return stop(:output_lost, "the output is incomplete: {e}")
  }

  exit.code
}
