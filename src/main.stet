// truss [--only NAME] [--idle-below FORCE] [FILE]
//
// Reads a truss from the named file or standard input, and prints what the check found.
import cli
import io
import system
import ./check { Checked, check_truss }
import ./combined { check_combinations }
import ./combined_report { combined_answer, combined_refusal }
import ./loads { Design }
import ./parse
import ./report
import ./truss { Truss, largest_number }

// Checks a pin-jointed plane truss.
data Options {
  file: cli.FileOrDash?,  // the truss, or standard input if there's none
  only: Text?,            // solve just this combination, and report on it in full
  idle_below: Force?,     // show a member as idle if it carries under FORCE kN and isn't overloaded
}

Options is cli.Cli {
  file as "FILE", only as "--only NAME", idle_below as "--idle-below FORCE"
}

type Force = F64 where 0.0 < it <= largest_number, "has to be above zero, and at most 1e15"

table Exit    | code: u8 {
  holds       | 0
  unsafe      | 1
  bad_input   | 2
  mechanism   | 3
  imprecise   | 4
  output_lost | 5
}

const imprecise_reason = "it's almost a mechanism, or its stiffnesses differ too widely"

fn stop(exit: Exit, message: Str) -> u8 {
  io.report(exit.code, "truss: {system.unquoted_line(message)}")
}

// The exit codes that README.md gives for each result.
spec fn exit_code_for(checked: Checked) -> Int {
  match checked {
    :solved(findings) => if findings.verdict is :holds { 0 } else { 1 }
    :refused(_) => 3
  }
}

fn main() -> u8 {
  // Once the command line is accepted, the output and the exit code are those of the check.
  claim never uses Stdout except [check_file, cli.read, cli.report]
  claim after cli.read<Options>(_, _, _, _, _) returned _ { check_file called }
  claim every check_file(_) returned code { result == code }

  options = cli.read<Options>("truss", reject_repeats: true) catch e { return cli.report(e) }
  check_file(options)
}

fn check_file(options: Options) -> u8 {
  // The truss that's checked is the one that was read, under the combination that was asked for.
  claim before check_one(checked, _) {
    last parse.read_design(_) returned design and match options.only {
      none => design.combinations.is_empty() and identical(checked, design.truss)
      some(name) => any combination in design.combinations {
        combination.name == name and identical(checked, design.under(combination))
      }
    }
  }

  claim before check_all(checked, _) {
    last parse.read_design(_) returned design
      and identical(checked, design)
      and not design.combinations.is_empty()
      and options.only is none
  }

  // Members only count as idle below the force that was given.
  claim before check_one(_, idle_below) { identical(idle_below, options.idle_below) }
  claim before check_all(_, idle_below) { identical(idle_below, options.idle_below) }

  // The output and the exit code are those of the check. With no check, nothing is printed.
  claim never uses Stdout except [check_one, check_all]
  claim check_one.calls.size + check_all.calls.size <= 1
  claim every check_one(_, _) returned code { result == code }
  claim every check_all(_, _) returned code { result == code }
  claim if check_one never called and check_all never called { result == 2 }

  input = io.reader_or_stdin(options.file?.path()).read_all() catch e {
    return stop(:bad_input, "{e}")
  }

  design = parse.read_design(input) catch mistake {
    place = if mistake.line is some(line) { "line {line}: " } else { "" }
    return stop(:bad_input, "{place}{mistake.message}")
  }

  if options.only is some(name) {
    combination = design.combinations.first_where(combination => combination.name == name)
      else return stop(:bad_input, "there's no combination named `{name}`")
    return check_one(design.under(combination), options.idle_below)
  }

  if design.combinations.is_empty() { return check_one(design.truss, options.idle_below) }
  check_all(design, options.idle_below)
}

fn check_one(truss: Truss, idle_below: F64?) -> u8 {
  claim check_truss called
  claim before check_truss(checked) { identical(checked, truss) }

  // What's printed is the report on that check and nothing else, and the exit code agrees with it.
  claim every check_truss(_) returned checked {
    if io.with_stdout failed _ {
      result == 5
    } else {
      result == exit_code_for(checked)
        and io.printed() == match checked {
          :solved(findings) => report.answer(truss, findings, idle_below).bytes
          :refused(mechanism) => report.refusal(truss, mechanism).bytes
        }
    }
  }

  // With no result, nothing is printed, and the exit code can't be taken for a verdict.
  claim if not check_truss returned _ { io.printed() == [] and result == 4 }

  checked = check_truss(truss) catch _ {
    return stop(:imprecise, "can't solve this accurately: {imprecise_reason}")
  }

  (text, exit) = match checked {
    :solved(findings) => (
      report.answer(truss, findings, idle_below),
      if findings.verdict is :holds { Exit.holds } else { Exit.unsafe },
    )
    :refused(mechanism) => (report.refusal(truss, mechanism), Exit.mechanism)
  }

  finish(text, exit)
}

fn check_all(design: Design, idle_below: F64?) -> u8 {
  claim check_combinations called
  claim before check_combinations(checked) { identical(checked, design) }

  // What's printed is the report on that check and nothing else. The exit code is only 0 if the
  // truss holds under every combination.
  claim every check_combinations(_) returned combined {
    if io.with_stdout failed _ {
      result == 5
    } else {
      match combined {
        :solved(solved) => io.printed() == combined_answer(design.truss, solved, idle_below).bytes
          and result == if every one in solved { one.findings.verdict is :holds } { 0 } else { 1 }
        :refused(refused) =>
          io.printed() == combined_refusal(design.truss, refused).bytes and result == 3
      }
    }
  }

  claim if not check_combinations returned _ { io.printed() == [] and result == 4 }

  combined = check_combinations(design) catch unsolved {
    names = unsolved.names.join(", ")
    return stop(:imprecise, "can't solve this accurately under {names}: {imprecise_reason}")
  }

  (text, exit) = match combined {
    :solved(solved) => (
      combined_answer(design.truss, solved, idle_below),
      if solved.all(one => one.findings.verdict is :holds) { Exit.holds } else { Exit.unsafe },
    )
    :refused(refused) => (combined_refusal(design.truss, refused), Exit.mechanism)
  }

  finish(text, exit)
}

fn finish(text: Str, exit: Exit) -> u8 {
  io.with_stdout(add => add(text)) catch e {
    return stop(:output_lost, "the output is incomplete: {e}")
  }

  exit.code
}
