// condition-map [--places N | --exact] FILE
//
// Prints the areas on standard output, and whatever was refused or found wrong on standard error.
import cli
import io
import printf
import ./figure { Precision }
import ./measure { Findings, measure }
import ./parser { parse }
import ./problems { problems_in }
import ./report { report }
import ./survey { Problem }

// Prints the damaged area of an artwork, by layer and kind, from a survey file (- for standard
// input) with lines such as these:
//
//   layer visible calibrated
//   layer uv calibrated
//   reference visible: 400 px = 10 cm
//   register uv to visible: scale 1/2 then rotate 90 then shift 900 0
//   damage uv flaking: 0,0 80,0 80,60
data Options {
  file: cli.FileOrDash,
  places: u8?,  // round areas, shares and gaps to N decimal places, and not 2
  exact: Bool,  // print areas and shares as exact fractions
} where not (exact and places is not none), "--exact doesn't go with --places"

Options is cli.Cli { file as "FILE", places as "--places N" }

const default_places: u8 = 2

fn Options.precision(self) -> Precision {
  if @exact { :exact } else { :places(@places else default_places) }
}

table Outcome  | exit_code: u8 {
  all_measured | 0
  has_problems | 1
  bad_input    | 2
  output_lost  | 3
}

fn located(file: cli.FileOrDash, problem: Problem) -> Text {
  line = problem.line.map(number => ":{number}") else ""
  printf.replace_control_chars("{file.text()}{line}: {problem.message}")
}

fn print_problems(file: cli.FileOrDash, problems: [Problem]) {
  claim io.print_error.calls.size == problems.size
  claim before io.print_error(text) {
    problems.get(io.print_error.calls.size) is some(problem) and text == located(file, problem)
  }

  for problem in problems { io.print_error(located(file, problem)) }
}

spec fn is_complete(findings: Findings) -> Bool {
  (every verdict in findings.verdicts { verdict is :measured(_) })
    and findings.extent is none | some(:measured(_, _))
    and (every circuit in findings.loops { circuit.disagreement is none })
    and every pair in findings.pairs { not pair.has_failed() }
}

fn run(options: Options) -> Outcome {
  // Once a survey has been measured, its exit code says whether anything was wrong with it.
  claim result is not :bad_input or measure never called
  claim result is not :output_lost or io.write_stdout failed _
  claim if result is :all_measured {
    any measure(_, _) returned findings { is_complete(findings) }
  }

  claim if result is :has_problems {
    any measure(_, _) returned findings { not is_complete(findings) }
  }

  // The figures are worked out for the places that they're printed to.
  claim before measure(_, precision) { precision == options.precision() }

  // No area is printed until all of the problems have been.
  claim before io.write_stdout(_) {
    any measure(survey, _) returned findings {
      any print_problems(_, problems) returned _ {
        problems == problems_in(survey, findings, options.precision())
      }
    }
  }

  input = io.reader_or_stdin(options.file.path()).read_all() catch e {
    io.print_error("condition-map: {e.unquoted()}")
    return :bad_input
  }

  survey = parse(input) catch invalid {
    print_problems(options.file, invalid.problems)
    return :bad_input
  }

  findings = measure(survey, options.precision())
  problems = problems_in(survey, findings, options.precision())
  print_problems(options.file, problems)

  io.write_stdout(report(survey, findings, options.precision())) catch e {
    io.print_error("condition-map: the report is incomplete: {e.unquoted()}")
    return :output_lost
  }

  if problems.is_empty() { :all_measured } else { :has_problems }
}

fn main() -> u8 {
  claim cli.read failed _ or any run(_) returned outcome {
    (result == 0) == (outcome is :all_measured) and (result == 1) == (outcome is :has_problems)
  }

  options = cli.read<Options>("condition-map") catch e { return cli.report(e) }
  run(options).exit_code
}
