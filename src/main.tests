// These tests run the real main on a simulated machine: on the examples, and on input or output
// that fails. The tests of each rule are in command/, and use the public helpers here.
import server/scenarios { CommandResult, run_command, start_command }

const first_example: Str = embed "../examples/first.txt"
const panel_example: Str = embed "../examples/panel.txt"
const faults_example: Str = embed "../examples/faults.txt"
const landmarks_example: Str = embed "../examples/landmarks.txt"
const surface_example: Str = embed "../examples/surface.txt"

fn with_example_files(scene: fn()) {
  files: List<(Str, [u8])> = [("panel", panel_example), ("faults", faults_example)]
  scenarios.run(main, autostart: false, files: files, scene)
}

// Runs the command with the survey as its standard input, so its messages begin with "-:".
pub fn run_survey(survey: Str, options: Str = "") -> CommandResult {
  var result = CommandResult {}
  scenarios.run(main, autostart: false, () => {
    result = run_command("{options} -", input: survey)
  })

  result
}

// A row of the report's table. Its figures are its area, and then any share.
pub data PrintedRow { layer: Text, kind: Text, outlines: Text, figures: List<Text> }

pub PrintedRow is Shown {
  fn text(self) -> Text { "{@layer} {@kind} {@outlines} {@figures.join(" ")}" }
}

// The table ends at the first blank line, and its columns are two or more spaces apart.
pub fn printed_rows(report: Str) -> List<PrintedRow> {
  report.cut_text("\n\n").0.lines()[1..].map(line => {
    cells = line.split_text("  ").map(cell => Text(cell.trim())).filter(cell => not cell.is_empty())
    PrintedRow { layer: cells[0], kind: cells[1], outlines: cells[2], figures: cells[3..] }
  })
}

test "measures the survey that README.md begins with" with scenarios {
  stdout = """
    Layer    Damage   Outlines  Area (cm²)
    visible  flaking         1       24.00
    uv       flaking         1       24.00
    (all)    flaking         2       36.00
    (all)    (all)           2       36.00

    Measured through:
      uv -> visible (line 4)

    """
  expect run_survey(first_example) == CommandResult { stdout }
}

test "measures a sound survey" with scenarios {
  with_example_files(() => {
    expect run_command("panel") == CommandResult {
      stdout: """
        Layer    Damage      Outlines  Area (cm²)
        visible  flaking            1       15.00
        visible  crack              1        1.51
        visible  (all)              2       16.51
        uv       flaking            1       18.75
        xray     paint loss         1        7.39
        (all)    flaking            2       29.38
        (all)    crack              1        1.51
        (all)    paint loss         1        7.39
        (all)    (all)              4       31.34

        Measured through:
          uv -> visible (line 8)
          xray -> uv -> visible (lines 9, 8)

        """,
    }

    expect run_command("--places 5 panel").stdout.contains(" 7.38889\n")
  })

  expect run_survey(panel_example, "--exact").stdout.contains(" 133/18\n")
}

test "reports each fault with its line, and measures the rest" with scenarios {
  stdout = """
    Layer    Damage   Outlines     Area (cm²)
    visible  flaking    1 of 2  at least 4.00
    uv       crack      0 of 1        refused
    detail   crack      0 of 1        refused
    (all)    flaking    1 of 2  at least 4.00
    (all)    crack      0 of 2        refused
    (all)    (all)      1 of 4  at least 4.00

    """
  stderr = """
    faults:2: uv isn't measured: its calibrated chains to visible disagree (see line 7)
    faults:4: detail isn't measured: every chain to visible involves an uncalibrated view: xray (line 3)
    faults:7: chains from visible to uv disagree: 1,0 lands at 201/100,0 by line 7, but at 2,0 by line 6
    faults:11: outline crosses or touches itself: the edge from 100,0 to 140,40 meets the edge from 140,0 to 100,40

    """
  expect run_survey(faults_example).exit_code == 1
  with_example_files(() => {
    expect run_command("faults") == CommandResult { exit_code: 1, stdout, stderr }
  })
}

test "measures through a fit, and stops a layer that was registered backward" with scenarios {
  stdout = """
    Layer  Damage  Outlines       Area (cm²)
    uv     loss           1           100.50
    xray   loss      0 of 1          refused
    (all)  loss      1 of 2  at least 100.50
    (all)  (all)     1 of 2  at least 100.50

    Measured through:
      uv -> visible (line 6)

    Landmarks:
      visible and uv: 4 of 4 within tolerance, widest gap 0.05 cm (line 8)
      visible and xray: 0 of 2 within tolerance, widest gap 15.83 cm (line 9)

    """
  stderr = """
    -:3: xray isn't measured: landmarks miss the tolerance (see lines 8, 9)
    -:8: landmark top left nail misses the tolerance: visible and xray land 1.68 cm apart
    -:9: landmark top right nail misses the tolerance: visible and xray land 15.83 cm apart

    """
  expect run_survey(landmarks_example) == CommandResult { exit_code: 1, stdout, stderr }
}

test "gives shares of a surface that was traced on a layer with no damage" with scenarios {
  stdout = """
    Layer    Damage   Outlines  Area (cm²)  Share (%)
    visible  flaking         1       24.00       4.00
    visible  loss            1       60.00       5.00
    visible  (all)           2       84.00       9.00
    (all)    flaking         1       24.00       4.00
    (all)    loss            1       60.00       5.00
    (all)    (all)           2       84.00       9.00

    Surface: 600.00 cm² (line 5)

    """
  expect run_survey(surface_example) == CommandResult { stdout }
}

test "prints no areas for input that it can't read" with scenarios {
  with_example_files(() => {
    expect run_command("x")
      == CommandResult { exit_code: 2, stderr: "condition-map: x: no such file or folder\n" }
    expect run_command("--exact --places 1 panel").exit_code == 2
    expect run_command("--help").stdout.contains("usage")
  })

  expect run_survey(panel_example + "damage ir crack: 0,0 1,0 0,1")
    == CommandResult { exit_code: 2, stderr: "-:16: no layer is named ir\n" }
  expect run_survey("").stderr.starts_with("-: no layer has a scale")
}

test "a word that a message quotes can't hide the messages after it" with scenarios {
  input = panel_example + "damage \u{1b}[8m crack:\ndamage uv crack: \u{1b}[8m"
  stderr = """
    -:16: no layer is named \u{fffd}[8m
    -:17: '\u{fffd}[8m' isn't a point such as 12,-0.5

    """
  expect run_survey(input).stderr == stderr
}

test "says so if the report is lost" with scenarios {
  with_example_files(() => {
    process = start_command("panel")
    process.close_output()
    expect process.wait_for_exit(1m) == 3
  })
}
