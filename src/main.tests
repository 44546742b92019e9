// These tests run the real main on a simulated machine.
import random
import server/scenarios { CommandResult, run_command, start_command }
import ./samples { number }

const panel_example: Str = embed "../examples/panel.txt"
const faults_example: Str = embed "../examples/faults.txt"
const landmarks_example: Str = embed "../examples/landmarks.txt"
const surface_example: Str = embed "../examples/surface.txt"

fn with_example_files(scene: fn()) {
  files: List<(Str, [u8])> = [("panel", panel_example), ("faults", faults_example)]
  scenarios.run(main, autostart: false, files: files, scene)
}

// Runs the command with the survey as its standard input, so its messages begin with "-:".
pub fn run_survey(survey: Str, options: Str = "") -> CommandResult {
  var result = CommandResult {}
  scenarios.run(main, autostart: false, () => {
    result = run_command("{options} -", input: survey)
  })

  result
}

// A row of the report's table. Its figures are its area, and then any share.
pub data PrintedRow { layer: Text, kind: Text, outlines: Text, figures: List<Text> }

pub PrintedRow is Shown {
  fn text(self) -> Text { "{@layer} {@kind} {@outlines} {@figures.join(" ")}" }
}

// The table ends at the first blank line, and its columns are two or more spaces apart.
pub fn printed_rows(report: Str) -> List<PrintedRow> {
  report.cut_text("\n\n").0.lines()[1..].map(line => {
    cells = line.split_text("  ").map(cell => Text(cell.trim())).filter(cell => not cell.is_empty())
    PrintedRow { layer: cells[0], kind: cells[1], outlines: cells[2], figures: cells[3..] }
  })
}

test "measures a sound survey" with scenarios {
  with_example_files(() => {
    expect run_command("panel") == CommandResult {
      stdout: """
        Layer    Damage      Outlines  Area (cm²)
        visible  flaking            1       15.00
        visible  crack              1        1.51
        visible  (all)              2       16.51
        uv       flaking            1       18.75
        xray     paint loss         1        7.39
        (all)    flaking            2       29.38
        (all)    crack              1        1.51
        (all)    paint loss         1        7.39
        (all)    (all)              4       31.34

        Measured through:
          uv -> visible (line 8)
          xray -> uv -> visible (lines 9, 8)

        """,
    }

    expect run_command("--places 5 panel").stdout.contains(" 7.38889\n")
  })

  expect run_survey(panel_example, "--exact").stdout.contains(" 133/18\n")
}

test "reports each fault with its line, and measures the rest" with scenarios {
  stdout = """
    Layer    Damage   Outlines     Area (cm²)
    visible  flaking    1 of 2  at least 4.00
    uv       crack      0 of 1        refused
    detail   crack      0 of 1        refused
    (all)    flaking    1 of 2  at least 4.00
    (all)    crack      0 of 2        refused
    (all)    (all)      1 of 4  at least 4.00

    """
  stderr = """
    faults:2: uv isn't measured: its calibrated chains to visible disagree (see line 7)
    faults:4: detail isn't measured: every chain to visible involves an uncalibrated view: xray (line 3)
    faults:7: chains from visible to uv disagree: 1,0 lands at 201/100,0 by line 7, but at 2,0 by line 6
    faults:11: outline crosses or touches itself: the edge from 100,0 to 140,40 meets the edge from 140,0 to 100,40

    """
  expect run_survey(faults_example).exit_code == 1
  with_example_files(() => {
    expect run_command("faults") == CommandResult { exit_code: 1, stdout, stderr }
  })
}

test "words the other faults" with scenarios {
  input = """
    layer vis calibrated
    layer ir uncalibrated
    layer xray uncalibrated
    layer back calibrated
    reference vis: 1 px = 1 in
    register ir to vis: same
    register xray to vis: same
    register xray to ir: shift 1 0
    damage xray loss: 0,0 4,0 \\
      4,4 2,0 0,4
    damage back loss: 0,0 4,0
    """
  stderr = """
    -:3: xray isn't measured: every chain to vis involves an uncalibrated view: ir (line 2), xray (line 3); calibrating xray would clear one
    -:4: back isn't measured: no chain of registrations leads to vis
    -:8: chains from xray to ir disagree: 0,0 lands at 1,0 by line 8, but at 0,0 by lines 7, 6
    -:9: outline crosses or touches itself: the edge from 0,0 to 4,0 meets the edge from 4,4 (line 10) to 2,0
    -:11: outline has fewer than three corners

    """
  expect run_survey(input).stderr == stderr
}

test "prints no areas for input that it can't read" with scenarios {
  with_example_files(() => {
    expect run_command("x")
      == CommandResult { exit_code: 2, stderr: "condition-map: x: no such file or folder\n" }
    expect run_command("--exact --places 1 panel").exit_code == 2
    expect run_command("--help").stdout.contains("usage")
  })

  expect run_survey(panel_example + "damage ir crack: 0,0 1,0 0,1")
    == CommandResult { exit_code: 2, stderr: "-:16: no layer is named ir\n" }
  expect run_survey("").stderr.starts_with("-: no layer has a scale")
}

test "a word that a message quotes can't hide the messages after it" with scenarios {
  input = panel_example + "damage \u{1b}[8m crack:\ndamage uv crack: \u{1b}[8m"
  stderr = """
    -:16: no layer is named \u{fffd}[8m
    -:17: '\u{fffd}[8m' isn't a point such as 12,-0.5

    """
  expect run_survey(input).stderr == stderr
}

test "a stray backslash doesn't get an uncalibrated layer's outline measured" with scenarios {
  ending = each("\\", "\\  # to do: trace it\n")
  input = """
    layer visible calibrated
    layer xray uncalibrated
    reference visible: 10 px = 1 cm
    register xray to visible: same
    damage visible crack {ending}
    damage xray loss: 0,0 100,0 100,100 0,100

    """
  stderr = "-:5: a line can be continued only after its colon\n"
  expect run_survey(input) == CommandResult { exit_code: 2, stderr }
}

test "a backslash inside a line doesn't join two outlines, or two landmarks" with scenarios {
  outlines = """
    layer visible calibrated
    layer xray uncalibrated
    reference visible: 10 px = 1 cm
    register xray to visible: scale 2
    damage visible crack \\ damage xray loss: 0,0 100,0 100,100 0,100
    """
  landmarks = """
    layer visible calibrated
    layer uv calibrated
    reference visible: 10 px = 1 cm
    tolerance: 0.05 cm
    register uv to visible: same
    landmark nail\\landmark knot: visible 5,5 uv 5,5
    damage uv loss: 0,0 100,0 100,100 0,100
    """
  message = "a \\ can only stand at the end of a line, to continue it\n"
  for (input, line) in [(outlines, 5), (landmarks, 6)] {
    expect run_survey(input) == CommandResult { exit_code: 2, stderr: "-:{line}: {message}" }
  }
}

test "a comment may hold a backslash, and a kind may hold a no-break space" with scenarios {
  input = """
    layer visible calibrated  # scans\\front.tif
    reference visible: 10 px = 1 cm
    damage visible paint loss: 0,0 100,0 \\  # see scans\\notes.txt
      100,100 0,100
    damage visible paint\u{a0}loss: 50,0 150,0 150,100 50,100
    """
  stdout = """
    Layer    Damage      Outlines  Area (cm²)
    visible  paint loss         2      150.00
    (all)    paint loss         2      150.00
    (all)    (all)              2      150.00

    """
  expect run_survey(input) == CommandResult { stdout }
}

test "a backslash in a comment continues nothing" with scenarios {
  input = """
    layer visible calibrated
    layer xray uncalibrated
    reference visible: 10 px = 1 cm
    register xray to visible: same
    # damage visible crack \\
    damage xray loss: 0,0 100,0 100,100 0,100

    """
  stdout = """
    Layer  Damage  Outlines  Area (cm²)
    xray   loss      0 of 1     refused
    (all)  loss      0 of 1     refused
    (all)  (all)     0 of 1     refused

    """
  stderr = """
    -:2: xray isn't measured: every chain to visible involves an uncalibrated view: xray (line 2)

    """
  expect run_survey(input) == CommandResult { exit_code: 1, stdout, stderr }
}

test "a no-break space in a layer's name doesn't get its damage measured on another"
    with scenarios {
  input = """
    layer visible calibrated
    layer visible\u{a0}detail uncalibrated
    reference visible: 10 px = 1 cm
    damage visible detail loss: 0,0 100,0 100,100 0,100
    """
  stderr = "-:2: a layer's name has to be one word, with no kind of space in it\n"
  expect run_survey(input) == CommandResult { exit_code: 2, stderr }
}

test "a statement goes on after its colon, across blank lines and comments" with scenarios {
  input = """
    layer visible calibrated
    layer uv calibrated
    reference visible: \\
      400 px = 10 cm
    register uv to visible: scale 2 \\  # fitted on the frame
      then shift 10 0
    damage uv paint loss:\\

      # upper left
      0,0 60,0 \\
      60,40 0,40

    """
  stdout = """
    Layer  Damage      Outlines  Area (cm²)
    uv     paint loss         1        6.00
    (all)  paint loss         1        6.00
    (all)  (all)              1        6.00

    Measured through:
      uv -> visible (line 5)

    """
  expect run_survey(input) == CommandResult { stdout }
}

test "says so if the report is lost" with scenarios {
  with_example_files(() => {
    process = start_command("panel")
    process.close_output()
    expect process.wait_for_exit(1m) == 3
  })
}

const four_nails = """
  layer visible calibrated
  layer uv calibrated
  reference visible: 10 px = 1 cm
  tolerance: 0.05 cm
  register uv to visible: fit
  landmark top left nail: visible 10,20 uv 0,0
  landmark top right nail: visible 210,20 uv 100,0
  landmark knot: uv 100,100 visible 212,220
  landmark signature: visible 10,220 uv 0,100
  damage visible crack: 300,0 400,0 400,10 300,10
  damage uv loss: 0,0 50,0 50,50 0,50

  """

test "measures through a fit whose gaps are exactly the tolerance" with scenarios {
  stdout = """
    Layer    Damage  Outlines  Area (cm²)
    visible  crack          1       10.00
    uv       loss           1      100.50
    (all)    crack          1       10.00
    (all)    loss           1      100.50
    (all)    (all)          2      110.50

    Measured through:
      uv -> visible (line 5)

    Landmarks:
      visible and uv: 4 of 4 within tolerance, widest gap 0.05 cm (line 6)

    """
  expect run_survey(four_nails) == CommandResult { stdout }
}

test "checks fits in either direction, and rounds gaps to 6 places in an exact report"
    with scenarios {
  input = """
    layer visible calibrated
    layer uv calibrated
    layer xray calibrated
    layer raking uncalibrated
    reference visible: 10 px = 1 cm
    register visible to uv: fit
    register xray to visible: fit
    register raking to visible: same
    landmark a: visible 0,0 uv 0,0 xray 90,0
    landmark b: visible 100,0 uv 300,0 xray 90,100
    landmark c: visible 0,90 uv 0,270 xray 0,0 raking 500,500
    landmark old fill: xray 41,51 uv 150,150
    tolerance: 0.15 cm
    damage uv loss: 0,0 100,0 100,100 0,100
    damage xray loss: 90,20 90,50 70,50 70,20
    """
  stdout = """
    Layer  Damage  Outlines  Area (cm²)
    uv     loss           1       100/9
    xray   loss           1           6
    (all)  loss           2       130/9
    (all)  (all)          2       130/9

    Measured through:
      uv -> visible (line 6)
      xray -> visible (line 7)

    Landmarks:
      visible and uv: 3 of 3 within tolerance, widest gap 0.000000 cm (line 9)
      visible and xray: 3 of 3 within tolerance, widest gap 0.000000 cm (line 9)
      visible and raking: not checked
      uv and xray: 1 of 1 within tolerance, widest gap 0.141422 cm (line 12)
      fit of visible to uv (line 6): can't check the landmarks on lines 9, 10, 11
      fit of xray to visible (line 7): can't check the landmarks on lines 9, 10, 11

    """
  expect run_survey(input, "--exact") == CommandResult { stdout }
}

test "says that a fit can't check a mistyped knot beside three nails in a line" with scenarios {
  input = """
    layer visible calibrated
    layer uv calibrated
    reference visible: 1 px = 1 cm
    tolerance: 0.01 cm
    register uv to visible: fit
    landmark left nail: visible 0,0 uv 0,0
    landmark middle nail: visible 50,0 uv 50,0
    landmark right nail: visible 100,0 uv 100,0
    landmark knot: visible 50,100 uv 50,10
    damage uv loss: 0,0 10,0 10,10 0,10
    """
  stdout = """
    Layer  Damage  Outlines  Area (cm²)
    uv     loss           1     1000.00
    (all)  loss           1     1000.00
    (all)  (all)          1     1000.00

    Measured through:
      uv -> visible (line 5)

    Landmarks:
      visible and uv: 4 of 4 within tolerance, widest gap 0.00 cm (line 6)
      fit of uv to visible (line 5): can't check the landmark on line 9

    """
  expect run_survey(input) == CommandResult { stdout }
}

test "lists fits in the file's order, and two landmarks on one spot check each other"
    with scenarios {
  input = """
    layer visible calibrated
    layer uv calibrated
    layer xray calibrated
    layer ir calibrated
    reference visible: 10 px = 1 cm
    tolerance: 0.05 cm
    register VISIBLE to IR: fit
    register uv to visible: fit
    register xray to visible: fit
    landmark a: visible 0,0 uv 0,0 xray 5,0 ir 0,0
    landmark b: visible 100,0 uv 50,0 xray 105,0
    landmark c: visible 100,100 uv 50,50 ir 300,300
    landmark d: visible 0,100 uv 0,50 xray 5,100 ir 0,300
    landmark a again: visible 0,0 xray 5,0
    damage uv loss: 0,0 10,0 10,10 0,10
    """
  stdout = """
    Layer  Damage  Outlines  Area (cm²)
    uv     loss           1        4.00
    (all)  loss           1        4.00
    (all)  (all)          1        4.00

    Measured through:
      uv -> visible (line 8)

    Landmarks:
      visible and uv: 4 of 4 within tolerance, widest gap 0.00 cm (line 10)
      visible and xray: 4 of 4 within tolerance, widest gap 0.00 cm (line 10)
      visible and ir: 3 of 3 within tolerance, widest gap 0.00 cm (line 10)
      fit of visible to ir (line 7): can't check the landmarks on lines 10, 12, 13
      fit of xray to visible (line 9): can't check the landmarks on lines 11, 13

    """
  expect run_survey(input) == CommandResult { stdout }
}

test "finds no gap through an uncalibrated view" with scenarios {
  input = """
    layer visible calibrated
    layer xray uncalibrated
    layer detail calibrated
    reference visible: 10 px = 1 cm
    tolerance: 0 cm
    register xray to visible: fit
    register detail to xray: same
    landmark a: visible 0,0 xray 0,0
    landmark b: visible 100,0 xray 50,0
    landmark c: visible 0,100 xray 0,50 detail 0,50
    damage detail loss: 0,0 10,0 10,10 0,10
    """
  stdout = """
    Layer   Damage  Outlines  Area (cm²)
    detail  loss      0 of 1     refused
    (all)   loss      0 of 1     refused
    (all)   (all)     0 of 1     refused

    Landmarks:
      visible and xray: not checked
      visible and detail: not checked
      fit of xray to visible (line 6): can't check the landmarks on lines 8, 9, 10

    """
  stderr = """
    -:3: detail isn't measured: every chain to visible involves an uncalibrated view: xray (line 2)

    """
  expect run_survey(input) == CommandResult { exit_code: 1, stdout, stderr }
}

test "a landmark that misses is reported, even in a survey with no outlines" with scenarios {
  input = four_nails.cut_text("damage").0 + "landmark stain: uv 0,0 visible 0,0\n"
  result = run_survey(input.replace(": fit", ": scale 2 then shift 10 20"), "--places 3")
  expect result.exit_code == 1
  expect result.stderr == """
    -:8: landmark knot misses the tolerance: visible and uv land 0.200 cm apart
    -:10: landmark stain misses the tolerance: visible and uv land 2.237 cm apart

    """
}

test "prints no areas for a fit that can't be made, or a tolerance in another unit" with scenarios {
  in_a_line = """
    layer visible calibrated
    layer uv calibrated
    reference visible: 10 px = 1 cm
    tolerance: 0.1 cm
    register uv to visible: fit
    landmark a: visible 0,0 uv 0,0
    landmark b: visible 20,21 uv 10,10
    landmark c: visible 60,60 uv 30,30
    damage uv loss: 0,0 50,0 50,50 0,50
    """
  expect run_survey(in_a_line) == CommandResult {
    exit_code: 2,
    stderr: "-:5: 'fit' needs three landmarks that are on both layers, and aren't in one line on uv\n",
  }

  expect run_survey(four_nails.replace("0.05 cm", "0.5 mm")) == CommandResult {
    exit_code: 2,
    stderr: "-:4: the tolerance has to be in the reference's unit, cm\n",
  }
}

test "stops a layer whose gaps are just above the tolerance" with scenarios {
  input = four_nails.replace("0.05 cm", "0.0499 cm")
  stdout = """
    Layer    Damage  Outlines     Area (cm²)
    visible  crack          1           10.0
    uv       loss      0 of 1        refused
    (all)    crack          1           10.0
    (all)    loss      0 of 1        refused
    (all)    (all)     1 of 2  at least 10.0

    Landmarks:
      visible and uv: 0 of 4 within tolerance, widest gap 0.1 cm (line 6)

    """
  stderr = """
    -:2: uv isn't measured: landmarks miss the tolerance (see lines 6, 7, 8, 9)
    -:6: landmark top left nail misses the tolerance: visible and uv land 0.1 cm apart
    -:7: landmark top right nail misses the tolerance: visible and uv land 0.1 cm apart
    -:8: landmark knot misses the tolerance: visible and uv land 0.1 cm apart
    -:9: landmark signature misses the tolerance: visible and uv land 0.1 cm apart

    """
  expect run_survey(input, "--places 1") == CommandResult { exit_code: 1, stdout, stderr }
}

test "a registration that's written backward stops its layer, and those beyond it" with scenarios {
  input = """
    layer visible calibrated
    layer uv calibrated
    layer xray calibrated
    layer detail calibrated
    reference visible: 10 px = 1 cm
    tolerance: 1/10 cm
    register uv to visible: scale 2
    register visible to xray: scale 2
    register detail to xray: scale 1/4
    landmark corner: visible 0,0 uv 0,0 xray 0,0
    landmark nail: visible 60,80 uv 30,40 xray 30,40
    damage uv loss: 0,0 50,0 50,50 0,50
    damage xray loss: 0,0 50,0 50,50 0,50
    damage detail loss: 0,0 40,0 40,40 0,40
    """
  stdout = """
    Layer   Damage  Outlines       Area (cm²)
    uv      loss           1           100.00
    xray    loss      0 of 1          refused
    detail  loss      0 of 1          refused
    (all)   loss      1 of 3  at least 100.00
    (all)   (all)     1 of 3  at least 100.00

    Measured through:
      uv -> visible (line 7)

    Landmarks:
      visible and uv: 2 of 2 within tolerance, widest gap 0.00 cm (line 10)
      visible and xray: 1 of 2 within tolerance, widest gap 7.50 cm (line 11)

    """
  stderr = """
    -:3: xray isn't measured: a landmark misses the tolerance (see line 11)
    -:4: detail isn't measured: a landmark misses the tolerance (see line 11)
    -:11: landmark nail misses the tolerance: visible and xray land 7.50 cm apart

    """
  expect run_survey(input) == CommandResult { exit_code: 1, stdout, stderr }
}

test "a failed pair stops both layers, except one that's on every chain of the other"
    with scenarios {
  input = """
    layer uv calibrated
    layer detail calibrated
    layer xray calibrated
    layer ir calibrated
    layer visible calibrated
    reference visible: 10 px = 1 cm
    tolerance: 0.1 cm
    register uv to visible: scale 2
    register detail to uv: scale 1/4
    register xray to visible: same
    register ir to visible: shift 5 0
    landmark blister: detail 40,40 uv 13,14
    landmark hinge: ir 20,20 xray 20,20
    damage uv loss: 0,0 50,0 50,50 0,50
    damage detail loss: 0,0 40,0 40,40 0,40
    damage xray loss: 200,0 210,0 210,10 200,10
    damage ir loss: 300,0 310,0 310,10 300,10
    """
  stdout = """
    Layer   Damage  Outlines       Area (cm²)
    uv      loss           1           100.00
    detail  loss      0 of 1          refused
    xray    loss      0 of 1          refused
    ir      loss      0 of 1          refused
    (all)   loss      1 of 4  at least 100.00
    (all)   (all)     1 of 4  at least 100.00

    Measured through:
      uv -> visible (line 8)

    Landmarks:
      uv and detail: 0 of 1 within tolerance, widest gap 1.00 cm (line 12)
      xray and ir: 0 of 1 within tolerance, widest gap 0.50 cm (line 13)

    """
  stderr = """
    -:2: detail isn't measured: a landmark misses the tolerance (see line 12)
    -:3: xray isn't measured: a landmark misses the tolerance (see line 13)
    -:4: ir isn't measured: a landmark misses the tolerance (see line 13)
    -:12: landmark blister misses the tolerance: uv and detail land 1.00 cm apart
    -:13: landmark hinge misses the tolerance: xray and ir land 0.50 cm apart

    """
  expect run_survey(input) == CommandResult { exit_code: 1, stdout, stderr }
}

test "a layer that's stopped, and whose chains disagree too, is given both reasons" with scenarios {
  input = four_nails.replace("0.05 cm", "0 cm") + """
    layer detail calibrated
    register detail to uv: same
    register detail to uv: scale 2
    damage detail loss: 0,0 1,0 0,1
    """
  reasons = "its calibrated chains to visible disagree (see line 14), "
    + "and landmarks miss the tolerance (see lines 6, 7, 8, 9)"
  expect run_survey(input).stderr.lines().has("-:12: detail isn't measured: {reasons}")
}

test "measures through a fit, and stops a layer that was registered backward" with scenarios {
  stdout = """
    Layer  Damage  Outlines       Area (cm²)
    uv     loss           1           100.50
    xray   loss      0 of 1          refused
    (all)  loss      1 of 2  at least 100.50
    (all)  (all)     1 of 2  at least 100.50

    Measured through:
      uv -> visible (line 6)

    Landmarks:
      visible and uv: 4 of 4 within tolerance, widest gap 0.05 cm (line 8)
      visible and xray: 0 of 2 within tolerance, widest gap 15.83 cm (line 9)

    """
  stderr = """
    -:3: xray isn't measured: landmarks miss the tolerance (see lines 8, 9)
    -:8: landmark top left nail misses the tolerance: visible and xray land 1.68 cm apart
    -:9: landmark top right nail misses the tolerance: visible and xray land 15.83 cm apart

    """
  expect run_survey(landmarks_example) == CommandResult { exit_code: 1, stdout, stderr }
}

test "carries the surface to the reference, and prints its area after the table" with scenarios {
  input = four_nails + "surface uv: 0,0 100,0 100,100 0,100"
  result = run_survey(input)
  expect result.exit_code == 0 and result.stderr == ""
  expect result.stdout.split_text("\n\n").get(1) == "Surface: 402.00 cm² (line 12)"
}

test "a surface is refused whenever an outline would be, with the reasons at its line"
    with scenarios {
  start = """
    layer vis calibrated
    layer back calibrated
    layer xray uncalibrated
    layer detail calibrated
    reference vis: 1 px = 1 cm
    register xray to vis: same
    register detail to xray: same

    """
  unlinked = "-:8: surface on back isn't measured: no chain of registrations leads to vis\n"
  too_few = "-:8: surface has fewer than three corners\n"
  cases: List<(Text, Text)> = [
    ("vis:", too_few),
    ("vis: 0,0 4,4 0,0", too_few),
    ("back: 0,0 4,0 0,4", unlinked),
    ("back: 0,0", unlinked + too_few),
    (
      "vis: 0,0 4,4 \\\n  4,0 0,4",
      "-:8: surface crosses or touches itself: "
        + "the edge from 0,0 to 4,4 meets the edge from 4,0 (line 9) to 0,4\n",
    ),
    (
      "detail: 0,0 4,0 0,4",
      "-:8: surface on detail isn't measured: "
        + "every chain to vis involves an uncalibrated view: xray (line 3)\n",
    ),
  ]
  for (surface, stderr) in cases {
    result = run_survey("{start}surface {surface}")
    expect result.exit_code == 1 and result.stderr == stderr
    expect result.stdout.ends_with("\n\nSurface: refused (line 8)\n")
  }
}

test "a share counts overlapping damage once" with scenarios {
  input = """
    layer visible calibrated
    layer uv calibrated
    reference visible: 10 px = 1 cm
    register uv to visible: scale 2
    surface visible: 0,0 300,0 300,200 0,200
    damage visible flaking: 0,0 60,0 60,40 0,40
    damage visible crack: 100,100 200,100 200,105 100,105
    damage uv flaking: 15,0 45,0 45,20 15,20
    """
  stdout = """
    Layer    Damage   Outlines  Area (cm²)  Share (%)
    visible  flaking         1       24.00       4.00
    visible  crack           1        5.00       0.83
    visible  (all)           2       29.00       4.83
    uv       flaking         1       24.00       4.00
    (all)    flaking         2       36.00       6.00
    (all)    crack           1        5.00       0.83
    (all)    (all)           3       41.00       6.83

    Surface: 600.00 cm² (line 5)

    Measured through:
      uv -> visible (line 4)

    """
  expect run_survey(input) == CommandResult { stdout }
}

test "damage beyond the surface's edge counts in the area, and not in the share" with scenarios {
  input = """
    layer visible calibrated
    layer xray calibrated
    reference visible: 10 px = 1 cm
    register visible to xray: rotate 90 then scale 1/2 then shift 100 0
    surface XRAY: 0,0 0,150 \\
      100,150 100,0 0,0
    damage visible loss: 270,0 330,0 330,100 270,100
    damage visible worm holes: 300,150 320,150 320,170 300,170
    """
  stdout = """
    Layer    Damage      Outlines  Area (cm²)  Share (%)
    visible  loss               1       60.00       5.00
    visible  worm holes         1        4.00       0.00
    visible  (all)              2       64.00       5.00
    (all)    loss               1       60.00       5.00
    (all)    worm holes         1        4.00       0.00
    (all)    (all)              2       64.00       5.00

    Surface: 600.00 cm² (line 5)

    """
  expect run_survey(input) == CommandResult { stdout }
}

test "an exact share is a fraction, and is 100 if the damage covers the whole surface"
    with scenarios {
  input = """
    layer visible calibrated
    layer uv calibrated
    reference visible: 10 px = 1 cm
    register uv to visible: scale 1/3
    damage visible loss: 50,50 150,50 150,140 50,140
    damage uv old varnish: -30,-30 630,-30 630,630 -30,630
    surface uv: 0,0 600,0 600,300 300,300 300,500 0,500
    """
  stdout = """
    Layer    Damage       Outlines  Area (cm²)  Share (%)
    visible  loss                1          90      105/4
    uv       old varnish         1         484        100
    (all)    loss                1          90      105/4
    (all)    old varnish         1         484        100
    (all)    (all)               2         484        100

    Surface: 800/3 cm² (line 7)

    Measured through:
      uv -> visible (line 4)

    """
  expect run_survey(input, "--exact") == CommandResult { stdout }
}

test "a share is rounded as an area is, and the other sections follow the surface" with scenarios {
  input = """
    layer visible calibrated
    layer uv calibrated
    reference visible: 10 px = 1 cm
    tolerance: 0.05 cm
    register uv to visible: fit
    landmark a: visible 0,0 uv 0,0
    landmark b: visible 200,0 uv 100,0
    landmark c: visible 0,200 uv 0,100
    surface uv: 0,0 100,0 100,100 0,100
    damage visible pinhole: 150,150 155,150 155,152 150,152
    damage uv loss: 0,0 25,0 25,25 0,25
    """
  stdout = """
    Layer    Damage   Outlines  Area (cm²)  Share (%)
    visible  pinhole         1         0.1  under 0.1
    uv       loss            1        25.0        6.3
    (all)    pinhole         1         0.1  under 0.1
    (all)    loss            1        25.0        6.3
    (all)    (all)           2        25.1        6.3

    Surface: 400.0 cm² (line 9)

    Measured through:
      uv -> visible (line 5)

    Landmarks:
      visible and uv: 3 of 3 within tolerance, widest gap 0.0 cm (line 6)
      fit of uv to visible (line 5): can't check the landmarks on lines 6, 7, 8

    """
  expect run_survey(input, "--places 1") == CommandResult { stdout }
}

test "every share is refused if no chain leads from the surface's layer" with scenarios {
  input = """
    layer visible calibrated
    layer uv calibrated
    reference visible: 10 px = 1 cm
    surface uv: 0,0 300,0 300,200 0,200
    damage visible loss: 0,0 60,0 60,40 0,40
    """
  stdout = """
    Layer    Damage  Outlines  Area (cm²)  Share (%)
    visible  loss           1       24.00    refused
    (all)    loss           1       24.00    refused
    (all)    (all)          1       24.00    refused

    Surface: refused (line 4)

    """
  stderr = "-:4: surface on uv isn't measured: no chain of registrations leads to visible\n"
  expect run_survey(input) == CommandResult { exit_code: 1, stdout, stderr }
}

test "every share is refused if the surface has too few corners" with scenarios {
  input = """
    layer visible calibrated
    layer uv calibrated
    reference visible: 10 px = 1 cm
    register uv to visible: same
    surface visible: 0,0 300,200
    damage uv loss: 0,0 60,0 60,40 0,40
    """
  stdout = """
    Layer  Damage  Outlines  Area (cm²)  Share (%)
    uv     loss           1       24.00    refused
    (all)  loss           1       24.00    refused
    (all)  (all)          1       24.00    refused

    Surface: refused (line 5)

    Measured through:
      uv -> visible (line 4)

    """
  stderr = "-:5: surface has fewer than three corners\n"
  expect run_survey(input) == CommandResult { exit_code: 1, stdout, stderr }
}

test "a refused row has a refused share" with scenarios {
  input = """
    layer visible calibrated
    layer uv calibrated
    reference visible: 10 px = 1 cm
    surface visible: 0,0 300,0 300,200 0,200
    damage uv loss: 0,0 60,0 60,40 0,40
    """
  stdout = """
    Layer  Damage  Outlines  Area (cm²)  Share (%)
    uv     loss      0 of 1     refused    refused
    (all)  loss      0 of 1     refused    refused
    (all)  (all)     0 of 1     refused    refused

    Surface: 600.00 cm² (line 4)

    """
  stderr = "-:2: uv isn't measured: no chain of registrations leads to visible\n"
  expect run_survey(input) == CommandResult { exit_code: 1, stdout, stderr }
}

test "a second surface makes the file invalid" with scenarios {
  input = """
    layer visible calibrated
    layer uv calibrated
    reference visible: 10 px = 1 cm
    register uv to visible: same
    surface visible: 0,0 300,0 300,200 0,200
    surface uv: 0,0 300,0 300,200 0,200
    damage uv loss: 0,0 60,0 60,40 0,40
    """
  stderr = "-:6: the surface was already given on line 5\n"
  expect run_survey(input) == CommandResult { exit_code: 2, stderr }
}

test "gives shares of a surface that was traced on a layer with no damage" with scenarios {
  stdout = """
    Layer    Damage   Outlines  Area (cm²)  Share (%)
    visible  flaking         1       24.00       4.00
    visible  loss            1       60.00       5.00
    visible  (all)           2       84.00       9.00
    (all)    flaking         1       24.00       4.00
    (all)    loss            1       60.00       5.00
    (all)    (all)           2       84.00       9.00

    Surface: 600.00 cm² (line 5)

    """
  expect run_survey(surface_example) == CommandResult { stdout }
}

test "a rotation with no angle makes the file invalid" with scenarios {
  input = """
    layer visible calibrated
    layer uv calibrated
    reference visible: 10 px = 1 cm
    register uv to visible: scale 2 then rotate 0 0
    damage uv loss: 0,0 100,0 100,100 0,100
    """
  stderr = "-:4: COS and SIN are both zero, so this step has no angle\n"
  expect run_survey(input) == CommandResult { exit_code: 2, stderr }
}

test "measures tiles that are fitted to landmarks with many decimals" with scenarios {
  input = """
    layer t0 calibrated
    layer t1 calibrated
    layer t2 calibrated
    reference t0: 100 px = 1 cm
    tolerance: 0 cm
    register t1 to t0: fit
    register t2 to t1: fit
    landmark m1 1: t1 13,27 t0 813.156790122069,27.987654321098
    landmark m1 2: t1 181,43 t0 981.176543208325,43.987654321098
    landmark m1 3: t1 167,911 t0 968.248148137713,911.987654321098
    landmark m1 4: t1 29,873 t0 830.201234557855,873.987654321098
    landmark m2 1: t2 13,27 t1 812.314159265359,27.302322008702
    landmark m2 2: t2 181,43 t1 980.314159265359,43.696396065918
    landmark m2 3: t2 167,911 t1 966.314159265359,911.663556561150
    landmark m2 4: t2 29,873 t1 828.314159265359,873.339852871294
    damage t2 flaking: 20,20 50,20 50,50 20,50
    damage t2 flaking: 40,35 65,35 65,55 40,55
    damage t1 flaking: 825,25 835,25 830,35
    """
  stdout = """
    Layer  Damage   Outlines  Area (cm²)
    t1     flaking         1        0.01
    t2     flaking         2        0.13
    (all)  flaking         3        0.13
    (all)  (all)           3        0.13

    Measured through:
      t1 -> t0 (line 6)
      t2 -> t1 -> t0 (lines 7, 6)

    Landmarks:
      t0 and t1: 4 of 4 within tolerance, widest gap 0.00 cm (line 8)
      t1 and t2: 4 of 4 within tolerance, widest gap 0.00 cm (line 12)

    """
  expect run_survey(input) == CommandResult { stdout }
}

test "a lower bound rounds down, beside a layer whose chains disagree" with scenarios {
  input = """
    layer visible calibrated
    layer uv calibrated
    reference visible: 10 px = 1 cm
    register uv to visible: scale 2
    register visible to uv: scale 0.49
    damage visible flaking: 0,0 20,0 0,20/3
    damage visible flaking: 100,0 140,40 140,0 100,40
    damage uv crack: 0,0 50,0 50,5 0,5

    """
  stdout = """
    Layer    Damage   Outlines     Area (cm²)
    visible  flaking    1 of 2  at least 0.66
    uv       crack      0 of 1        refused
    (all)    flaking    1 of 2  at least 0.66
    (all)    crack      0 of 1        refused
    (all)    (all)      1 of 3  at least 0.66

    """
  stderr = """
    -:2: uv isn't measured: its calibrated chains to visible disagree (see line 5)
    -:5: chains from visible to uv disagree: 1,0 lands at 49/100,0 by line 5, but at 1/2,0 by line 4
    -:7: outline crosses or touches itself: the edge from 100,0 to 140,40 meets the edge from 140,0 to 100,40

    """
  expect run_survey(input) == CommandResult { exit_code: 1, stdout, stderr }
}

test "a chain through an uncalibrated view is reported if it disagrees, and overrules nothing"
    with scenarios {
  input = """
    layer visible calibrated
    layer uv calibrated
    layer raking uncalibrated
    reference visible: 10 px = 1 cm
    register uv to visible: scale 2
    register raking to visible: same
    register uv to raking: scale 3
    damage uv loss: 0,0 50,0 50,50 0,50

    """
  stdout = """
    Layer  Damage  Outlines  Area (cm²)
    uv     loss           1      100.00
    (all)  loss           1      100.00
    (all)  (all)          1      100.00

    Measured through:
      uv -> visible (line 5)

    """
  stderr = """
    -:7: chains from uv to raking disagree: 1,0 lands at 3,0 by line 7, but at 2,0 by lines 5, 6

    """
  expect run_survey(input) == CommandResult { exit_code: 1, stdout, stderr }
}

test "a refusal names every view responsible, and the fewest that would clear a chain"
    with scenarios {
  input = """
    layer visible calibrated
    layer ir uncalibrated
    layer xray uncalibrated
    layer detail calibrated
    reference visible: 10 px = 1 cm
    register ir to visible: same
    register xray to visible: same
    register xray to ir: same
    register detail to xray: scale 1/4
    damage detail loss: 0,0 40,0 40,40 0,40

    """
  stdout = """
    Layer   Damage  Outlines  Area (cm²)
    detail  loss      0 of 1     refused
    (all)   loss      0 of 1     refused
    (all)   (all)     0 of 1     refused

    """
  stderr = """
    -:4: detail isn't measured: every chain to visible involves an uncalibrated view: ir (line 2), xray (line 3); calibrating xray would clear one

    """
  expect run_survey(input) == CommandResult { exit_code: 1, stdout, stderr }
}

test "long corners don't move an area that's at a tie, or a hair below one" with scenarios {
  input = """
    layer visible calibrated
    layer uv calibrated
    reference visible: 100 px = 1 cm
    register uv to visible: shear 0.142857142857142857142857142857142857142857142857 0
    damage uv loss: 0,0 25,0 25,50 0,50
    damage uv flaking: 100,0 125,0 125,49.999999999999999999999999999999999999999999999 100,49.999999999999999999999999999999999999999999999

    """
  stdout = """
    Layer  Damage   Outlines  Area (cm²)
    uv     loss            1        0.13
    uv     flaking         1        0.12
    uv     (all)           2        0.25
    (all)  loss            1        0.13
    (all)  flaking         1        0.12
    (all)  (all)           2        0.25

    Measured through:
      uv -> visible (line 4)

    """
  expect run_survey(input) == CommandResult { stdout }
}

test "long corners don't blur damage beyond the edge, against it and a hair inside it"
    with scenarios {
  input = """
    layer visible calibrated
    layer uv calibrated
    reference visible: 10 px = 1 cm
    register uv to visible: shear 0.142857142857142857142857142857142857142857142857 0
    surface uv: 0,0 100,0 100,100 0,100
    damage uv stain: 200,0 210,0 210,10 200,10
    damage uv tear: 100,20 120,20 120,30 100,30
    damage uv loss: 99.999999999999999999999999999999999999999999999,50 130,50 130,60 99.999999999999999999999999999999999999999999999,60

    """
  stdout = """
    Layer  Damage  Outlines  Area (cm²)   Share (%)
    uv     stain          1        1.00        0.00
    uv     tear           1        2.00        0.00
    uv     loss           1        3.00  under 0.01
    uv     (all)          3        6.00  under 0.01
    (all)  stain          1        1.00        0.00
    (all)  tear           1        2.00        0.00
    (all)  loss           1        3.00  under 0.01
    (all)  (all)          3        6.00  under 0.01

    Surface: 100.00 cm² (line 5)

    Measured through:
      uv -> visible (line 4)

    """
  expect run_survey(input) == CommandResult { stdout }
}

test "every share is refused if the surface crosses itself" with scenarios {
  input = """
    layer visible calibrated
    reference visible: 10 px = 1 cm
    damage visible loss: 0,0 60,0 60,40 0,40
    surface visible: 0,0 300,200 \\
      300,0 0,200

    """
  stdout = """
    Layer    Damage  Outlines  Area (cm²)  Share (%)
    visible  loss           1       24.00    refused
    (all)    loss           1       24.00    refused
    (all)    (all)          1       24.00    refused

    Surface: refused (line 4)

    """
  stderr = """
    -:4: surface crosses or touches itself: the edge from 0,0 to 300,200 meets the edge from 300,0 (line 5) to 0,200

    """
  expect run_survey(input) == CommandResult { exit_code: 1, stdout, stderr }
}

test "a second tolerance is reported, even if the first is wrong" with scenarios {
  input = """
    layer visible calibrated
    reference visible: 10 px = 1 cm
    tolerance: 0.5 mm
    tolerance: 0.05 cm
    damage visible loss: 0,0 60,0 60,40 0,40

    """
  stderr = """
    -:3: the tolerance has to be in the reference's unit, cm
    -:4: the tolerance was already given on line 3

    """
  expect run_survey(input) == CommandResult { exit_code: 2, stderr }
}

test "case is ignored by Unicode's default rules, which don't pair ı with I" with scenarios {
  input = "\u{feff}"
    + "layer visible calibrated\r"
    + "reference visible: 10 px = 1 cm\r"
    + "damage visible boya kaybı: 0,0 50,0 50,5 0,5\r"
    + "damage visible BOYA KAYBI: 100,0 104,0 104,10 100,10\r"
  stdout = """
    Layer    Damage      Outlines  Area (cm²)
    visible  boya kaybı         1           3
    visible  BOYA KAYBI         1     under 1
    visible  (all)              2           3
    (all)    boya kaybı         1           3
    (all)    BOYA KAYBI         1     under 1
    (all)    (all)              2           3

    """
  expect run_survey(input, "--places 0") == CommandResult { stdout }
}

// Has 40 decimals, and is less than 1 away from the given number.
fn long_decimal(edit rng: random.Rng, whole: Int) -> Text {
  "{whole}." + List.filled_by(5, _ => rng.below(100_000_000).zero_pad(8)).join("")
}

// On so small a grid, triangles often share corners and parts of edges. A few are mere slivers.
fn random_triangle(edit rng: random.Rng) -> Text {
  (x, y, width) = (rng.below(4), rng.below(4), 1 + rng.below(3))
  top = if rng.below(6) == 0 { "{y}.{"0".repeat(60)}1" } else { "{y + 1 + rng.below(3)}" }
  "{x},{y} {x + width},{y} {rng.below(6)},{top}"
}

// The layers b and c reach the reference through long numbers. A few surveys have lower bounds.
fn random_tiles(edit rng: random.Rng) -> Text {
  var text = "reference a: 1 px = 1 cm\nlayer a calibrated\nlayer d uncalibrated\n"
  for (layer, to) in [("b", "a"), ("c", "b")] {
    coefficients = [1, 0, rng.below(3), 0, 1, 0].map(whole => long_decimal(edit rng, whole))
    text += "layer {layer} calibrated\nregister {layer} to {to}: matrix {coefficients.join(" ")}\n"
  }

  for layer in ["a", "b", "c", "c"] {
    text += "damage {layer} {["crack", "loss"][rng.below(2)]}: {random_triangle(edit rng)}\n"
  }

  if rng.below(3) == 0 { text + "damage d loss: 0,0 1,0 0,1\n" } else { text }
}

// Returns the areas and shares as they're printed, row by row.
fn printed_figures(options: Str, input: Str) -> List<Text> {
  printed_rows(run_survey(input, options).stdout).flat_map(row => copy row.figures)
}

// Rounds an exact figure by the rules in NOTES.md.
fn rounded_figure(exact: Str, places: Size) -> Text {
  if exact == "refused" { return exact }

  is_bound = exact.starts_with("at least ")
  count = number(exact.trim_prefix("at least ")).mul(number("1" + "0".repeat(places)))
  raised = if is_bound { copy count } else { count.add(number("1/2")) }
  whole = (raised.numerator.div_rem_floor(raised.denominator) else panic("zero")).quotient
  is_speck = not is_bound and whole.is_zero() and count.sign() > 0
  digits = (if is_speck { "1" } else { "{whole}" }).pad_start(places + 1, '0')
  point = digits.size - places
  decimal = if places == 0 { digits } else { "{digits[..point]}.{digits[point..]}" }
  if is_bound { "at least {decimal}" } else if is_speck { "under {decimal}" } else { decimal }
}

fn expect_rounded_once(input: Str, places: Size) {
  expect printed_figures("--places {places}", input)
    == printed_figures("--exact", input).map(exact => rounded_figure(exact, places))
}

test "every area and share is the exact figure, rounded once, however long its numbers" (seed: u64)
    with scenarios {
  var rng = random.new(seed)
  surface = "surface {["a", "c"][rng.below(2)]}: {random_triangle(edit rng)}\n"
  input = random_tiles(edit rng) + if rng.below(4) == 0 { "" } else { surface }
  places = [0, 2, 20, 255][rng.below(4)]
  expect_rounded_once(input, places)
}

test "an area or a share at a tipping point, or a hair from one, is rounded as it is exactly" (
  seed: u64,
) with scenarios {
  var rng = random.new(seed)
  tiles = random_tiles(edit rng)
  hair = number("{rng.below(3) - 1}/1{"0".repeat([20, 30, 31, 32, 100][rng.below(5)])}")
  total = printed_figures("--exact", tiles).last() else panic("there's a total")
  area = number(total.trim_prefix("at least "))
  goal = number(if total.starts_with("at least ") { "0.01" } else { "0.005" }).add(hair)

  // A strip that's clear of the rest brings the area to 1000 more than the goal.
  length = goal.add(number("1000")).sub(area)
  expect_rounded_once("{tiles}damage a loss: -2,0 -1,0 -1,{length} -2,{length}", 2)

  // A surface around it all brings the share to the goal.
  width = area.div(goal) else panic("the goal isn't zero")
  expect_rounded_once("{tiles}surface a: 0,0 {width},0 {width},100 0,100", 2)
}
