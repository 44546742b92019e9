// These tests run the real main on a simulated machine.
import server/scenarios { CommandResult, run_command, start_command }

const panel_example: Str = embed "../examples/panel.txt"
const faults_example: Str = embed "../examples/faults.txt"
const landmarks_example: Str = embed "../examples/landmarks.txt"
const surface_example: Str = embed "../examples/surface.txt"

fn with_example_files(scene: fn()) {
  files: List<(Str, [u8])> = [("panel", panel_example), ("faults", faults_example)]
  scenarios.run(main, autostart: false, files: files, scene)
}

// Runs the command with the survey as its standard input, so its messages begin with "-:".
pub fn run_survey(survey: Str, options: Str = "") -> CommandResult {
  var result = CommandResult {}
  scenarios.run(main, autostart: false, () => {
    result = run_command("{options} -", input: survey)
  })

  result
}

// A row of the report's table. Its figures are its area, and then any share.
pub data PrintedRow { layer: Text, kind: Text, outlines: Text, figures: List<Text> }

pub PrintedRow is Shown {
  fn text(self) -> Text { "{@layer} {@kind} {@outlines} {@figures.join(" ")}" }
}

// The table ends at the first blank line, and its columns are two or more spaces apart.
pub fn printed_rows(report: Str) -> List<PrintedRow> {
  report.cut_text("\n\n").0.lines()[1..].map(line => {
    cells = line.split_text("  ").map(cell => Text(cell.trim())).filter(cell => not cell.is_empty())
    PrintedRow { layer: cells[0], kind: cells[1], outlines: cells[2], figures: cells[3..] }
  })
}

test "measures a sound survey" with scenarios {
  with_example_files(() => {
    expect run_command("panel") == CommandResult {
      stdout: """
        Layer    Damage      Outlines  Area (cm²)
        visible  flaking            1       15.00
        visible  crack              1        1.51
        visible  (all)              2       16.51
        uv       flaking            1       18.75
        xray     paint loss         1        7.39
        (all)    flaking            2       29.38
        (all)    crack              1        1.51
        (all)    paint loss         1        7.39
        (all)    (all)              4       31.34

        Measured through:
          uv -> visible (line 8)
          xray -> uv -> visible (lines 9, 8)

        """,
    }

    expect run_command("--places 5 panel").stdout.contains(" 7.38889\n")
  })

  expect run_survey(panel_example, "--exact").stdout.contains(" 133/18\n")
}

test "reports each fault with its line, and measures the rest" with scenarios {
  stdout = """
    Layer    Damage   Outlines     Area (cm²)
    visible  flaking    1 of 2  at least 4.00
    uv       crack      0 of 1        refused
    detail   crack      0 of 1        refused
    (all)    flaking    1 of 2  at least 4.00
    (all)    crack      0 of 2        refused
    (all)    (all)      1 of 4  at least 4.00

    """
  stderr = """
    faults:2: uv isn't measured: its calibrated chains to visible disagree (see line 7)
    faults:4: detail isn't measured: every chain to visible involves an uncalibrated view: xray (line 3)
    faults:7: chains from visible to uv disagree: 1,0 lands at 201/100,0 by line 7, but at 2,0 by line 6
    faults:11: outline crosses or touches itself: the edge from 100,0 to 140,40 meets the edge from 140,0 to 100,40

    """
  expect run_survey(faults_example).exit_code == 1
  with_example_files(() => {
    expect run_command("faults") == CommandResult { exit_code: 1, stdout, stderr }
  })
}

test "prints no areas for input that it can't read" with scenarios {
  with_example_files(() => {
    expect run_command("x")
      == CommandResult { exit_code: 2, stderr: "condition-map: x: no such file or folder\n" }
    expect run_command("--exact --places 1 panel").exit_code == 2
    expect run_command("--help").stdout.contains("usage")
  })

  expect run_survey(panel_example + "damage ir crack: 0,0 1,0 0,1")
    == CommandResult { exit_code: 2, stderr: "-:16: no layer is named ir\n" }
  expect run_survey("").stderr.starts_with("-: no layer has a scale")
}

test "a word that a message quotes can't hide the messages after it" with scenarios {
  input = panel_example + "damage \u{1b}[8m crack:\ndamage uv crack: \u{1b}[8m"
  stderr = """
    -:16: no layer is named \u{fffd}[8m
    -:17: '\u{fffd}[8m' isn't a point such as 12,-0.5

    """
  expect run_survey(input).stderr == stderr
}

test "says so if the report is lost" with scenarios {
  with_example_files(() => {
    process = start_command("panel")
    process.close_output()
    expect process.wait_for_exit(1m) == 3
  })
}

const four_nails = """
  layer visible calibrated
  layer uv calibrated
  reference visible: 10 px = 1 cm
  tolerance: 0.05 cm
  register uv to visible: fit
  landmark top left nail: visible 10,20 uv 0,0
  landmark top right nail: visible 210,20 uv 100,0
  landmark knot: uv 100,100 visible 212,220
  landmark signature: visible 10,220 uv 0,100
  damage visible crack: 300,0 400,0 400,10 300,10
  damage uv loss: 0,0 50,0 50,50 0,50

  """

test "measures through a fit whose gaps are exactly the tolerance" with scenarios {
  stdout = """
    Layer    Damage  Outlines  Area (cm²)
    visible  crack          1       10.00
    uv       loss           1      100.50
    (all)    crack          1       10.00
    (all)    loss           1      100.50
    (all)    (all)          2      110.50

    Measured through:
      uv -> visible (line 5)

    Landmarks:
      visible and uv: 4 of 4 within tolerance, widest gap 0.05 cm (line 6)

    """
  expect run_survey(four_nails) == CommandResult { stdout }
}

test "checks fits in either direction, and rounds gaps to 6 places in an exact report"
    with scenarios {
  input = """
    layer visible calibrated
    layer uv calibrated
    layer xray calibrated
    layer raking uncalibrated
    reference visible: 10 px = 1 cm
    register visible to uv: fit
    register xray to visible: fit
    register raking to visible: same
    landmark a: visible 0,0 uv 0,0 xray 90,0
    landmark b: visible 100,0 uv 300,0 xray 90,100
    landmark c: visible 0,90 uv 0,270 xray 0,0 raking 500,500
    landmark old fill: xray 41,51 uv 150,150
    tolerance: 0.15 cm
    damage uv loss: 0,0 100,0 100,100 0,100
    damage xray loss: 90,20 90,50 70,50 70,20
    """
  stdout = """
    Layer  Damage  Outlines  Area (cm²)
    uv     loss           1       100/9
    xray   loss           1           6
    (all)  loss           2       130/9
    (all)  (all)          2       130/9

    Measured through:
      uv -> visible (line 6)
      xray -> visible (line 7)

    Landmarks:
      visible and uv: 3 of 3 within tolerance, widest gap 0.000000 cm (line 9)
      visible and xray: 3 of 3 within tolerance, widest gap 0.000000 cm (line 9)
      visible and raking: not checked
      uv and xray: 1 of 1 within tolerance, widest gap 0.141422 cm (line 12)
      fit of visible to uv (line 6): can't check the landmarks on lines 9, 10, 11
      fit of xray to visible (line 7): can't check the landmarks on lines 9, 10, 11

    """
  expect run_survey(input, "--exact") == CommandResult { stdout }
}

test "says that a fit can't check a mistyped knot beside three nails in a line" with scenarios {
  input = """
    layer visible calibrated
    layer uv calibrated
    reference visible: 1 px = 1 cm
    tolerance: 0.01 cm
    register uv to visible: fit
    landmark left nail: visible 0,0 uv 0,0
    landmark middle nail: visible 50,0 uv 50,0
    landmark right nail: visible 100,0 uv 100,0
    landmark knot: visible 50,100 uv 50,10
    damage uv loss: 0,0 10,0 10,10 0,10
    """
  stdout = """
    Layer  Damage  Outlines  Area (cm²)
    uv     loss           1     1000.00
    (all)  loss           1     1000.00
    (all)  (all)          1     1000.00

    Measured through:
      uv -> visible (line 5)

    Landmarks:
      visible and uv: 4 of 4 within tolerance, widest gap 0.00 cm (line 6)
      fit of uv to visible (line 5): can't check the landmark on line 9

    """
  expect run_survey(input) == CommandResult { stdout }
}

test "lists fits in the file's order, and two landmarks on one spot check each other"
    with scenarios {
  input = """
    layer visible calibrated
    layer uv calibrated
    layer xray calibrated
    layer ir calibrated
    reference visible: 10 px = 1 cm
    tolerance: 0.05 cm
    register VISIBLE to IR: fit
    register uv to visible: fit
    register xray to visible: fit
    landmark a: visible 0,0 uv 0,0 xray 5,0 ir 0,0
    landmark b: visible 100,0 uv 50,0 xray 105,0
    landmark c: visible 100,100 uv 50,50 ir 300,300
    landmark d: visible 0,100 uv 0,50 xray 5,100 ir 0,300
    landmark a again: visible 0,0 xray 5,0
    damage uv loss: 0,0 10,0 10,10 0,10
    """
  stdout = """
    Layer  Damage  Outlines  Area (cm²)
    uv     loss           1        4.00
    (all)  loss           1        4.00
    (all)  (all)          1        4.00

    Measured through:
      uv -> visible (line 8)

    Landmarks:
      visible and uv: 4 of 4 within tolerance, widest gap 0.00 cm (line 10)
      visible and xray: 4 of 4 within tolerance, widest gap 0.00 cm (line 10)
      visible and ir: 3 of 3 within tolerance, widest gap 0.00 cm (line 10)
      fit of visible to ir (line 7): can't check the landmarks on lines 10, 12, 13
      fit of xray to visible (line 9): can't check the landmarks on lines 11, 13

    """
  expect run_survey(input) == CommandResult { stdout }
}

test "finds no gap through an uncalibrated view" with scenarios {
  input = """
    layer visible calibrated
    layer xray uncalibrated
    layer detail calibrated
    reference visible: 10 px = 1 cm
    tolerance: 0 cm
    register xray to visible: fit
    register detail to xray: same
    landmark a: visible 0,0 xray 0,0
    landmark b: visible 100,0 xray 50,0
    landmark c: visible 0,100 xray 0,50 detail 0,50
    damage detail loss: 0,0 10,0 10,10 0,10
    """
  stdout = """
    Layer   Damage  Outlines  Area (cm²)
    detail  loss      0 of 1     refused
    (all)   loss      0 of 1     refused
    (all)   (all)     0 of 1     refused

    Landmarks:
      visible and xray: not checked
      visible and detail: not checked
      fit of xray to visible (line 6): can't check the landmarks on lines 8, 9, 10

    """
  stderr = """
    -:3: detail isn't measured: every chain to visible involves an uncalibrated view: xray (line 2)

    """
  expect run_survey(input) == CommandResult { exit_code: 1, stdout, stderr }
}

test "a landmark that misses is reported, even in a survey with no outlines" with scenarios {
  input = four_nails.cut_text("damage").0 + "landmark stain: uv 0,0 visible 0,0\n"
  result = run_survey(input.replace(": fit", ": scale 2 then shift 10 20"), "--places 3")
  expect result.exit_code == 1
  expect result.stderr == """
    -:8: landmark knot misses the tolerance: visible and uv land 0.200 cm apart
    -:10: landmark stain misses the tolerance: visible and uv land 2.237 cm apart

    """
}

test "prints no areas for a fit that can't be made, or a tolerance in another unit" with scenarios {
  in_a_line = """
    layer visible calibrated
    layer uv calibrated
    reference visible: 10 px = 1 cm
    tolerance: 0.1 cm
    register uv to visible: fit
    landmark a: visible 0,0 uv 0,0
    landmark b: visible 20,21 uv 10,10
    landmark c: visible 60,60 uv 30,30
    damage uv loss: 0,0 50,0 50,50 0,50
    """
  expect run_survey(in_a_line) == CommandResult {
    exit_code: 2,
    stderr: "-:5: 'fit' needs three landmarks that are on both layers, and aren't in one line on uv\n",
  }

  expect run_survey(four_nails.replace("0.05 cm", "0.5 mm")) == CommandResult {
    exit_code: 2,
    stderr: "-:4: the tolerance has to be in the reference's unit, cm\n",
  }
}

test "stops a layer whose gaps are just above the tolerance" with scenarios {
  input = four_nails.replace("0.05 cm", "0.0499 cm")
  stdout = """
    Layer    Damage  Outlines     Area (cm²)
    visible  crack          1           10.0
    uv       loss      0 of 1        refused
    (all)    crack          1           10.0
    (all)    loss      0 of 1        refused
    (all)    (all)     1 of 2  at least 10.0

    Landmarks:
      visible and uv: 0 of 4 within tolerance, widest gap 0.1 cm (line 6)

    """
  stderr = """
    -:2: uv isn't measured: landmarks miss the tolerance (see lines 6, 7, 8, 9)
    -:6: landmark top left nail misses the tolerance: visible and uv land 0.1 cm apart
    -:7: landmark top right nail misses the tolerance: visible and uv land 0.1 cm apart
    -:8: landmark knot misses the tolerance: visible and uv land 0.1 cm apart
    -:9: landmark signature misses the tolerance: visible and uv land 0.1 cm apart

    """
  expect run_survey(input, "--places 1") == CommandResult { exit_code: 1, stdout, stderr }
}

test "a registration that's written backward stops its layer, and those beyond it" with scenarios {
  input = """
    layer visible calibrated
    layer uv calibrated
    layer xray calibrated
    layer detail calibrated
    reference visible: 10 px = 1 cm
    tolerance: 1/10 cm
    register uv to visible: scale 2
    register visible to xray: scale 2
    register detail to xray: scale 1/4
    landmark corner: visible 0,0 uv 0,0 xray 0,0
    landmark nail: visible 60,80 uv 30,40 xray 30,40
    damage uv loss: 0,0 50,0 50,50 0,50
    damage xray loss: 0,0 50,0 50,50 0,50
    damage detail loss: 0,0 40,0 40,40 0,40
    """
  stdout = """
    Layer   Damage  Outlines       Area (cm²)
    uv      loss           1           100.00
    xray    loss      0 of 1          refused
    detail  loss      0 of 1          refused
    (all)   loss      1 of 3  at least 100.00
    (all)   (all)     1 of 3  at least 100.00

    Measured through:
      uv -> visible (line 7)

    Landmarks:
      visible and uv: 2 of 2 within tolerance, widest gap 0.00 cm (line 10)
      visible and xray: 1 of 2 within tolerance, widest gap 7.50 cm (line 11)

    """
  stderr = """
    -:3: xray isn't measured: a landmark misses the tolerance (see line 11)
    -:4: detail isn't measured: a landmark misses the tolerance (see line 11)
    -:11: landmark nail misses the tolerance: visible and xray land 7.50 cm apart

    """
  expect run_survey(input) == CommandResult { exit_code: 1, stdout, stderr }
}

test "a failed pair stops both layers, except one that's on every chain of the other"
    with scenarios {
  input = """
    layer uv calibrated
    layer detail calibrated
    layer xray calibrated
    layer ir calibrated
    layer visible calibrated
    reference visible: 10 px = 1 cm
    tolerance: 0.1 cm
    register uv to visible: scale 2
    register detail to uv: scale 1/4
    register xray to visible: same
    register ir to visible: shift 5 0
    landmark blister: detail 40,40 uv 13,14
    landmark hinge: ir 20,20 xray 20,20
    damage uv loss: 0,0 50,0 50,50 0,50
    damage detail loss: 0,0 40,0 40,40 0,40
    damage xray loss: 200,0 210,0 210,10 200,10
    damage ir loss: 300,0 310,0 310,10 300,10
    """
  stdout = """
    Layer   Damage  Outlines       Area (cm²)
    uv      loss           1           100.00
    detail  loss      0 of 1          refused
    xray    loss      0 of 1          refused
    ir      loss      0 of 1          refused
    (all)   loss      1 of 4  at least 100.00
    (all)   (all)     1 of 4  at least 100.00

    Measured through:
      uv -> visible (line 8)

    Landmarks:
      uv and detail: 0 of 1 within tolerance, widest gap 1.00 cm (line 12)
      xray and ir: 0 of 1 within tolerance, widest gap 0.50 cm (line 13)

    """
  stderr = """
    -:2: detail isn't measured: a landmark misses the tolerance (see line 12)
    -:3: xray isn't measured: a landmark misses the tolerance (see line 13)
    -:4: ir isn't measured: a landmark misses the tolerance (see line 13)
    -:12: landmark blister misses the tolerance: uv and detail land 1.00 cm apart
    -:13: landmark hinge misses the tolerance: xray and ir land 0.50 cm apart

    """
  expect run_survey(input) == CommandResult { exit_code: 1, stdout, stderr }
}

test "a layer that's stopped, and whose chains disagree too, is given both reasons" with scenarios {
  input = four_nails.replace("0.05 cm", "0 cm") + """
    layer detail calibrated
    register detail to uv: same
    register detail to uv: scale 2
    damage detail loss: 0,0 1,0 0,1
    """
  reasons = "its calibrated chains to visible disagree (see line 14), "
    + "and landmarks miss the tolerance (see lines 6, 7, 8, 9)"
  expect run_survey(input).stderr.lines().has("-:12: detail isn't measured: {reasons}")
}

test "measures through a fit, and stops a layer that was registered backward" with scenarios {
  stdout = """
    Layer  Damage  Outlines       Area (cm²)
    uv     loss           1           100.50
    xray   loss      0 of 1          refused
    (all)  loss      1 of 2  at least 100.50
    (all)  (all)     1 of 2  at least 100.50

    Measured through:
      uv -> visible (line 6)

    Landmarks:
      visible and uv: 4 of 4 within tolerance, widest gap 0.05 cm (line 8)
      visible and xray: 0 of 2 within tolerance, widest gap 15.83 cm (line 9)

    """
  stderr = """
    -:3: xray isn't measured: landmarks miss the tolerance (see lines 8, 9)
    -:8: landmark top left nail misses the tolerance: visible and xray land 1.68 cm apart
    -:9: landmark top right nail misses the tolerance: visible and xray land 15.83 cm apart

    """
  expect run_survey(landmarks_example) == CommandResult { exit_code: 1, stdout, stderr }
}

test "carries the surface to the reference, and prints its area after the table" with scenarios {
  input = four_nails + "surface uv: 0,0 100,0 100,100 0,100"
  result = run_survey(input)
  expect result.exit_code == 0 and result.stderr == ""
  expect result.stdout.split_text("\n\n").get(1) == "Surface: 402.00 cm² (line 12)"
}

test "a surface is refused whenever an outline would be, with the reasons at its line"
    with scenarios {
  start = """
    layer vis calibrated
    layer back calibrated
    layer xray uncalibrated
    layer detail calibrated
    reference vis: 1 px = 1 cm
    register xray to vis: same
    register detail to xray: same

    """
  unlinked = "-:8: surface on back isn't measured: no chain of registrations leads to vis\n"
  too_few = "-:8: surface has fewer than three corners\n"
  cases: List<(Text, Text)> = [
    ("vis:", too_few),
    ("vis: 0,0 4,4 0,0", too_few),
    ("back: 0,0 4,0 0,4", unlinked),
    ("back: 0,0", unlinked + too_few),
    (
      "vis: 0,0 4,4 \\\n  4,0 0,4",
      "-:8: surface crosses or touches itself: "
        + "the edge from 0,0 to 4,4 meets the edge from 4,0 (line 9) to 0,4\n",
    ),
    (
      "detail: 0,0 4,0 0,4",
      "-:8: surface on detail isn't measured: "
        + "every chain to vis involves an uncalibrated view: xray (line 3)\n",
    ),
  ]
  for (surface, stderr) in cases {
    result = run_survey("{start}surface {surface}")
    expect result.exit_code == 1 and result.stderr == stderr
    expect result.stdout.ends_with("\n\nSurface: refused (line 8)\n")
  }
}

test "a share counts overlapping damage once" with scenarios {
  input = """
    layer visible calibrated
    layer uv calibrated
    reference visible: 10 px = 1 cm
    register uv to visible: scale 2
    surface visible: 0,0 300,0 300,200 0,200
    damage visible flaking: 0,0 60,0 60,40 0,40
    damage visible crack: 100,100 200,100 200,105 100,105
    damage uv flaking: 15,0 45,0 45,20 15,20
    """
  stdout = """
    Layer    Damage   Outlines  Area (cm²)  Share (%)
    visible  flaking         1       24.00       4.00
    visible  crack           1        5.00       0.83
    visible  (all)           2       29.00       4.83
    uv       flaking         1       24.00       4.00
    (all)    flaking         2       36.00       6.00
    (all)    crack           1        5.00       0.83
    (all)    (all)           3       41.00       6.83

    Surface: 600.00 cm² (line 5)

    Measured through:
      uv -> visible (line 4)

    """
  expect run_survey(input) == CommandResult { stdout }
}

test "damage beyond the surface's edge counts in the area, and not in the share" with scenarios {
  input = """
    layer visible calibrated
    layer xray calibrated
    reference visible: 10 px = 1 cm
    register visible to xray: rotate 90 then scale 1/2 then shift 100 0
    surface XRAY: 0,0 0,150 \\
      100,150 100,0 0,0
    damage visible loss: 270,0 330,0 330,100 270,100
    damage visible worm holes: 300,150 320,150 320,170 300,170
    """
  stdout = """
    Layer    Damage      Outlines  Area (cm²)  Share (%)
    visible  loss               1       60.00       5.00
    visible  worm holes         1        4.00       0.00
    visible  (all)              2       64.00       5.00
    (all)    loss               1       60.00       5.00
    (all)    worm holes         1        4.00       0.00
    (all)    (all)              2       64.00       5.00

    Surface: 600.00 cm² (line 5)

    """
  expect run_survey(input) == CommandResult { stdout }
}

test "an exact share is a fraction, and is 100 if the damage covers the whole surface"
    with scenarios {
  input = """
    layer visible calibrated
    layer uv calibrated
    reference visible: 10 px = 1 cm
    register uv to visible: scale 1/3
    damage visible loss: 50,50 150,50 150,140 50,140
    damage uv old varnish: -30,-30 630,-30 630,630 -30,630
    surface uv: 0,0 600,0 600,300 300,300 300,500 0,500
    """
  stdout = """
    Layer    Damage       Outlines  Area (cm²)  Share (%)
    visible  loss                1          90      105/4
    uv       old varnish         1         484        100
    (all)    loss                1          90      105/4
    (all)    old varnish         1         484        100
    (all)    (all)               2         484        100

    Surface: 800/3 cm² (line 7)

    Measured through:
      uv -> visible (line 4)

    """
  expect run_survey(input, "--exact") == CommandResult { stdout }
}

test "a share is rounded as an area is, and the other sections follow the surface" with scenarios {
  input = """
    layer visible calibrated
    layer uv calibrated
    reference visible: 10 px = 1 cm
    tolerance: 0.05 cm
    register uv to visible: fit
    landmark a: visible 0,0 uv 0,0
    landmark b: visible 200,0 uv 100,0
    landmark c: visible 0,200 uv 0,100
    surface uv: 0,0 100,0 100,100 0,100
    damage visible pinhole: 150,150 155,150 155,152 150,152
    damage uv loss: 0,0 25,0 25,25 0,25
    """
  stdout = """
    Layer    Damage   Outlines  Area (cm²)  Share (%)
    visible  pinhole         1         0.1  under 0.1
    uv       loss            1        25.0        6.3
    (all)    pinhole         1         0.1  under 0.1
    (all)    loss            1        25.0        6.3
    (all)    (all)           2        25.1        6.3

    Surface: 400.0 cm² (line 9)

    Measured through:
      uv -> visible (line 5)

    Landmarks:
      visible and uv: 3 of 3 within tolerance, widest gap 0.0 cm (line 6)
      fit of uv to visible (line 5): can't check the landmarks on lines 6, 7, 8

    """
  expect run_survey(input, "--places 1") == CommandResult { stdout }
}

test "every share is refused if no chain leads from the surface's layer" with scenarios {
  input = """
    layer visible calibrated
    layer uv calibrated
    reference visible: 10 px = 1 cm
    surface uv: 0,0 300,0 300,200 0,200
    damage visible loss: 0,0 60,0 60,40 0,40
    """
  stdout = """
    Layer    Damage  Outlines  Area (cm²)  Share (%)
    visible  loss           1       24.00    refused
    (all)    loss           1       24.00    refused
    (all)    (all)          1       24.00    refused

    Surface: refused (line 4)

    """
  stderr = "-:4: surface on uv isn't measured: no chain of registrations leads to visible\n"
  expect run_survey(input) == CommandResult { exit_code: 1, stdout, stderr }
}

test "every share is refused if the surface has too few corners" with scenarios {
  input = """
    layer visible calibrated
    layer uv calibrated
    reference visible: 10 px = 1 cm
    register uv to visible: same
    surface visible: 0,0 300,200
    damage uv loss: 0,0 60,0 60,40 0,40
    """
  stdout = """
    Layer  Damage  Outlines  Area (cm²)  Share (%)
    uv     loss           1       24.00    refused
    (all)  loss           1       24.00    refused
    (all)  (all)          1       24.00    refused

    Surface: refused (line 5)

    Measured through:
      uv -> visible (line 4)

    """
  stderr = "-:5: surface has fewer than three corners\n"
  expect run_survey(input) == CommandResult { exit_code: 1, stdout, stderr }
}

test "a refused row has a refused share" with scenarios {
  input = """
    layer visible calibrated
    layer uv calibrated
    reference visible: 10 px = 1 cm
    surface visible: 0,0 300,0 300,200 0,200
    damage uv loss: 0,0 60,0 60,40 0,40
    """
  stdout = """
    Layer  Damage  Outlines  Area (cm²)  Share (%)
    uv     loss      0 of 1     refused    refused
    (all)  loss      0 of 1     refused    refused
    (all)  (all)     0 of 1     refused    refused

    Surface: 600.00 cm² (line 4)

    """
  stderr = "-:2: uv isn't measured: no chain of registrations leads to visible\n"
  expect run_survey(input) == CommandResult { exit_code: 1, stdout, stderr }
}

test "a second surface makes the file invalid" with scenarios {
  input = """
    layer visible calibrated
    layer uv calibrated
    reference visible: 10 px = 1 cm
    register uv to visible: same
    surface visible: 0,0 300,0 300,200 0,200
    surface uv: 0,0 300,0 300,200 0,200
    damage uv loss: 0,0 60,0 60,40 0,40
    """
  stderr = "-:6: the surface was already given on line 5\n"
  expect run_survey(input) == CommandResult { exit_code: 2, stderr }
}

test "gives shares of a surface that was traced on a layer with no damage" with scenarios {
  stdout = """
    Layer    Damage   Outlines  Area (cm²)  Share (%)
    visible  flaking         1       24.00       4.00
    visible  loss            1       60.00       5.00
    visible  (all)           2       84.00       9.00
    (all)    flaking         1       24.00       4.00
    (all)    loss            1       60.00       5.00
    (all)    (all)           2       84.00       9.00

    Surface: 600.00 cm² (line 5)

    """
  expect run_survey(surface_example) == CommandResult { stdout }
}

test "every share is refused if the surface crosses itself" with scenarios {
  input = """
    layer visible calibrated
    reference visible: 10 px = 1 cm
    damage visible loss: 0,0 60,0 60,40 0,40
    surface visible: 0,0 300,200 \\
      300,0 0,200

    """
  stdout = """
    Layer    Damage  Outlines  Area (cm²)  Share (%)
    visible  loss           1       24.00    refused
    (all)    loss           1       24.00    refused
    (all)    (all)          1       24.00    refused

    Surface: refused (line 4)

    """
  stderr = """
    -:4: surface crosses or touches itself: the edge from 0,0 to 300,200 meets the edge from 300,0 (line 5) to 0,200

    """
  expect run_survey(input) == CommandResult { exit_code: 1, stdout, stderr }
}

test "a second tolerance is reported, even if the first is wrong" with scenarios {
  input = """
    layer visible calibrated
    reference visible: 10 px = 1 cm
    tolerance: 0.5 mm
    tolerance: 0.05 cm
    damage visible loss: 0,0 60,0 60,40 0,40

    """
  stderr = """
    -:3: the tolerance has to be in the reference's unit, cm
    -:4: the tolerance was already given on line 3

    """
  expect run_survey(input) == CommandResult { exit_code: 2, stderr }
}
