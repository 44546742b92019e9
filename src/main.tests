// These tests run the real main on a simulated machine.
import server/scenarios { CommandResult, run_command, start_command }

const panel: Str = embed "../examples/panel.txt"
const faults: Str = embed "../examples/faults.txt"

fn with_tool(scene: fn()) {
  scenarios.run(main, autostart: false, files: [("panel", panel), ("faults", faults)], scene)
}

test "measures a sound survey" with scenarios {
  with_tool(() => {
    expect run_command("panel") == CommandResult {
      stdout: """
        Layer    Damage      Outlines  Area (cm²)
        visible  flaking            1       15.00
        visible  crack              1        1.51
        visible  (all)              2       16.51
        uv       flaking            1       18.75
        xray     paint loss         1        7.39
        (all)    flaking            2       29.38
        (all)    crack              1        1.51
        (all)    paint loss         1        7.39
        (all)    (all)              4       31.34

        Measured through:
          uv -> visible (line 8)
          xray -> uv -> visible (lines 9, 8)

        """,
    }

    expect run_command("--exact -", input: panel).stdout.contains(" 133/18\n")
    expect run_command("--places 5 panel").stdout.contains(" 7.38889\n")
  })
}

test "reports each fault with its line, and measures the rest" with scenarios {
  stdout = """
    Layer    Damage   Outlines     Area (cm²)
    visible  flaking    1 of 2  at least 4.00
    uv       crack      0 of 1        refused
    detail   crack      0 of 1        refused
    (all)    flaking    1 of 2  at least 4.00
    (all)    crack      0 of 2        refused
    (all)    (all)      1 of 4  at least 4.00

    """
  stderr = """
    faults:2: uv isn't measured: its calibrated chains to visible disagree (see line 7)
    faults:4: detail isn't measured: every chain to visible involves an uncalibrated view: xray (line 3)
    faults:7: chains from visible to uv disagree: 1,0 lands at 201/100,0 by line 7, but at 2,0 by line 6
    faults:11: outline crosses or touches itself: the edge from 100,0 to 140,40 meets the edge from 140,0 to 100,40

    """
  with_tool(() => {
    expect run_command("-", input: faults).exit_code == 1
    expect run_command("faults") == CommandResult { exit_code: 1, stdout, stderr }
  })
}

test "words the other faults" with scenarios {
  input = """
    layer vis calibrated
    layer ir uncalibrated
    layer xray uncalibrated
    layer back calibrated
    reference vis: 1 px = 1 in
    register ir to vis: same
    register xray to vis: same
    register xray to ir: shift 1 0
    damage xray loss: 0,0 4,0 \\
      4,4 2,0 0,4
    damage back loss: 0,0 4,0
    """
  stderr = """
    -:3: xray isn't measured: every chain to vis involves an uncalibrated view: ir (line 2), xray (line 3); calibrating xray would clear one
    -:4: back isn't measured: no chain of registrations leads to vis
    -:8: chains from xray to ir disagree: 0,0 lands at 1,0 by line 8, but at 0,0 by lines 7, 6
    -:9: outline crosses or touches itself: the edge from 0,0 to 4,0 meets the edge from 4,4 (line 10) to 2,0
    -:11: outline has fewer than three corners

    """
  with_tool(() => { expect run_command("-", input: input).stderr == stderr })
}

test "prints no areas for input that it can't read" with scenarios {
  with_tool(() => {
    expect run_command("x")
      == CommandResult { exit_code: 2, stderr: "condition-map: x: no such file or folder\n" }
    expect run_command("-", input: concat([panel, "damage ir crack: 0,0 1,0 0,1"]))
      == CommandResult { exit_code: 2, stderr: "-:16: no layer is named ir\n" }
    expect run_command("-").stderr.starts_with("-: no layer has a scale")
    expect run_command("--exact --places 1 panel").exit_code == 2
    expect run_command("--help").stdout.contains("usage")
  })
}

test "says so if the report is lost" with scenarios {
  with_tool(() => {
    process = start_command("panel")
    process.close_output()
    expect process.wait_for_exit(1m) == 3
  })
}

type Cell = Int where 0 <= it <= 5
type View = vis | uv | xray
type Kind = crack | loss

// A rectangle of square centimeters on the artwork, as it was outlined on one view.
data Patch { view: View, kind: Kind, x: Cell, y: Cell, extra_width: Cell, extra_height: Cell }

fn Patch.statement(self) -> Text {
  (right, bottom) = (@x + @extra_width + 1, @y + @extra_height + 1)
  corners = [(@x, @y), (right, @y), (right, bottom), (@x, bottom)].map(((x, y)) => match @view {
    :vis => "{2 * x},{2 * y}"
    :uv => "{6 * x - 3},{6 * y}"
    :xray => "{6 * y},{6 * x + 6 * y - 3}"
  })

  "damage {@view.name} {@kind.name}: {corners.join(" ")}\n"
}

fn covered_cells(patches: [Patch]) -> Int {
  var cells = Set<(Int, Int)>()
  for patch in patches {
    for x in patch.x..=patch.x + patch.extra_width {
      for y in patch.y..=patch.y + patch.extra_height { cells.add((x, y)) }
    }
  }

  cells.size
}

test "each row's area is the number of cells that its patches cover" (patches: List<Patch>)
    with scenarios {
  input = """
    layer vis calibrated
    layer uv calibrated
    layer xray calibrated
    reference vis: 2 px = 1 cm
    register uv to vis: scale 1/3 then shift 1 0
    register uv to xray: shear 1 0 then rotate 90 then scale -1 1

    """
    + patches.map(patch => patch.statement()).join("")

  var expected = Set<Text>()
  for view in ["vis", "uv", "xray", "(all)"] {
    in_view = patches.filter(patch => view == "(all)" or view == patch.view.name)
    for kind in ["crack", "loss", "(all)"] {
      members = in_view.filter(patch => kind == "(all)" or kind == patch.kind.name)
      is_shown = if kind != "(all)" {
        members.size > 0
      } else {
        view == "(all)" or members.any(patch => patch.kind != members[0].kind)
      }

      if is_shown {
        expected.add("{view} {kind} {members.size} {covered_cells(members)}")
      }
    }
  }

  with_tool(() => {
    result = run_command("--exact -", input: input)
    rows = result.stdout.cut_text("\n\n").0.lines()[1..].map(row => row.words().list().join(" "))
    expect result.exit_code == 0 and Set.of(rows) == expected and rows.size == expected.size
  })
}
