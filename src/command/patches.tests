// Tests the table's rows and their areas, on patches whose cells can simply be counted.
import server/scenarios { CommandResult }
import ../main { printed_rows, run_survey }

pub type Cell = Int where 0 <= it <= 5
type View = vis | uv | xray
pub type Kind = crack | loss

// A rectangle of square cells on the artwork.
pub data Patch { kind: Kind, x: Cell, y: Cell, extra_width: Cell, extra_height: Cell }

pub fn Patch.corners(self) -> List<(Int, Int)> {
  (right, bottom) = (@x + @extra_width + 1, @y + @extra_height + 1)
  [(@x, @y), (right, @y), (right, bottom), (@x, bottom)]
}

pub fn Patch.has_cell(self, x: Int, y: Int) -> Bool {
  @x <= x <= @x + @extra_width and @y <= y <= @y + @extra_height
}

fn Patch.statement(self, view: View) -> Text {
  corners = @corners().map(((x, y)) => match view {
    :vis => "{2 * x},{2 * y}"
    :uv => "{6 * x - 3},{6 * y}"
    :xray => "{6 * y},{6 * x + 6 * y - 3}"
  })

  "damage {view.name} {@kind.name}: {corners.join(" ")}\n"
}

pub fn covered_cells(patches: [Patch]) -> Int {
  var cells = Set<(Int, Int)>()
  for patch in patches {
    for x in patch.x..=patch.x + patch.extra_width {
      for y in patch.y..=patch.y + patch.extra_height { cells.add((x, y)) }
    }
  }

  cells.size
}

// A row that the table should have. Its members are positions among the outlines.
pub data ShownRow { layer: Text, kind: Text, members: List<Int> }

// Takes each outline's layer and kind. A layer has a total only if it has more than one kind.
pub fn shown_rows(outlines: [(Text, Kind)]) -> List<ShownRow> {
  var rows = List<ShownRow>()
  for layer in Set.of(outlines.map(outline => copy outline.0)).keys() + ["(all)"] {
    on_layer = List
      .filled_by(outlines.size, at => at)
      .filter(at => layer == "(all)" or layer == outlines[at].0)
    for kind in ["crack", "loss", "(all)"] {
      members = on_layer.filter(at => kind == "(all)" or kind == outlines[at].1.name)
      is_shown = if kind != "(all)" {
        members.size > 0
      } else {
        layer == "(all)" or members.any(at => outlines[at].1 != outlines[members[0]].1)
      }

      if is_shown { rows.push(ShownRow { layer, kind, members }) }
    }
  }

  rows
}

test "each row's area is the number of cells that its patches cover" (patches: List<(View, Patch)>)
    with scenarios {
  input = """
    layer vis calibrated
    layer uv calibrated
    layer xray calibrated
    reference vis: 2 px = 1 cm
    register uv to vis: scale 1/3 then shift 1 0
    register uv to xray: shear 1 0 then rotate 90 then scale -1 1

    """
    + patches.map(((view, patch)) => patch.statement(view)).join("")

  expected = shown_rows(patches.map(((view, patch)) => (Text(view.name), patch.kind))).map(row => {
    cells = covered_cells(row.members.map(at => patches[at].1))
    "{row.layer} {row.kind} {row.members.size} {cells}"
  })

  result = run_survey(input, "--exact")
  expect result.exit_code == 0
  expect printed_rows(result.stdout).map(row => "{row}").sorted() == expected.sorted()
}

test "pieces around an island leave it out, and the last line needs no line break" with scenarios {
  input = """
    layer visible calibrated
    reference visible: 10 px = 1 cm
    damage visible loss: 0,0 100,0 100,50 60,50 60,40 40,40 40,50 0,50
    damage visible loss: 0,45 40,45 40,60 60,60 60,50 100,50 100,100 0,100
    """
  stdout = """
    Layer    Damage  Outlines  Area (cm²)
    visible  loss           2       96.00
    (all)    loss           2       96.00
    (all)    (all)          2       96.00

    """
  expect run_survey(input) == CommandResult { stdout }
}
