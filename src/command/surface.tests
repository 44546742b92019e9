// Tests the surface's own area, each row's share of it, and when those are refused.
import server/scenarios { CommandResult }
import ../main { run_survey }
import ./landmarks { four_nails }

test "carries the surface to the reference, and prints its area after the table" with scenarios {
  input = four_nails + "surface uv: 0,0 100,0 100,100 0,100"
  result = run_survey(input)
  expect result.exit_code == 0 and result.stderr == ""
  expect result.stdout.split_text("\n\n").get(1) == "Surface: 402.00 cm² (line 12)"
}

test "a share counts overlapping damage once" with scenarios {
  input = """
    layer visible calibrated
    layer uv calibrated
    reference visible: 10 px = 1 cm
    register uv to visible: scale 2
    surface visible: 0,0 300,0 300,200 0,200
    damage visible flaking: 0,0 60,0 60,40 0,40
    damage visible crack: 100,100 200,100 200,105 100,105
    damage uv flaking: 15,0 45,0 45,20 15,20
    """
  stdout = """
    Layer    Damage   Outlines  Area (cm²)  Share (%)
    visible  flaking         1       24.00       4.00
    visible  crack           1        5.00       0.83
    visible  (all)           2       29.00       4.83
    uv       flaking         1       24.00       4.00
    (all)    flaking         2       36.00       6.00
    (all)    crack           1        5.00       0.83
    (all)    (all)           3       41.00       6.83

    Surface: 600.00 cm² (line 5)

    Measured through:
      uv -> visible (line 4)

    """
  expect run_survey(input) == CommandResult { stdout }
}

test "damage beyond the surface's edge counts in the area, and not in the share" with scenarios {
  input = """
    layer visible calibrated
    layer xray calibrated
    reference visible: 10 px = 1 cm
    register visible to xray: rotate 90 then scale 1/2 then shift 100 0
    surface XRAY: 0,0 0,150 \\
      100,150 100,0 0,0
    damage visible loss: 270,0 330,0 330,100 270,100
    damage visible worm holes: 300,150 320,150 320,170 300,170
    """
  stdout = """
    Layer    Damage      Outlines  Area (cm²)  Share (%)
    visible  loss               1       60.00       5.00
    visible  worm holes         1        4.00       0.00
    visible  (all)              2       64.00       5.00
    (all)    loss               1       60.00       5.00
    (all)    worm holes         1        4.00       0.00
    (all)    (all)              2       64.00       5.00

    Surface: 600.00 cm² (line 5)

    """
  expect run_survey(input) == CommandResult { stdout }
}

test "an exact share is a fraction, and is 100 if the damage covers the whole surface"
    with scenarios {
  input = """
    layer visible calibrated
    layer uv calibrated
    reference visible: 10 px = 1 cm
    register uv to visible: scale 1/3
    damage visible loss: 50,50 150,50 150,140 50,140
    damage uv old varnish: -30,-30 630,-30 630,630 -30,630
    surface uv: 0,0 600,0 600,300 300,300 300,500 0,500
    """
  stdout = """
    Layer    Damage       Outlines  Area (cm²)  Share (%)
    visible  loss                1          90      105/4
    uv       old varnish         1         484        100
    (all)    loss                1          90      105/4
    (all)    old varnish         1         484        100
    (all)    (all)               2         484        100

    Surface: 800/3 cm² (line 7)

    Measured through:
      uv -> visible (line 4)

    """
  expect run_survey(input, "--exact") == CommandResult { stdout }
}

test "a share is rounded as an area is, and the other sections follow the surface" with scenarios {
  input = """
    layer visible calibrated
    layer uv calibrated
    reference visible: 10 px = 1 cm
    tolerance: 0.05 cm
    register uv to visible: fit
    landmark a: visible 0,0 uv 0,0
    landmark b: visible 200,0 uv 100,0
    landmark c: visible 0,200 uv 0,100
    surface uv: 0,0 100,0 100,100 0,100
    damage visible pinhole: 150,150 155,150 155,152 150,152
    damage uv loss: 0,0 25,0 25,25 0,25
    """
  stdout = """
    Layer    Damage   Outlines  Area (cm²)  Share (%)
    visible  pinhole         1         0.1  under 0.1
    uv       loss            1        25.0        6.3
    (all)    pinhole         1         0.1  under 0.1
    (all)    loss            1        25.0        6.3
    (all)    (all)           2        25.1        6.3

    Surface: 400.0 cm² (line 9)

    Measured through:
      uv -> visible (line 5)

    Landmarks:
      visible and uv: 3 of 3 within tolerance, widest gap 0.0 cm (line 6)
      fit of uv to visible (line 5): can't check the landmarks on lines 6, 7, 8

    """
  expect run_survey(input, "--places 1") == CommandResult { stdout }
}

test "a refused row has a refused share" with scenarios {
  input = """
    layer visible calibrated
    layer uv calibrated
    reference visible: 10 px = 1 cm
    surface visible: 0,0 300,0 300,200 0,200
    damage uv loss: 0,0 60,0 60,40 0,40
    """
  stdout = """
    Layer  Damage  Outlines  Area (cm²)  Share (%)
    uv     loss      0 of 1     refused    refused
    (all)  loss      0 of 1     refused    refused
    (all)  (all)     0 of 1     refused    refused

    Surface: 600.00 cm² (line 4)

    """
  stderr = "-:2: uv isn't measured: no chain of registrations leads to visible\n"
  expect run_survey(input) == CommandResult { exit_code: 1, stdout, stderr }
}

test "a surface is refused whenever an outline would be, with the reasons at its line"
    with scenarios {
  start = """
    layer vis calibrated
    layer back calibrated
    layer xray uncalibrated
    layer detail calibrated
    reference vis: 1 px = 1 cm
    register xray to vis: same
    register detail to xray: same

    """
  unlinked = "-:8: surface on back isn't measured: no chain of registrations leads to vis\n"
  too_few = "-:8: surface has fewer than three corners\n"
  cases: List<(Text, Text)> = [
    ("vis:", too_few),
    ("vis: 0,0 4,4 0,0", too_few),
    ("back: 0,0 4,0 0,4", unlinked),
    ("back: 0,0", unlinked + too_few),
    (
      "vis: 0,0 4,4 \\\n  4,0 0,4",
      "-:8: surface crosses or touches itself: "
        + "the edge from 0,0 to 4,4 meets the edge from 4,0 (line 9) to 0,4\n",
    ),
    (
      "detail: 0,0 4,0 0,4",
      "-:8: surface on detail isn't measured: "
        + "every chain to vis involves an uncalibrated view: xray (line 3)\n",
    ),
  ]
  for (surface, stderr) in cases {
    result = run_survey("{start}surface {surface}")
    expect result.exit_code == 1 and result.stderr == stderr
    expect result.stdout.ends_with("\n\nSurface: refused (line 8)\n")
  }
}

test "every share is refused if no chain leads from the surface's layer" with scenarios {
  input = """
    layer visible calibrated
    layer uv calibrated
    reference visible: 10 px = 1 cm
    surface uv: 0,0 300,0 300,200 0,200
    damage visible loss: 0,0 60,0 60,40 0,40
    """
  stdout = """
    Layer    Damage  Outlines  Area (cm²)  Share (%)
    visible  loss           1       24.00    refused
    (all)    loss           1       24.00    refused
    (all)    (all)          1       24.00    refused

    Surface: refused (line 4)

    """
  stderr = "-:4: surface on uv isn't measured: no chain of registrations leads to visible\n"
  expect run_survey(input) == CommandResult { exit_code: 1, stdout, stderr }
}

test "every share is refused if the surface has too few corners" with scenarios {
  input = """
    layer visible calibrated
    layer uv calibrated
    reference visible: 10 px = 1 cm
    register uv to visible: same
    surface visible: 0,0 300,200
    damage uv loss: 0,0 60,0 60,40 0,40
    """
  stdout = """
    Layer  Damage  Outlines  Area (cm²)  Share (%)
    uv     loss           1       24.00    refused
    (all)  loss           1       24.00    refused
    (all)  (all)          1       24.00    refused

    Surface: refused (line 5)

    Measured through:
      uv -> visible (line 4)

    """
  stderr = "-:5: surface has fewer than three corners\n"
  expect run_survey(input) == CommandResult { exit_code: 1, stdout, stderr }
}

test "every share is refused if the surface crosses itself" with scenarios {
  input = """
    layer visible calibrated
    reference visible: 10 px = 1 cm
    damage visible loss: 0,0 60,0 60,40 0,40
    surface visible: 0,0 300,200 \\
      300,0 0,200

    """
  stdout = """
    Layer    Damage  Outlines  Area (cm²)  Share (%)
    visible  loss           1       24.00    refused
    (all)    loss           1       24.00    refused
    (all)    (all)          1       24.00    refused

    Surface: refused (line 4)

    """
  stderr = """
    -:4: surface crosses or touches itself: the edge from 0,0 to 300,200 meets the edge from 300,0 (line 5) to 0,200

    """
  expect run_survey(input) == CommandResult { exit_code: 1, stdout, stderr }
}

test "a second surface makes the file invalid" with scenarios {
  input = """
    layer visible calibrated
    layer uv calibrated
    reference visible: 10 px = 1 cm
    register uv to visible: same
    surface visible: 0,0 300,0 300,200 0,200
    surface uv: 0,0 300,0 300,200 0,200
    damage uv loss: 0,0 60,0 60,40 0,40
    """
  stderr = "-:6: the surface was already given on line 5\n"
  expect run_survey(input) == CommandResult { exit_code: 2, stderr }
}
