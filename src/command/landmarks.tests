// Tests fits, the gaps that check them, and the layers that a missed landmark stops.
import server/scenarios { CommandResult }
import ../main { run_survey }

pub const four_nails = """
  layer visible calibrated
  layer uv calibrated
  reference visible: 10 px = 1 cm
  tolerance: 0.05 cm
  register uv to visible: fit
  landmark top left nail: visible 10,20 uv 0,0
  landmark top right nail: visible 210,20 uv 100,0
  landmark knot: uv 100,100 visible 212,220
  landmark signature: visible 10,220 uv 0,100
  damage visible crack: 300,0 400,0 400,10 300,10
  damage uv loss: 0,0 50,0 50,50 0,50

  """

test "measures through a fit whose gaps are exactly the tolerance" with scenarios {
  stdout = """
    Layer    Damage  Outlines  Area (cm²)
    visible  crack          1       10.00
    uv       loss           1      100.50
    (all)    crack          1       10.00
    (all)    loss           1      100.50
    (all)    (all)          2      110.50

    Measured through:
      uv -> visible (line 5)

    Landmarks:
      visible and uv: 4 of 4 within tolerance, widest gap 0.05 cm (line 6)

    """
  expect run_survey(four_nails) == CommandResult { stdout }
}

test "checks fits in either direction, and rounds gaps to 6 places in an exact report"
    with scenarios {
  input = """
    layer visible calibrated
    layer uv calibrated
    layer xray calibrated
    layer raking uncalibrated
    reference visible: 10 px = 1 cm
    register visible to uv: fit
    register xray to visible: fit
    register raking to visible: same
    landmark a: visible 0,0 uv 0,0 xray 90,0
    landmark b: visible 100,0 uv 300,0 xray 90,100
    landmark c: visible 0,90 uv 0,270 xray 0,0 raking 500,500
    landmark old fill: xray 41,51 uv 150,150
    tolerance: 0.15 cm
    damage uv loss: 0,0 100,0 100,100 0,100
    damage xray loss: 90,20 90,50 70,50 70,20
    """
  stdout = """
    Layer  Damage  Outlines  Area (cm²)
    uv     loss           1       100/9
    xray   loss           1           6
    (all)  loss           2       130/9
    (all)  (all)          2       130/9

    Measured through:
      uv -> visible (line 6)
      xray -> visible (line 7)

    Landmarks:
      visible and uv: 3 of 3 within tolerance, widest gap 0.000000 cm (line 9)
      visible and xray: 3 of 3 within tolerance, widest gap 0.000000 cm (line 9)
      visible and raking: not checked
      uv and xray: 1 of 1 within tolerance, widest gap 0.141422 cm (line 12)
      fit of visible to uv (line 6): can't check the landmarks on lines 9, 10, 11
      fit of xray to visible (line 7): can't check the landmarks on lines 9, 10, 11

    """
  expect run_survey(input, "--exact") == CommandResult { stdout }
}

test "says that a fit can't check a mistyped knot beside three nails in a line" with scenarios {
  input = """
    layer visible calibrated
    layer uv calibrated
    reference visible: 1 px = 1 cm
    tolerance: 0.01 cm
    register uv to visible: fit
    landmark left nail: visible 0,0 uv 0,0
    landmark middle nail: visible 50,0 uv 50,0
    landmark right nail: visible 100,0 uv 100,0
    landmark knot: visible 50,100 uv 50,10
    damage uv loss: 0,0 10,0 10,10 0,10
    """
  stdout = """
    Layer  Damage  Outlines  Area (cm²)
    uv     loss           1     1000.00
    (all)  loss           1     1000.00
    (all)  (all)          1     1000.00

    Measured through:
      uv -> visible (line 5)

    Landmarks:
      visible and uv: 4 of 4 within tolerance, widest gap 0.00 cm (line 6)
      fit of uv to visible (line 5): can't check the landmark on line 9

    """
  expect run_survey(input) == CommandResult { stdout }
}

test "lists fits in the file's order, and two landmarks on one spot check each other"
    with scenarios {
  input = """
    layer visible calibrated
    layer uv calibrated
    layer xray calibrated
    layer ir calibrated
    reference visible: 10 px = 1 cm
    tolerance: 0.05 cm
    register VISIBLE to IR: fit
    register uv to visible: fit
    register xray to visible: fit
    landmark a: visible 0,0 uv 0,0 xray 5,0 ir 0,0
    landmark b: visible 100,0 uv 50,0 xray 105,0
    landmark c: visible 100,100 uv 50,50 ir 300,300
    landmark d: visible 0,100 uv 0,50 xray 5,100 ir 0,300
    landmark a again: visible 0,0 xray 5,0
    damage uv loss: 0,0 10,0 10,10 0,10
    """
  stdout = """
    Layer  Damage  Outlines  Area (cm²)
    uv     loss           1        4.00
    (all)  loss           1        4.00
    (all)  (all)          1        4.00

    Measured through:
      uv -> visible (line 8)

    Landmarks:
      visible and uv: 4 of 4 within tolerance, widest gap 0.00 cm (line 10)
      visible and xray: 4 of 4 within tolerance, widest gap 0.00 cm (line 10)
      visible and ir: 3 of 3 within tolerance, widest gap 0.00 cm (line 10)
      fit of visible to ir (line 7): can't check the landmarks on lines 10, 12, 13
      fit of xray to visible (line 9): can't check the landmarks on lines 11, 13

    """
  expect run_survey(input) == CommandResult { stdout }
}

test "finds no gap through an uncalibrated view" with scenarios {
  input = """
    layer visible calibrated
    layer xray uncalibrated
    layer detail calibrated
    reference visible: 10 px = 1 cm
    tolerance: 0 cm
    register xray to visible: fit
    register detail to xray: same
    landmark a: visible 0,0 xray 0,0
    landmark b: visible 100,0 xray 50,0
    landmark c: visible 0,100 xray 0,50 detail 0,50
    damage detail loss: 0,0 10,0 10,10 0,10
    """
  stdout = """
    Layer   Damage  Outlines  Area (cm²)
    detail  loss      0 of 1     refused
    (all)   loss      0 of 1     refused
    (all)   (all)     0 of 1     refused

    Landmarks:
      visible and xray: not checked
      visible and detail: not checked
      fit of xray to visible (line 6): can't check the landmarks on lines 8, 9, 10

    """
  stderr = """
    -:3: detail isn't measured: every chain to visible involves an uncalibrated view: xray (line 2)

    """
  expect run_survey(input) == CommandResult { exit_code: 1, stdout, stderr }
}

test "a landmark that misses is reported, even in a survey with no outlines" with scenarios {
  input = four_nails.cut_text("damage").0 + "landmark stain: uv 0,0 visible 0,0\n"
  result = run_survey(input.replace(": fit", ": scale 2 then shift 10 20"), "--places 3")
  expect result.exit_code == 1
  expect result.stderr == """
    -:8: landmark knot misses the tolerance: visible and uv land 0.200 cm apart
    -:10: landmark stain misses the tolerance: visible and uv land 2.237 cm apart

    """
}

test "prints no areas for a fit that can't be made, or a tolerance in another unit" with scenarios {
  in_a_line = """
    layer visible calibrated
    layer uv calibrated
    reference visible: 10 px = 1 cm
    tolerance: 0.1 cm
    register uv to visible: fit
    landmark a: visible 0,0 uv 0,0
    landmark b: visible 20,21 uv 10,10
    landmark c: visible 60,60 uv 30,30
    damage uv loss: 0,0 50,0 50,50 0,50
    """
  expect run_survey(in_a_line) == CommandResult {
    exit_code: 2,
    stderr: "-:5: 'fit' needs three landmarks that are on both layers, and aren't in one line on uv\n",
  }

  expect run_survey(four_nails.replace("0.05 cm", "0.5 mm")) == CommandResult {
    exit_code: 2,
    stderr: "-:4: the tolerance has to be in the reference's unit, cm\n",
  }
}

test "a second tolerance is reported, even if the first is wrong" with scenarios {
  input = """
    layer visible calibrated
    reference visible: 10 px = 1 cm
    tolerance: 0.5 mm
    tolerance: 0.05 cm
    damage visible loss: 0,0 60,0 60,40 0,40

    """
  stderr = """
    -:3: the tolerance has to be in the reference's unit, cm
    -:4: the tolerance was already given on line 3

    """
  expect run_survey(input) == CommandResult { exit_code: 2, stderr }
}

test "stops a layer whose gaps are just above the tolerance" with scenarios {
  input = four_nails.replace("0.05 cm", "0.0499 cm")
  stdout = """
    Layer    Damage  Outlines     Area (cm²)
    visible  crack          1           10.0
    uv       loss      0 of 1        refused
    (all)    crack          1           10.0
    (all)    loss      0 of 1        refused
    (all)    (all)     1 of 2  at least 10.0

    Landmarks:
      visible and uv: 0 of 4 within tolerance, widest gap 0.1 cm (line 6)

    """
  stderr = """
    -:2: uv isn't measured: landmarks miss the tolerance (see lines 6, 7, 8, 9)
    -:6: landmark top left nail misses the tolerance: visible and uv land 0.1 cm apart
    -:7: landmark top right nail misses the tolerance: visible and uv land 0.1 cm apart
    -:8: landmark knot misses the tolerance: visible and uv land 0.1 cm apart
    -:9: landmark signature misses the tolerance: visible and uv land 0.1 cm apart

    """
  expect run_survey(input, "--places 1") == CommandResult { exit_code: 1, stdout, stderr }
}

test "a registration that's written backward stops its layer, and those beyond it" with scenarios {
  input = """
    layer visible calibrated
    layer uv calibrated
    layer xray calibrated
    layer detail calibrated
    reference visible: 10 px = 1 cm
    tolerance: 1/10 cm
    register uv to visible: scale 2
    register visible to xray: scale 2
    register detail to xray: scale 1/4
    landmark corner: visible 0,0 uv 0,0 xray 0,0
    landmark nail: visible 60,80 uv 30,40 xray 30,40
    damage uv loss: 0,0 50,0 50,50 0,50
    damage xray loss: 0,0 50,0 50,50 0,50
    damage detail loss: 0,0 40,0 40,40 0,40
    """
  stdout = """
    Layer   Damage  Outlines       Area (cm²)
    uv      loss           1           100.00
    xray    loss      0 of 1          refused
    detail  loss      0 of 1          refused
    (all)   loss      1 of 3  at least 100.00
    (all)   (all)     1 of 3  at least 100.00

    Measured through:
      uv -> visible (line 7)

    Landmarks:
      visible and uv: 2 of 2 within tolerance, widest gap 0.00 cm (line 10)
      visible and xray: 1 of 2 within tolerance, widest gap 7.50 cm (line 11)

    """
  stderr = """
    -:3: xray isn't measured: a landmark misses the tolerance (see line 11)
    -:4: detail isn't measured: a landmark misses the tolerance (see line 11)
    -:11: landmark nail misses the tolerance: visible and xray land 7.50 cm apart

    """
  expect run_survey(input) == CommandResult { exit_code: 1, stdout, stderr }
}

test "a failed pair stops both layers, except one that's on every chain of the other"
    with scenarios {
  input = """
    layer uv calibrated
    layer detail calibrated
    layer xray calibrated
    layer ir calibrated
    layer visible calibrated
    reference visible: 10 px = 1 cm
    tolerance: 0.1 cm
    register uv to visible: scale 2
    register detail to uv: scale 1/4
    register xray to visible: same
    register ir to visible: shift 5 0
    landmark blister: detail 40,40 uv 13,14
    landmark hinge: ir 20,20 xray 20,20
    damage uv loss: 0,0 50,0 50,50 0,50
    damage detail loss: 0,0 40,0 40,40 0,40
    damage xray loss: 200,0 210,0 210,10 200,10
    damage ir loss: 300,0 310,0 310,10 300,10
    """
  stdout = """
    Layer   Damage  Outlines       Area (cm²)
    uv      loss           1           100.00
    detail  loss      0 of 1          refused
    xray    loss      0 of 1          refused
    ir      loss      0 of 1          refused
    (all)   loss      1 of 4  at least 100.00
    (all)   (all)     1 of 4  at least 100.00

    Measured through:
      uv -> visible (line 8)

    Landmarks:
      uv and detail: 0 of 1 within tolerance, widest gap 1.00 cm (line 12)
      xray and ir: 0 of 1 within tolerance, widest gap 0.50 cm (line 13)

    """
  stderr = """
    -:2: detail isn't measured: a landmark misses the tolerance (see line 12)
    -:3: xray isn't measured: a landmark misses the tolerance (see line 13)
    -:4: ir isn't measured: a landmark misses the tolerance (see line 13)
    -:12: landmark blister misses the tolerance: uv and detail land 1.00 cm apart
    -:13: landmark hinge misses the tolerance: xray and ir land 0.50 cm apart

    """
  expect run_survey(input) == CommandResult { exit_code: 1, stdout, stderr }
}

test "a layer that's stopped, and whose chains disagree too, is given both reasons" with scenarios {
  input = four_nails.replace("0.05 cm", "0 cm") + """
    layer detail calibrated
    register detail to uv: same
    register detail to uv: scale 2
    damage detail loss: 0,0 1,0 0,1
    """
  reasons = "its calibrated chains to visible disagree (see line 14), "
    + "and landmarks miss the tolerance (see lines 6, 7, 8, 9)"
  expect run_survey(input).stderr.lines().has("-:12: detail isn't measured: {reasons}")
}
