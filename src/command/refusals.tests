// Tests what the command says of uncalibrated views, chains that disagree and flawed outlines.
import server/scenarios { CommandResult }
import ../main { run_survey }

test "words the other faults" with scenarios {
  input = """
    layer vis calibrated
    layer ir uncalibrated
    layer xray uncalibrated
    layer back calibrated
    reference vis: 1 px = 1 in
    register ir to vis: same
    register xray to vis: same
    register xray to ir: shift 1 0
    damage xray loss: 0,0 4,0 \\
      4,4 2,0 0,4
    damage back loss: 0,0 4,0
    """
  stderr = """
    -:3: xray isn't measured: every chain to vis involves an uncalibrated view: ir (line 2), xray (line 3); calibrating xray would clear one
    -:4: back isn't measured: no chain of registrations leads to vis
    -:8: chains from xray to ir disagree: 0,0 lands at 1,0 by line 8, but at 0,0 by lines 7, 6
    -:9: outline crosses or touches itself: the edge from 0,0 to 4,0 meets the edge from 4,4 (line 10) to 2,0
    -:11: outline has fewer than three corners

    """
  expect run_survey(input).stderr == stderr
}

test "a refusal names every view responsible, and the fewest that would clear a chain"
    with scenarios {
  input = """
    layer visible calibrated
    layer ir uncalibrated
    layer xray uncalibrated
    layer detail calibrated
    reference visible: 10 px = 1 cm
    register ir to visible: same
    register xray to visible: same
    register xray to ir: same
    register detail to xray: scale 1/4
    damage detail loss: 0,0 40,0 40,40 0,40

    """
  stdout = """
    Layer   Damage  Outlines  Area (cm²)
    detail  loss      0 of 1     refused
    (all)   loss      0 of 1     refused
    (all)   (all)     0 of 1     refused

    """
  stderr = """
    -:4: detail isn't measured: every chain to visible involves an uncalibrated view: ir (line 2), xray (line 3); calibrating xray would clear one

    """
  expect run_survey(input) == CommandResult { exit_code: 1, stdout, stderr }
}

test "a lower bound rounds down, beside a layer whose chains disagree" with scenarios {
  input = """
    layer visible calibrated
    layer uv calibrated
    reference visible: 10 px = 1 cm
    register uv to visible: scale 2
    register visible to uv: scale 0.49
    damage visible flaking: 0,0 20,0 0,20/3
    damage visible flaking: 100,0 140,40 140,0 100,40
    damage uv crack: 0,0 50,0 50,5 0,5

    """
  stdout = """
    Layer    Damage   Outlines     Area (cm²)
    visible  flaking    1 of 2  at least 0.66
    uv       crack      0 of 1        refused
    (all)    flaking    1 of 2  at least 0.66
    (all)    crack      0 of 1        refused
    (all)    (all)      1 of 3  at least 0.66

    """
  stderr = """
    -:2: uv isn't measured: its calibrated chains to visible disagree (see line 5)
    -:5: chains from visible to uv disagree: 1,0 lands at 49/100,0 by line 5, but at 1/2,0 by line 4
    -:7: outline crosses or touches itself: the edge from 100,0 to 140,40 meets the edge from 140,0 to 100,40

    """
  expect run_survey(input) == CommandResult { exit_code: 1, stdout, stderr }
}

test "a chain through an uncalibrated view is reported if it disagrees, and overrules nothing"
    with scenarios {
  input = """
    layer visible calibrated
    layer uv calibrated
    layer raking uncalibrated
    reference visible: 10 px = 1 cm
    register uv to visible: scale 2
    register raking to visible: same
    register uv to raking: scale 3
    damage uv loss: 0,0 50,0 50,50 0,50

    """
  stdout = """
    Layer  Damage  Outlines  Area (cm²)
    uv     loss           1      100.00
    (all)  loss           1      100.00
    (all)  (all)          1      100.00

    Measured through:
      uv -> visible (line 5)

    """
  stderr = """
    -:7: chains from uv to raking disagree: 1,0 lands at 3,0 by line 7, but at 2,0 by lines 5, 6

    """
  expect run_survey(input) == CommandResult { exit_code: 1, stdout, stderr }
}
