// Tests how the command reads a survey's lines and names, and what makes a file invalid.
import server/scenarios { CommandResult }
import ../main { run_survey }

test "a statement goes on after its colon, across blank lines and comments" with scenarios {
  input = """
    layer visible calibrated
    layer uv calibrated
    reference visible: \\
      400 px = 10 cm
    register uv to visible: scale 2 \\  # fitted on the frame
      then shift 10 0
    damage uv paint loss:\\

      # upper left
      0,0 60,0 \\
      60,40 0,40

    """
  stdout = """
    Layer  Damage      Outlines  Area (cm²)
    uv     paint loss         1        6.00
    (all)  paint loss         1        6.00
    (all)  (all)              1        6.00

    Measured through:
      uv -> visible (line 5)

    """
  expect run_survey(input) == CommandResult { stdout }
}

test "a stray backslash doesn't get an uncalibrated layer's outline measured" with scenarios {
  ending = each("\\", "\\  # to do: trace it\n")
  input = """
    layer visible calibrated
    layer xray uncalibrated
    reference visible: 10 px = 1 cm
    register xray to visible: same
    damage visible crack {ending}
    damage xray loss: 0,0 100,0 100,100 0,100

    """
  stderr = "-:5: a line can be continued only after its colon\n"
  expect run_survey(input) == CommandResult { exit_code: 2, stderr }
}

test "a backslash inside a line doesn't join two outlines, or two landmarks" with scenarios {
  outlines = """
    layer visible calibrated
    layer xray uncalibrated
    reference visible: 10 px = 1 cm
    register xray to visible: scale 2
    damage visible crack \\ damage xray loss: 0,0 100,0 100,100 0,100
    """
  landmarks = """
    layer visible calibrated
    layer uv calibrated
    reference visible: 10 px = 1 cm
    tolerance: 0.05 cm
    register uv to visible: same
    landmark nail\\landmark knot: visible 5,5 uv 5,5
    damage uv loss: 0,0 100,0 100,100 0,100
    """
  message = "a \\ can only stand at the end of a line, to continue it\n"
  for (input, line) in [(outlines, 5), (landmarks, 6)] {
    expect run_survey(input) == CommandResult { exit_code: 2, stderr: "-:{line}: {message}" }
  }
}

test "a comment may hold a backslash, and a kind may hold a no-break space" with scenarios {
  input = """
    layer visible calibrated  # scans\\front.tif
    reference visible: 10 px = 1 cm
    damage visible paint loss: 0,0 100,0 \\  # see scans\\notes.txt
      100,100 0,100
    damage visible paint\u{a0}loss: 50,0 150,0 150,100 50,100
    """
  stdout = """
    Layer    Damage      Outlines  Area (cm²)
    visible  paint loss         2      150.00
    (all)    paint loss         2      150.00
    (all)    (all)              2      150.00

    """
  expect run_survey(input) == CommandResult { stdout }
}

test "a backslash in a comment continues nothing" with scenarios {
  input = """
    layer visible calibrated
    layer xray uncalibrated
    reference visible: 10 px = 1 cm
    register xray to visible: same
    # damage visible crack \\
    damage xray loss: 0,0 100,0 100,100 0,100

    """
  stdout = """
    Layer  Damage  Outlines  Area (cm²)
    xray   loss      0 of 1     refused
    (all)  loss      0 of 1     refused
    (all)  (all)     0 of 1     refused

    """
  stderr = """
    -:2: xray isn't measured: every chain to visible involves an uncalibrated view: xray (line 2)

    """
  expect run_survey(input) == CommandResult { exit_code: 1, stdout, stderr }
}

test "a no-break space in a layer's name doesn't get its damage measured on another"
    with scenarios {
  input = """
    layer visible calibrated
    layer visible\u{a0}detail uncalibrated
    reference visible: 10 px = 1 cm
    damage visible detail loss: 0,0 100,0 100,100 0,100
    """
  stderr = "-:2: a layer's name has to be one word, with no kind of space in it\n"
  expect run_survey(input) == CommandResult { exit_code: 2, stderr }
}

test "case is ignored by Unicode's default rules, which don't pair ı with I" with scenarios {
  input = "\u{feff}"
    + "layer visible calibrated\r"
    + "reference visible: 10 px = 1 cm\r"
    + "damage visible boya kaybı: 0,0 50,0 50,5 0,5\r"
    + "damage visible BOYA KAYBI: 100,0 104,0 104,10 100,10\r"
  stdout = """
    Layer    Damage      Outlines  Area (cm²)
    visible  boya kaybı         1           3
    visible  BOYA KAYBI         1     under 1
    visible  (all)              2           3
    (all)    boya kaybı         1           3
    (all)    BOYA KAYBI         1     under 1
    (all)    (all)              2           3

    """
  expect run_survey(input, "--places 0") == CommandResult { stdout }
}

test "a rotation with no angle makes the file invalid" with scenarios {
  input = """
    layer visible calibrated
    layer uv calibrated
    reference visible: 10 px = 1 cm
    register uv to visible: scale 2 then rotate 0 0
    damage uv loss: 0,0 100,0 100,100 0,100
    """
  stderr = "-:4: COS and SIN are both zero, so this step has no angle\n"
  expect run_survey(input) == CommandResult { exit_code: 2, stderr }
}
