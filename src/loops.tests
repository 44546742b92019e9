import ./samples { sketch }

fn disagreements(layers: Str, registrations: [Str]) -> List<Text> {
  survey = sketch(layers, registrations)
  find_loops(Forest(survey)).filter_map(circuit => {
    found = try circuit.disagreement
    "{circuit.registration} against {circuit.detour.registrations}: {found.point} {found.directly} {found.by_detour}"
  })
}

test "chains that agree aren't reported, however they're written" {
  expect disagreements("abc", ["ba scale 1/3", "cb scale 0.3", "ac scale 10"]).is_empty()
  expect disagreements("ab", ["ab rotate 90", "ba rotate 0 -1"]).is_empty()
}

test "the smallest difference is a disagreement" {
  expect disagreements("ab", ["ba scale 1/3", "ba scale 0.33333333333333333333"])
    == ["1 against [0]: 1,0 33333333333333333333/100000000000000000000,0 1/3,0"]
}

test "chains disagree even if they give the same areas" {
  expect disagreements("abc", ["ba", "ca", "bc shift 0 1"]) == ["2 against [0, 1]: 0,0 0,1 0,0"]
  expect disagreements("ab", ["ba", "ba shear 1 0"]) == ["1 against [0]: 0,1 1,1 0,1"]
}

test "chains are compared even among layers that are cut off from the reference" {
  expect disagreements("abC", ["bc", "bc scale 2"]) == ["1 against [0]: 1,0 2,0 1,0"]
}

test "a side branch isn't on any chain, even if it has a loop" {
  survey = sketch("abcde", ["ab", "bc", "ca", "bd", "de", "eb"])
  blocks = Blocks(survey, find_loops(Forest(survey)))
  expect blocks.on_any_chain([0]) == [true, true, true, false, false, false]
}
