import random
import ./fraction { Fraction }
import ./model { Model, Move, Step, all_agree, probes }
import ./point { Point }
import ./samples { sketch }

fn letters(survey: Survey, views: [Size]) -> Text {
  views.map(view => copy survey.layers[view].name).join("")
}

// Describes the placement of the last layer.
fn verdict(layers: Str, registrations: [Str]) -> Text {
  survey = sketch(layers, registrations)
  match Alignment(survey).place(layers.size - 1) {
    :aligned(chain, _) => "by {letters(survey, chain.views)}"
    :refused(:unlinked) => "unlinked"
    :refused(:uncalibrated(all, fewest)) =>
      "blames {letters(survey, all)}, needs {letters(survey, fewest)}"
    :refused(:disputed(disputes)) => "disputed by {disputes}"
    :refused(:stopped(_, _)) => "stopped"
  }
}

test "an uncalibrated view is refused at either end of a chain, or in the middle" {
  expect verdict("A", []) == "blames A, needs A"
  expect verdict("Ab", ["ab"]) == "blames A, needs A"
  expect verdict("aB", ["ab"]) == "blames B, needs B"
  expect verdict("aBCd", ["ab", "bc", "cd"]) == "blames BC, needs BC"
}

test "names the views on every chain, and none on a side branch" {
  expect verdict("aBCDe", ["ab", "be", "ac", "ce", "bd"]) == "blames BC, needs B"
}

test "one calibrated chain is enough, whatever an uncalibrated one says" {
  expect verdict("aBcd", ["ab", "bd scale 2", "ac", "cd"]) == "by dca"
}

test "a disagreement stops just the layers whose chains it's on" {
  expect verdict("abc", ["ab", "ab scale 2", "bc"]) == "disputed by [1]"
  expect verdict("abc", ["ac", "bc", "bc scale 2"]) == "by ca"
  expect verdict("abc", ["ab"]) == "unlinked"
}

fn check_against_model(model: Model) {
  count = model.is_calibrated.size
  names =
    List.filled_by(count, at => "{Char(u8((if model.is_calibrated[at] { 97 } else { 65 }) + at))}")
  written = model.moves.map(move => "{names[move.from]}{names[move.to]} {move.written_steps()}")
  survey = sketch(names.join(""), written.map(text => text[..]))
  alignment = Alignment(survey)

  expect alignment.loops.all(circuit => circuit.disagreement is none) == model.is_consistent()
  for circuit in alignment.loops {
    move = model.moves[circuit.registration]
    pair = model.routes(move.from, move.to).filter(
      route => route.moves == [circuit.registration] or route.moves == circuit.detour.registrations
    )
    expect pair.size == 2 and all_agree(pair) == (circuit.disagreement is none)
  }

  for layer in 0..count {
    blockers = model.routes(layer, 0).map(route => model.uncalibrated_views(route))
    clear = model.calibrated_routes(layer)
    if not clear.is_empty() {
      expect alignment.calibrated_views(layer) == Set.of(clear.flat_map(route => copy route.views))
      for view in 0..count {
        expect alignment.always_passes(layer, view) == clear.all(route => route.views.has(view))
      }
    }

    match alignment.place(layer) {
      :refused(:unlinked) => expect blockers.is_empty()
      :refused(:uncalibrated(responsible, fewest)) => {
        expect clear.is_empty()
        expect Set.of(responsible) == Set.of(blockers.flat_map(views => copy views))
        expect blockers.has(fewest) and blockers.all(views => views.size >= fewest.size)
      }
      :refused(:disputed(disputes)) => {
        expect not all_agree(clear)
        expect disputes.all(at => clear.any(route => route.moves.has(at)))
      }
      :refused(:stopped(_, _)) => panic("no landmark has been checked")
      :aligned(chain, transform) => {
        expect all_agree(clear) and clear.any(route => route.moves == chain.registrations)
        for probe in probes {
          expect "{transform.apply(Point(probe.x, probe.y))}" == "{clear[0].carry(probe)}"
        }
      }
    }
  }
}

test "every survey of four layers matches the model" {
  pairs: List<(Size, Size)> = [(0, 1), (2, 0), (0, 3), (1, 2), (3, 1), (2, 3)]
  calibration = each(0..16)
  for code in 0..3.pow(pairs.size) {
    // Each pair has no registration, one that moves nothing, or one that shifts.
    var moves = List<Move>()
    for at, (from, to) in pairs {
      choice = code / 3.pow(at) % 3
      shift = Step.shift(Fraction.whole(choice - 1), Fraction.whole(0))
      if choice > 0 { moves.push(Move { from, to, steps: [shift] }) }
    }

    is_calibrated = List.filled_by(4, layer => (calibration >> layer) % 2 == 0)
    check_against_model(Model { is_calibrated, moves })
  }
}

test "larger surveys, with every kind of step, match the model" (seed: u64) {
  var rng = random.new(seed)
  for _ in 0..5 { check_against_model(Model.random(edit rng)) }
}
