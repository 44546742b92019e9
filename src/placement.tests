import random
import ./point { Point }
import ./samples { sketch }

fn letters(survey: Survey, views: [Size]) -> Text {
  views.map(view => copy survey.layers[view].name).join("")
}

// Describes the placement of the last layer.
fn verdict(layers: Str, registrations: [Str]) -> Text {
  survey = sketch(layers, registrations)
  match Alignment(survey).place(layers.size - 1) {
    :aligned(chain, _) => "by {letters(survey, chain.views)}"
    :refused(:unlinked) => "unlinked"
    :refused(:uncalibrated(all, fewest)) =>
      "blames {letters(survey, all)}, needs {letters(survey, fewest)}"
    :refused(:disputed(disputes)) => "disputed by {disputes}"
  }
}

test "an uncalibrated view is refused at either end of a chain, or in the middle" {
  expect verdict("A", []) == "blames A, needs A"
  expect verdict("Ab", ["ab"]) == "blames A, needs A"
  expect verdict("aB", ["ab"]) == "blames B, needs B"
  expect verdict("aBCd", ["ab", "bc", "cd"]) == "blames BC, needs BC"
}

test "names the views on every chain, and none on a side branch" {
  expect verdict("aBCDe", ["ab", "be", "ac", "ce", "bd"]) == "blames BC, needs B"
}

test "one calibrated chain is enough, whatever an uncalibrated one says" {
  expect verdict("aBcd", ["ab", "bd scale 2", "ac", "cd"]) == "by dca"
}

test "a disagreement stops just the layers whose chains it's on" {
  expect verdict("abc", ["ab", "ab scale 2", "bc"]) == "disputed by [1]"
  expect verdict("abc", ["ac", "bc", "bc scale 2"]) == "by ca"
  expect verdict("abc", ["ab"]) == "unlinked"
}

// The model lists every chain, and follows the spec's words. Each of its registrations is
// x => factor * x + offset, with a factor of 1 or -1, so it needs no fractions.
data Move { from: Int, to: Int, factor: Int, offset: Int }
data Route { views: List<Int>, moves: List<Int>, factor: Int, offset: Int }

fn every_route(moves: [Move], so_far: Route, goal: Int) -> List<Route> {
  here = so_far.views[so_far.views.size - 1]
  if here == goal { return [so_far] }

  var routes = List<Route>()
  for at, move in moves {
    if here != move.from and here != move.to { continue }
    (next, offset) = if here == move.from {
      (move.to, move.offset)
    } else {
      (move.from, -move.factor * move.offset)
    }

    if so_far.views.has(next) { continue }
    longer = Route {
      views: so_far.views + [next],
      moves: so_far.moves + [at],
      factor: move.factor * so_far.factor,
      offset: move.factor * so_far.offset + offset,
    }

    routes.append(every_route(moves, longer, goal))
  }

  routes
}

fn routes_between(moves: [Move], from: Int, to: Int) -> List<Route> {
  every_route(moves, Route { views: [from], moves: [], factor: 1, offset: 0 }, to)
}

fn all_agree(routes: [Route]) -> Bool {
  routes.all(route => route.factor == routes[0].factor and route.offset == routes[0].offset)
}

fn check_against_model(is_calibrated: [Bool], moves: [Move]) {
  count = is_calibrated.size
  names = List.filled_by(count, at => "{Char(u8((if is_calibrated[at] { 97 } else { 65 }) + at))}")
  written = moves.map(
    move => "{names[move.from]}{names[move.to]} matrix {move.factor} 0 {move.offset} 0 1 0"
  )
  survey = sketch(names.join(""), written.map(text => text[..]))
  alignment = Alignment(survey)

  is_consistent = moves.all(move => all_agree(routes_between(moves, move.from, move.to)))
  expect alignment.loops.all(circuit => circuit.disagreement is none) == is_consistent
  for circuit in alignment.loops {
    move = moves[circuit.registration]
    pair = routes_between(moves, move.from, move.to).filter(
      route => route.moves == [circuit.registration]
        or route.moves == circuit.detour.map(at => Int(at))
    )
    expect pair.size == 2 and all_agree(pair) == (circuit.disagreement is none)
  }

  for layer in 0..count {
    routes = routes_between(moves, layer, 0)
    blockers = routes.map(route => route.views.filter(view => not is_calibrated[view]).sorted())
    clear = routes.filter(route => route.views.all(view => is_calibrated[view]))
    match alignment.place(layer) {
      :refused(:unlinked) => expect routes.is_empty()
      :refused(:uncalibrated(responsible, fewest)) => {
        expect clear.is_empty()
        expect Set.of(responsible.map(view => Int(view)))
          == Set.of(blockers.flat_map(views => copy views))
        expect blockers.has(fewest.map(view => Int(view)))
          and blockers.all(views => views.size >= fewest.size)
      }
      :refused(:disputed(disputes)) => {
        expect not all_agree(clear)
        expect disputes.all(at => clear.any(route => route.moves.has(at)))
      }
      :aligned(chain, transform) => {
        expect all_agree(clear)
          and clear.any(route => route.moves == chain.registrations.map(at => Int(at)))
        expect transform.apply(Point.whole(100, 7))
          .equals(Point.whole(100 * clear[0].factor + clear[0].offset, 7))
      }
    }
  }
}

test "every survey of four layers matches the model" {
  pairs = [(0, 1), (2, 0), (0, 3), (1, 2), (3, 1), (2, 3)]
  calibration = each(0..16)
  for code in 0..3.pow(pairs.size) {
    // Each pair has no registration, one that moves nothing, or one that shifts.
    var moves = List<Move>()
    for at, (from, to) in pairs {
      choice = code / 3.pow(at) % 3
      if choice > 0 { moves.push(Move { from, to, factor: 1, offset: choice - 1 }) }
    }

    check_against_model(List.filled_by(4, layer => (calibration >> layer) % 2 == 0), moves)
  }
}

test "larger surveys match the model" (seed: u64) {
  var rng = random.new(seed), moves = List<Move>()
  count = 2 + rng.below(7)

  // Each layer has its own frame, so the registrations agree but for the few that are spoiled.
  frames = List.filled_by(count, _ => (1 - 2 * rng.below(2), rng.below(9)))
  for _ in 0..rng.below(count + 5) {
    from = rng.below(count)
    to = (from + 1 + rng.below(count - 1)) % count
    error = if rng.below(7) == 0 { 1 } else { 0 }
    offset = frames[to].0 * (frames[from].1 - frames[to].1) + error
    moves.push(Move { from, to, factor: frames[from].0 * frames[to].0, offset })
  }

  check_against_model(List.filled_by(count, _ => rng.below(5) > 0), moves)
}
