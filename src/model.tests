// A slow model of a survey's chains, which follows the spec's words and lists every one of them.
// It moves points one step at a time, and shares only fractions with the code.
import random
import ./fraction { Fraction }
import ./samples { number }

pub data Spot { x: Fraction, y: Fraction }

pub fn Spot.whole(x: Int, y: Int) -> Spot { Spot { x: Fraction.whole(x), y: Fraction.whole(y) } }

pub Spot is Shown {
  fn text(self) -> Text { "{@x},{@y}" }
}

pub type Step =
  | shift(Fraction, Fraction)
  | scale(Fraction, Fraction)
  | shear_x(Fraction)
  | shear_y(Fraction)
  | rotate(Fraction, Fraction)

fn Step.written(self) -> Text {
  match self {
    :shift(x, y) => "shift {x} {y}"
    :scale(x, y) => "scale {x} {y}"
    :shear_x(amount) => "shear {amount} 0"
    :shear_y(amount) => "shear 0 {amount}"
    :rotate(cosine, sine) => "rotate {cosine} {sine}"
  }
}

fn Step.apply(self, spot: Spot) -> Spot {
  (x, y) = match self {
    :shift(right, down) => (spot.x.add(right), spot.y.add(down))
    :scale(wide, tall) => (spot.x.mul(wide), spot.y.mul(tall))
    :shear_x(amount) => (spot.x.add(spot.y.mul(amount)), copy spot.y)
    :shear_y(amount) => (copy spot.x, spot.y.add(spot.x.mul(amount)))
    :rotate(cosine, sine) =>
      (spot.x.mul(cosine).sub(spot.y.mul(sine)), spot.x.mul(sine).add(spot.y.mul(cosine)))
  }

  Spot { x: x.reduced(), y: y.reduced() }
}

fn one_over(fraction: Fraction) -> Fraction {
  Fraction.whole(1).div(fraction) else panic("no step scales by zero")
}

fn undone(steps: [Step]) -> List<Step> {
  steps.reversed().map(step => match step {
    :shift(x, y) => Step.shift(x.neg(), y.neg())
    :scale(x, y) => :scale(one_over(x), one_over(y))
    :shear_x(amount) => :shear_x(amount.neg())
    :shear_y(amount) => :shear_y(amount.neg())
    :rotate(cosine, sine) => :rotate(cosine, sine.neg())
  })
}

// A registration.
pub data Move { from: Size, to: Size, steps: List<Step> }

pub fn Move.written_steps(self) -> Text {
  if @steps.is_empty() { "same" } else { @steps.map(step => step.written()).join(" then ") }
}

// A chain that visits no view twice. `moves` holds positions among the registrations.
pub data Route { views: List<Size>, moves: List<Size>, steps: List<Step> }

pub fn Route.carry(self, spot: Spot) -> Spot {
  var moved = spot
  for step in @steps { moved = step.apply(moved) }
  moved
}

pub fn Route.carry_back(self, spot: Spot) -> Spot {
  Route { ..self, steps: undone(@steps) }.carry(spot)
}

// Three points that aren't in a line, and aren't the three that the code tries.
pub const probes: List<Spot> = [Spot.whole(100, 7), Spot.whole(-3, 11), Spot.whole(5, -2)]

pub fn all_agree(routes: [Route]) -> Bool {
  routes.size < 2 or probes.all(probe => {
    first = routes[0].carry(probe)
    routes[1..].all(route => route.carry(probe) == first)
  })
}

// The reference is layer 0.
pub data Model { is_calibrated: List<Bool>, moves: List<Move> }

pub fn Model.routes(self, from: Size, to: Size) -> List<Route> {
  @routes_after(Route { views: [from], moves: [], steps: [] }, to)
}

fn Model.routes_after(self, so_far: Route, goal: Size) -> List<Route> {
  here = so_far.views[so_far.views.size - 1]
  if here == goal { return [so_far] }

  var routes = List<Route>()
  for at, move in @moves {
    if here != move.from and here != move.to { continue }
    next = if here == move.from { move.to } else { move.from }
    if so_far.views.has(next) { continue }

    steps = so_far.steps + if here == move.from { copy move.steps } else { undone(move.steps) }
    longer = Route { views: so_far.views + [next], moves: so_far.moves + [at], steps }
    routes.append(@routes_after(longer, goal))
  }

  routes
}

pub fn Model.uncalibrated_views(self, route: Route) -> List<Size> {
  route.views.filter(view => not @is_calibrated[view]).sorted()
}

pub fn Model.calibrated_routes(self, layer: Size) -> List<Route> {
  @routes(layer, 0).filter(route => @uncalibrated_views(route).is_empty())
}

pub fn Model.can_align(self, layer: Size) -> Bool {
  routes = @calibrated_routes(layer)
  not routes.is_empty() and all_agree(routes)
}

// The layers that are stopped if a pair of these two fails.
pub fn Model.stopped_by(self, a: Size, b: Size) -> Set<Size> {
  var stopped = Set<Size>()
  for (own, other) in [(a, b), (b, a)] {
    if @calibrated_routes(other).all(route => route.views.has(own)) { continue }
    for layer in 0..@is_calibrated.size {
      if @calibrated_routes(layer).any(route => route.views.has(own)) { stopped.add(layer) }
    }
  }

  stopped
}

pub fn Model.is_consistent(self) -> Bool {
  @moves.all(move => all_agree(@routes(move.from, move.to)))
}

// Between them, these change each of a transform's six coefficients alone.
fn random_step(edit rng: random.Rng) -> Step {
  amount = number(["2", "-1", "1/3", "-5/2", "1.000000000000000000001"][rng.below(5)])
  (zero, one) = (Fraction.whole(0), Fraction.whole(1))
  match rng.below(8) {
    0 => :shift(amount, zero)
    1 => :shift(zero, amount)
    2 => :scale(amount, one)
    3 => :scale(one, amount)
    4 => :shear_x(amount)
    5 => :shear_y(amount)
    6 => :rotate(zero, one)
    else => :rotate(number("3/5"), number("-4/5"))
  }
}

// Each layer has its own frame, so the registrations agree but for the few that are spoiled.
pub fn Model.random(edit rng: random.Rng) -> Model {
  count = 2 + rng.below(7)
  frames = List.filled_by(count, _ => List.filled_by(rng.below(4), _ => random_step(edit rng)))
  moves = List.filled_by(rng.below(count + 5), _ => {
    from = rng.below(count)
    to = (from + 1 + rng.below(count - 1)) % count
    var steps = frames[from] + undone(frames[to])
    if rng.below(7) == 0 {
      steps.insert(rng.below(steps.size + 1), random_step(edit rng))
    }

    Move { from, to, steps }
  })

  Model { is_calibrated: List.filled_by(count, _ => rng.below(5) > 0), moves }
}
