// What a survey file describes. Layers are referred to by their positions in `Survey.layers`.
import ./fraction { Fraction }
import ./point { Place, Point }
import ./transform { Transform }

pub data Layer { name: Text, is_calibrated: Bool, line: Int }

// The transform takes the coordinates of the layer `from` to those of `to`. If it was fitted,
// `uncheckable_lines` has the lines of the landmarks that the fit can't check.
pub data Registration {
  from: Size,
  to: Size,
  transform: Transform,
  line: Int,
  uncheckable_lines: List<Int>,
} where from != to and not transform.is_singular()

// Where it takes a place on one of its two layers.
pub spec fn Registration.carry(self, layer: Int, place: Place) -> Place {
  if layer == @from { @transform.moved(place) } else { @transform.moved_back(place) }
}

// Returns the transform from one of its two layers to the other.
pub fn Registration.transform_from(self, layer: Size) -> Transform {
  require layer == @from or layer == @to
  claim @transform.is_invertible() and result.is_invertible()
  claim if layer == @from { result == @transform } else { result.undoes(@transform) }

  if layer == @from { @transform } else { @transform.inverse() }
}

// One pixel of the reference layer is `pixel_length` units across.
pub data Reference { layer: Size, pixel_length: Fraction, unit: Text, line: Int }

// A closed shape that was traced on one layer. The points are as they were written, and may cross.
// `point_lines` has the line of each, since a statement can go on past its first `line`.
pub data Tracing { layer: Size, points: List<Point>, point_lines: List<Int>, line: Int }

// A tracing of damage. `kind` is a position in `Survey.kinds`.
pub data Outline { kind: Size, tracing: Tracing }

// Where a landmark is on one layer.
pub data Sighting { layer: Size, point: Point }

// One spot on the artwork. It's on two or more different layers, in the order they were declared.
pub data Landmark { name: Text, sightings: List<Sighting>, line: Int }

// The surface traces the painting's edge. The tolerance is in the reference's unit, and there's
// always one if there are landmarks.
pub data Survey {
  layers: List<Layer>,
  reference: Reference,
  registrations: List<Registration>,
  kinds: List<Text>,
  outlines: List<Outline>,
  surface: Tracing?,
  landmarks: List<Landmark>,
  tolerance: Fraction?,
}

// Something to tell the user about a line of the file, or about the whole of it.
pub data Problem { line: Int?, message: Text }
