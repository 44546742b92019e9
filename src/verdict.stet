// Judges whether an outline or the surface can be measured, and carries it to the reference if so.
import ./amounts { area_in_units }
import ./fraction { Fraction }
import ./placement { Placement }
import ./polygon { Flaw, Polygon }
import ./survey { Tracing }

// A measured outline is in the reference layer's pixels.
pub type Verdict = measured(Polygon) | flawed(Flaw) | layer_refused

// The verdict on the painting's surface. If it was measured, it has its own area, which is exact.
pub type Extent = measured(edge: Polygon, area: Fraction) | flawed(Flaw) | layer_refused

// A tracing is checked even on a refused layer, so that one run shows all that needs mending.
pub fn judge(tracing: Tracing, placements: [Placement]) -> Verdict {
  polygon = Polygon(tracing.points) catch flaw { return :flawed(flaw) }
  :aligned(_, transform) = placements[tracing.layer] else return :layer_refused
  :measured(polygon.transformed(transform))
}

pub fn judge_surface(surface: Tracing, placements: [Placement], pixel_length: Fraction) -> Extent {
  match judge(surface, placements) {
    :measured(edge) => :measured(edge, area_in_units([edge], pixel_length))
    :flawed(flaw) => :flawed(flaw)
    :layer_refused => :layer_refused
  }
}
