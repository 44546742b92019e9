// Why the distance between two places doesn't depend on how they're written.
part of point

// The distance between two places that can be written over one denominator, `x / w` and `y / w`
// apart.
pub proof fn distance_over(
  p: Place,
  q: Place,
  same_p: Place,
  same_q: Place,
  x: Int,
  y: Int,
  w: Int,
) {
  require p.is_at(same_p), q.is_at(same_q), same_p.w == w, same_q.w == w
  require x == same_p.x - same_q.x, y == same_p.y - same_q.y
  claim p.squared_distance(q).top * (w * w) == (x * x + y * y) * p.squared_distance(q).bottom

  (across, down) = (p.x * q.w - q.x * p.w, p.y * q.w - q.y * p.w)
  prove across * w == x * (p.w * q.w)
  prove down * w == y * (p.w * q.w)
  squares_scale(across, down, p.w * q.w, x, y, w)
  prove p.squared_distance(q) == squared_length(across, down, p.w * q.w)
  prove squared_length(x, y, w) == Ratio { top: x * x + y * y, bottom: w * w }
}

proof fn squares_scale(x: Int, y: Int, w: Int, same_x: Int, same_y: Int, same_w: Int) {
  require x * same_w == same_x * w, y * same_w == same_y * w
  require w != 0, same_w != 0
  claim squared_length(x, y, w).equals(squared_length(same_x, same_y, same_w))
}
