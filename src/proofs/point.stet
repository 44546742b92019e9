// Why the distance between two places doesn't depend on how they're written.
part of point

pub proof fn distance_is_kept(p: Place, q: Place, same_p: Place, same_q: Place) {
  require p.is_at(same_p), q.is_at(same_q)
  claim p.squared_distance(q).equals(same_p.squared_distance(same_q))

  (w, same_w) = (p.w * q.w, same_p.w * same_q.w)
  (across, down) = (p.x * q.w - q.x * p.w, p.y * q.w - q.y * p.w)
  same_across = same_p.x * same_q.w - same_q.x * same_p.w
  same_down = same_p.y * same_q.w - same_q.y * same_p.w
  squares_scale(across, down, w, same_across, same_down, same_w)
}

// The distance between two places that can be written over one denominator, `x / w` and `y / w`
// apart.
pub proof fn distance_over(
  p: Place,
  q: Place,
  same_p: Place,
  same_q: Place,
  x: Int,
  y: Int,
  w: Int,
) {
  require p.is_at(same_p), q.is_at(same_q), same_p.w == w, same_q.w == w
  require x == same_p.x - same_q.x, y == same_p.y - same_q.y
  claim p.squared_distance(q).top * (w * w) == (x * x + y * y) * p.squared_distance(q).bottom
}

proof fn squares_scale(x: Int, y: Int, w: Int, same_x: Int, same_y: Int, same_w: Int) {
  require x * same_w == same_x * w, y * same_w == same_y * w
  require w != 0, same_w != 0
  claim squared_length(x, y, w).equals(squared_length(same_x, same_y, same_w))
}
