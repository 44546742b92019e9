import random
import ./samples { number }

fn random_box(edit rng: random.Rng) -> Bounds {
  (x, y) = (rng.below(40), rng.below(40))
  Bounds.at(Point.whole(x, y)).joined(Bounds.at(Point.whole(x + rng.below(9), y + rng.below(9))))
}

test "the index finds just the boxes that a full search does" (seed: u64, count: u8) {
  var rng = random.new(seed), boxes = List<Bounds>(), expected = List<Size>()
  wanted = random_box(edit rng)
  for position in 0..count {
    boxes.push(random_box(edit rng))
    if boxes[position].touches(wanted) { expected.push(position) }
  }

  expect Index(boxes).touching(wanted).sorted() == expected
}

test "rounding keeps numbers in order, even beyond the range of a float" {
  huge = "1" + "0".repeat(400)
  rising = ["-{huge}", "-1", "-1/{huge}", "0", "1/{huge}", "1/3", "{huge}/3{huge[2..]}", huge]
  expect rising.map(text => number(text).to_float()).is_sorted()
}
