// Helpers that the tests of several modules share.
import ./fraction { Fraction }
import ./point { Point }

pub fn number(text: Str) -> Fraction { Fraction.parse(text) else panic("not a number: {text}") }

// Reads points such as "0,0 4,0 1/2,3".
pub fn points(text: Str) -> List<Point> {
  text.words().map(word => {
    (x, some(y)) = word.cut(',') else panic("not a point: {word}")
    Point(number(x), number(y))
  })
}
