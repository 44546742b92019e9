// Helpers that the tests of several modules share.
import ./fraction { Fraction }
import ./parser { parse }
import ./point { Point }
import ./survey { Survey }

pub fn number(text: Str) -> Fraction { Fraction.parse(text) else panic("not a number: {text}") }

// Reads points such as "0,0 4,0 1/2,3".
pub fn points(text: Str) -> List<Point> {
  text.words().map(word => {
    (x, some(y)) = word.cut(',') else panic("not a point: {word}")
    Point(number(x), number(y))
  })
}

// Makes a survey whose layers are named by letters, with capitals for the uncalibrated ones. The
// first is the reference. A registration is two letters, and then its steps, as in "ab scale 2".
pub fn sketch(layers: Str, registrations: [Str]) -> Survey {
  var file = "reference {layers[..1]}: 1 px = 1 cm\n"
  for letter in layers.chars {
    file += "layer {letter} {if letter is 'A'..='Z' { "un" } else { "" }}calibrated\n"
  }

  for text in registrations {
    steps = if text.size > 2 { text[2..] } else { "same" }
    file += "register {text[..1]} to {text[1..2]}: {steps}\n"
  }

  parse(file) catch invalid { panic("{invalid}") }
}
