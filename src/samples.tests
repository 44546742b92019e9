// Helpers that the tests of several modules share.
import ./fraction { Fraction }

pub fn number(text: Str) -> Fraction { Fraction.parse(text) else panic("not a number: {text}") }
