// Shorthand that the tests of several modules share.
import ./exact { Number }

pub fn number(text: Str) -> Number { Number.parse(text) else panic("not a number: {text}") }
