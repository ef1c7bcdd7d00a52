// Shorthand that the tests of several modules share.
import ./exact { Number }
import ./polynomial { Polynomial }
import ./range { Range }

pub fn number(text: Str) -> Number { Number.parse(text) else panic("not a number: {text}") }

// Reads coefficients such as "1 0 -2.5", with the constant first.
pub fn curve(text: Str) -> Polynomial { Polynomial.of(text.words().map(word => number(word))) }

pub fn between(low: Str, high: Str) -> Range { Range { low: number(low), high: number(high) } }
