// A range of readings, which includes both of its ends.
import ./exact { Number }

pub data Range { low: Number, high: Number } where low.compare(high) < 0

pub Range is Shown {
  fn text(self) -> Text { "{@low} to {@high}" }
}

pub fn Range.width(self) -> Number { @high.sub(@low) }
