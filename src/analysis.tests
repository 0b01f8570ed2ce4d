// Runs the analysis for the tests of other modules.
import ./segments { Percent, Shape }
import ./window { Window }

// What the options would say. A test only gives those that matter to it.
pub data Setup {
  rate: Rate = 1.0,
  length: Size = 16,
  overlap: Percent = 50,
  window: Window = :hann,
  clip: clipping.Rule = :given(Limits {}),
  highest_order: Size = 1,
}

pub fn Setup.settings(self) -> Settings {
  method = Method { shape: Shape.overlapping(@length, @overlap), window: @window }
  Settings { rate: @rate, method, highest_order: @highest_order, bands: [] }
}

pub fn Setup.survey(self, recording: Record) -> Survey { survey(recording, none, @clip) }

// Fails if the record is refused.
pub fn Setup.analyze(self, recording: Record) -> Analysis {
  analyze(recording, @survey(recording).limits, @settings())
}
