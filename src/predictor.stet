// A predictor is one relationship among the channels. For each channel, it has a formula that
// predicts how the level changes in a row, and a code for that prediction's error.
import ./error_code { Code }
import ./sheet { max_channels }

pub const max_terms = 6

pub type ChannelId = Int where 0 <= it < max_channels
pub type Shift = Int where 0 <= it < 32

// What a term can read of a channel, and from how many rows back.
pub table Input  | lag: Int {
  change         | 0
  last_change    | 1
  earlier_change | 2
  last_level     | 1
}

pub const max_lag = 2

pub data Source { channel: ChannelId, input: Input }
pub data Term { source: Source, weight: i32 }
pub type Terms = List<Term> where it.size <= max_terms

// The predicted change is (bias + each term's weight times its source) >> shift. The sum wraps at
// 32 bits, so a large level can be cancelled by the bias, and no input can overflow.
pub data Formula { terms: Terms = [], bias: i32 = 0, shift: Shift = 0 }

pub data ChannelModel { formula: Formula, code: Code }
pub type ChannelModels = List<ChannelModel> where it.size <= max_channels
pub data Predictor { channels: ChannelModels }

// A row is restored from left to right, so its own changes are only known for earlier channels.
pub fn Source.is_known_for(self, channel: Int) -> Bool {
  @input is not :change or @channel < channel
}

pub spec fn Formula.fits(self, channels: Int) -> Bool {
  every term in @terms { term.source.channel < channels }
}

// Whether it has a formula for each of this many channels, which reads no others.
pub spec fn Predictor.fits(self, channels: Int) -> Bool {
  @channels.size == channels and every model in @channels { model.formula.fits(channels) }
}

pub spec fn all_fit(predictors: [Predictor], channels: Int) -> Bool {
  every predictor in predictors { predictor.fits(channels) }
}
