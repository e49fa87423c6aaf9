// Logs and predictors that several modules' tests share.
import random
import ./error_code { Code, Share }
import ./notation { Notation }
import ./predictor { ChannelModel, Formula, Input, Predictor, Source, Term }
import ./sheet { Layout }
import ./truck { Truck }

pub fn drive(rows: Size, seed: Int = 1) -> List<u8> {
  var rig = Truck.new(seed), log = copy truck.header.bytes
  for _ in 0..rows { log.extend(rig.next_line()) }
  log
}

// Three channels that jump about by every size up to 2^31, with many dropouts.
pub fn wild(edit rng: random.Rng, rows: Size) -> List<u8> {
  var log = List<u8>()
  for _ in 0..rows {
    reach = 1 << rng.below(32)
    cells =
      List.filled_by(3, _ => if rng.chance(0.2) { "" } else { "{rng.between(-reach, reach)}" })
    log.extend("{cells.join(",")}\n")
  }

  log
}

pub fn wild_layout() -> Layout {
  Layout { notations: List.filled(3, Notation {}), has_crlf: false }
}

// A predictor for `wild`, with any terms, weights and shares at all.
pub fn wild_predictor(edit rng: random.Rng) -> Predictor {
  var channels = List<ChannelModel>()
  for channel in 0..3 {
    reach = 1 << rng.below(31)
    terms = List.filled_by(rng.below(predictor.max_terms + 1), _ => Term {
      source: Source { channel: rng.below(3), input: Input.all[rng.below(Input.all.size)] },
      weight: i32(rng.between(-reach, reach)),
    })

    formula = Formula {
      terms: terms.filter(term => term.source.is_known_for(channel)),
      bias: i32(rng.between(-reach, reach)),
      shift: rng.below(32),
    }

    shares = List.filled_by(rng.below(57), _ => Share(u16(1 + rng.below(70))))
    channels.push(ChannelModel { formula, code: Code.of(shares) else panic("they fit") })
  }

  Predictor { channels }
}
