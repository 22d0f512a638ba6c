// A material's mean expansion, in a sentence or by itself.
import ../rules/curve { Curve, MeanExpansion, quoted_span }
import ../words

pub view MeanSentence(curve: Curve) {
  if curve.mean_expansion() is some(mean) {
    "Mean expansion " <Mean mean={mean}/> ", from {words.range(quoted_span)}."
  } else {
    "No mean expansion, since {words.why_no_mean}."
  }
}

// A browser would break the line at the unit's slash.
pub view Mean(mean: MeanExpansion) {
  <span class="unbroken">{words.mean_expansion(mean)}</span>
}
