// The placement rules, stated about the samples themselves and not about the bits that record them.
// This file is only here for its proofs, and the package's users can't import it.
import ./history { Decision, History, Rules, Sample, Time }

// Whatever came before, a move takes two consecutive samples from the same remote node. Two such
// samples are also enough, once the page has cooled.
pub fn decide_second(earlier: History, first: Sample, second: Sample, rules: Rules) -> Decision {
  spec is_pair = first.is_remote and second.is_remote and first.node == second.node
  spec since = earlier.cooling_since()

  claim if result == :move { is_pair }
  claim if is_pair and (since == 0 or second.time > since + rules.cooling_off) { result == :move }

  earlier.after_sample(first).decide(second, rules)
}

// One sample can't move a page that's new, or whose earlier samples have been forgotten.
pub proof fn one_sample_is_too_few(start: Time, sample: Sample, rules: Rules) {
  claim history.blank.decide(sample, rules) != :move
  claim history.cooling_from(start).decide(sample, rules) != :move
}

// No run of samples cuts a cooling-off period short.
pub fn decide_after(start: Time, samples: [Sample], last: Sample, rules: Rules) -> Decision {
  claim if start >= 1 and last.time <= start + rules.cooling_off { result == :leave }

  var word = history.cooling_from(start)
  for sample in samples {
    invariant word.cooling_since() == start

    word = word.after_sample(sample)
  }

  word.decide(last, rules)
}
