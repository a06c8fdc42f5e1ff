// What History.decide calls for, in terms of the samples themselves and not the bits that record
// them. The rules about whole runs don't cover these, which start from any word of history, and
// hold even where a full node can't act on the decision.

part of proved

// Whatever came before, a move takes two consecutive samples from the same remote node. Two such
// samples always get that node a copy, once the page has cooled, unless they're reads and too few
// to make it read-only.
pub fn only_a_second_sample_calls_for_a_move(
  earlier: History,
  first: Sample,
  second: Sample,
  rules: Rules,
) -> Decision {
  spec is_pair = first.is_remote and second.is_remote and first.node == second.node
  spec since = earlier.cooling_since()
  spec are_early_reads = not first.is_write
    and not second.is_write
    and rules.reads_to_replicate is some(needed)
    and earlier.reads() + 2 < needed

  claim if result == :move { is_pair }
  claim if is_pair and (since == 0 or second.time > since + rules.cooling_off) {
    (result == :leave) == are_early_reads
  }

  earlier.after_sample(first).decide(second, rules)
}

// One sample can't move a page that's new, or whose cooling-off period has begun since its last
// one.
pub proof fn one_sample_is_too_few(earlier: History, start: Time, sample: Sample, rules: Rules) {
  claim history.blank.decide(sample, rules) != :move
  claim earlier.cooling_from(start).decide(sample, rules) != :move
}

pub type Event = sample(Sample) | write

// No run of samples and writes cuts a cooling-off period short.
pub fn nothing_cuts_cooling_off_short(
  earlier: History,
  start: Time,
  events: [Event],
  last: Sample,
  rules: Rules,
) -> Decision {
  claim if start >= 1 and last.time <= start + rules.cooling_off { result == :leave }

  var word = earlier.cooling_from(start)
  for event in events {
    invariant word.cooling_since() == start

    word = match event {
      :sample(sample) => word.after_sample(sample)
      :write => word.after_write()
    }
  }

  word.decide(last, rules)
}

// After a write, a page is replicated only once there have been enough samples, all of them reads,
// and from more than one node.
pub fn only_shared_reads_call_for_a_replica(
  earlier: History,
  samples: [Sample],
  last: Sample,
  rules: Rules,
) -> Decision {
  claim if result == :replicate {
    last.is_remote
      and not last.is_write
      and rules.reads_to_replicate is some(needed)
      and samples.size + 1 >= needed
      and (every sample in samples[samples.size + 1 - needed..] { not sample.is_write })
      and samples.any(sample => sample.node != last.node)
  }

  var word = earlier.after_write()
  for at, sample in samples {
    invariant word.reads() <= at
    invariant every i in at - word.reads()..at { not samples[i].is_write }
    invariant if at > 0 { word.last_node() == samples[at - 1].node }
    invariant if word.is_shared() {
      any i in 1..at { samples[i].node != samples[i - 1].node }
    }

    word = word.after_sample(sample)
  }

  word.decide(last, rules)
}
