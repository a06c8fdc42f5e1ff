// The lemmas behind the rules in proved.stet.

part of proved

// If a page's history says that its last sample was a remote one from the node, it was.
proof fn remembers_the_last_sample(run: Run, at: Int, node: Int, page: Int) {
  require run.keeps_the_rules(),
    0 <= at < run.steps.size,
    not run.steps[0].before.is_in_memory(page)
  require run.steps[at].before.has(node, page),
    run.steps[at].before.was_last_remote_sample(node, page)
  decreases at
  claim was_last_sampled_from(run, at, node, page)

  if at > 0 {
    step = run.steps[at - 1]
    prove step.keeps_the_rules()
    unfold step.keeps_the_rules()
    if step.page != page or not step.is_sample() {
      remembers_the_last_sample(run, at - 1, node, page)
    }
  }
}

// A replica's age is at most how often the scanner has reached its page since its node read it.
proof fn is_no_older_than_its_last_read(run: Run, read_at: Int, at: Int) {
  require run.keeps_the_rules(), 0 <= read_at <= at < run.steps.size
  decreases at

  spec used = run.steps[read_at]
  claim run.steps[at].after.has(used.node, used.page)
  claim run.steps[at].after.age(used.node, used.page)
    <= times_reached(run, read_at, at + 1, used.page)

  prove run.steps[at].keeps_the_rules()
  unfold run.steps[at].keeps_the_rules()
  if at > read_at { is_no_older_than_its_last_read(run, read_at, at - 1) }
}
