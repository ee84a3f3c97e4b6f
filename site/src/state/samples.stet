// The commands that change the design's samples. Each is one step to undo.
import widgets/toasts
import ../rules/roster { Roster, Sample }
import ../rules/tags { Tag }
import ./bench

pub fn change(id: Int, make_change: pure fn(edit Sample)) {
  bench.change(it => it.roster.change(id, make_change))
}

// A sample that was kept out only by its old tag joins the pool if the new one is free.
pub fn retag(id: Int, tag: Tag) {
  sample = bench.plan.roster.find(id) else return
  is_pooled = sample.is_pooled or bench.plan.roster.blocker_of(sample) is not none
  bench.change(it => it.roster.update(Sample { ..sample, tag, is_pooled }))
  if is_pooled { warn_if_blocked(id) }
}

fn warn_if_blocked(id: Int) {
  sample = bench.plan.roster.find(id) else return
  other = bench.plan.roster.blocker_of(sample) else return
  toasts.show("{sample.name} is out of the pool, since {other.name} has that tag.", kind: :warning)
}

pub fn put_in_pool(id: Int) {
  sample = bench.plan.roster.find(id) else return
  displaced =
    bench.plan.roster.samples.filter(other => other.blocks(sample)).map(other => other.name)
  bench.change(it => it.roster.swap_in(id))
  if not displaced.is_empty() {
    toasts.show(
      "{sample.name} took the place of {displaced.join(" and ")}, which has the same tag."
    )
  }
}

fn enter_batch(samples: [Sample], replaces: Bool) {
  batch = 1 + Random.below(1_000_000_000)
  bench.change(it => {
    if replaces { it.roster = Roster() }
    for sample in samples { it.roster.add(Sample { ..sample, batch }) }
  })
}

pub fn add(sample: Sample) {
  enter_batch([sample], false)
  added = bench.plan.roster.samples.last() else return
  if added.is_pooled {
    toasts.show("Added {added.name}.", kind: :success)
  } else {
    warn_if_blocked(added.id)
  }
}

pub fn import_all(samples: [Sample], replaces: Bool) {
  enter_batch(samples, replaces)
  added = bench.plan.roster.samples[bench.plan.roster.samples.size - samples.size..]
  kept_out = samples.count(it => it.is_pooled) - added.count(it => it.is_pooled)
  news = "Imported {samples.size.with_noun("sample")}."
  if kept_out == 0 {
    toasts.show(news, kind: :success)
  } else {
    toasts.show("{news} A tag that's taken keeps {kept_out} out of the pool.", kind: :warning)
  }
}

pub fn remove(id: Int) { bench.change(it => it.roster.remove(id)) }
