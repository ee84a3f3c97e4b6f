// The samples on the bench, and which of them are in the pool.
import json { Json }
import ./tags { Tag }
import ./units { Boost, Concentration, GenomeSize, Stock, WantedDepth }

pub type Name = Text where not it.is_blank()

// An id is used again in the next pool. `batch` is drawn at random each time that samples are
// entered, so the two together stand for one tube. It's 0 if it was saved before there were
// batches. `well` says where the tube is, and may be blank.
pub data Sample {
  id: Int = 0,
  batch: Int = 0,
  name: Name,
  tag: Tag,
  concentration: Concentration,
  stock: Stock,
  genome: GenomeSize,
  wanted: WantedDepth,
  boost: Boost = 100,
  is_pooled: Bool = true,
  well: Text = "",
}

// Samples with the same tag can both be on the bench, but never both in the pool.
pub type Roster { pub readonly samples: List<Sample> = [], next_id: Int = 1 }
  // allow(slow-guard): A pool has a few hundred samples, and they come from the person's own hand.
  claim every i, a in @samples {
    every j, b in @samples {
      i == j or not (a.is_pooled and b.is_pooled and a.tag.clashes_with(b.tag))
    }
  }
  // allow(slow-guard): As above.
  claim every i, a in @samples {
    a.id < @next_id and every j, b in @samples { i == j or a.id != b.id }
  }

pub Roster is Json {
  version = 3

  // Of two samples that turn out to clash, the later one leaves the pool, so that it still opens.
  fn upgrade(take old: RosterV2) -> Roster {
    Roster { samples: without_clashes(old.samples), next_id: old.next_id }
  }
}

// A roster as it was saved when kits' names were only compared letter for letter.
type RosterV2 { samples: List<Sample> = [], next_id: Int = 1 }
  // allow(slow-guard): As for a Roster.
  claim every i, a in @samples {
    every j, b in @samples {
      i == j or not (a.is_pooled and b.is_pooled and a.tag.clashes_by_letters(b.tag))
    }
  }
  // allow(slow-guard): As for a Roster.
  claim every i, a in @samples {
    a.id < @next_id and every j, b in @samples { i == j or a.id != b.id }
  }

pub RosterV2 is Json {
  version = 2

  // This goes by today's rule, which has every clash that the older one had.
  fn upgrade(take old: RosterV1) -> RosterV2 {
    RosterV2 { samples: without_clashes(old.samples), next_id: old.next_id }
  }
}

// A roster as it was saved when a pair of indexes was only compared as one joined string.
type RosterV1 { samples: List<Sample> = [], next_id: Int = 1 }
  // allow(slow-guard): As for a Roster.
  claim every i, a in @samples {
    every j, b in @samples {
      i == j or not (a.is_pooled and b.is_pooled and a.tag.clashes_when_joined(b.tag))
    }
  }
  // allow(slow-guard): As for a Roster.
  claim every i, a in @samples {
    a.id < @next_id and every j, b in @samples { i == j or a.id != b.id }
  }

pub RosterV1 is Json

fn without_clashes(samples: [Sample]) -> List<Sample> {
  claim result.size == samples.size
  claim every at, it in samples {
    result[at] == Sample { ..it, is_pooled: it.is_pooled and not has_tag_of(result[..at], it) }
  }

  var kept = List<Sample>()
  for it in samples {
    kept.push(Sample { ..it, is_pooled: it.is_pooled and not has_tag_of(kept, it) })
  }

  kept
}

fn has_tag_of(samples: [Sample], sample: Sample) -> Bool {
  samples.any(other => other.is_pooled and other.tag.clashes_with(sample.tag))
}

pub fn Roster.new() -> Roster { Roster {} }

pub fn Roster.find(self, id: Int) -> Sample? { @samples.first_where(sample => sample.id == id) }

// Whether this sample, by being in the pool, keeps the other one out.
pub fn Sample.blocks(self, other: Sample) -> Bool {
  @is_pooled and @id != other.id and @tag.clashes_with(other.tag)
}

pub fn Roster.blocker_of(self, sample: Sample) -> Sample? {
  @samples.first_where(other => other.blocks(sample))
}

// The sample gets a new id, which is returned. It's left out of the pool if its tag is taken.
pub fn Roster.add(edit self, sample: Sample) -> ignorable Int {
  spec is_taken = old @samples.any(other => other.is_pooled and other.tag.clashes_with(sample.tag))
  claim @samples
    == old @samples
      + [Sample { ..sample, id: result, is_pooled: sample.is_pooled and not is_taken }]

  var added = Sample { ..sample, id: @next_id }
  if @samples.any(other => other.blocks(added)) { added.is_pooled = false }
  @samples.push(added)
  @next_id += 1
  @next_id - 1
}

// Replaces the sample that has the same id. It leaves the pool if its tag is taken.
pub fn Roster.update(edit self, sample: Sample) {
  spec is_taken = old @samples.any(other => other.blocks(sample))
  spec updated = Sample { ..sample, is_pooled: sample.is_pooled and not is_taken }
  claim @samples.size == old @samples.size
  claim every at, before in old @samples {
    @samples[at] == if before.id == sample.id { updated } else { before }
  }

  // A change to its numbers or its name never takes a sample out of the pool.
  claim every at, before in old @samples {
    if before.id == sample.id
        and before.tag == sample.tag
        and before.is_pooled == sample.is_pooled {
      @samples[at] == sample
    }
  }

  at = @samples.find_where(other => other.id == sample.id) else return
  is_blocked = @samples.any(other => other.blocks(sample))
  @samples[at] = Sample { ..sample, is_pooled: sample.is_pooled and not is_blocked }
}

// Another tab may have removed the sample, and then nothing happens.
pub fn Roster.change(edit self, id: Int, make_change: pure fn(edit Sample)) {
  var sample = @find(id) else return
  make_change(edit sample)
  @update(sample)
}

// Puts a sample in the pool, and takes out whichever had its tag.
pub fn Roster.swap_in(edit self, id: Int) {
  claim @samples.size == old @samples.size
  claim if (old self).find(id) is some(chosen) {
    every at, it in old @samples {
      @samples[at] == Sample {
        ..it,
        is_pooled: it.id == id or (it.is_pooled and not it.tag.clashes_with(chosen.tag)),
      }
    }
  } else {
    identical(self, old self)
  }

  sample = @find(id) else return
  @samples = @samples.map(it => Sample { ..it, is_pooled: it.is_pooled and not it.blocks(sample) })

  @update(Sample { ..sample, is_pooled: true })
}

pub fn Roster.remove(edit self, id: Int) {
  claim @samples == (old @samples).filter(it => it.id != id)

  at = @samples.find_where(sample => sample.id == id) else return
  _ = @samples.remove(at)
}
