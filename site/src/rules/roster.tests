import ./fixtures { plain, roster_of, tag }

fn pooled_names(roster: Roster) -> List<Text> {
  roster.samples.filter(sample => sample.is_pooled).map(sample => sample.name)
}

fn tagged(name: Str, spelling: Str) -> Sample { Sample { ..plain(name), tag: tag(spelling) } }

test "a sample whose tag is taken is kept, but left out of the pool" {
  roster = roster_of([tagged("Oat", "ACGT"), tagged("Rye", "acgt"), tagged("Pea", "TTTT")])
  expect pooled_names(roster) == ["Oat", "Pea"]
  expect roster.blocker_of(roster.samples[1])?.name == "Oat"
  expect roster.blocker_of(roster.samples[0]) is none
}

test "a sample leaves the pool when it's given a tag that's taken" {
  var roster = roster_of([tagged("Oat", "ACGT"), tagged("Pea", "TTTT")])
  roster.update(Sample { ..roster.samples[0], tag: tag("TTTT") })
  expect pooled_names(roster) == ["Pea"]
}

test "swapping a sample in takes out every one that it clashes with" {
  var roster = roster_of([
    tagged("Oat", "ACGT+AAAA"), tagged("Rye", "ACGT+CCCC"), tagged("Pea", "TTTT"),
    tagged("Fig", "ACGT"),
  ])
  roster.swap_in(4)
  expect pooled_names(roster) == ["Pea", "Fig"]
}

test "a removed sample's id isn't used again, and a late change to it does nothing" {
  var roster = roster_of([plain("Oat"), plain("Rye")])
  rye = copy roster.samples[1]
  roster.remove(rye.id)
  expect roster.add(plain("Pea")) == 3
  roster.update(rye)
  expect pooled_names(roster) == ["Oat", "Pea"]
}

test "a saved roster reads back, unless it has been edited to pool one tag twice" {
  roster = roster_of([tagged("Oat", "ACGT"), tagged("Pea", "TTTT")])
  saved = json.encode(roster)
  expect json.try_decode<Roster>(saved) == roster
  expect json.try_decode<Roster>(saved.replace("TTTT", "acgt")) is none
}

test "pairs whose indexes each start the other's don't share a pool" {
  roster = roster_of([tagged("Oat", "ATTACTCG+TATAGCCT"), tagged("Rye", "ATTACTCGAT+TATAGCCTGT")])
  expect pooled_names(roster) == ["Oat"]
}
