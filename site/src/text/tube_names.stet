// What each tube is called on the bench sheet.
import unicode
import ../rules/portion { Portion, carried, fold_of, mixed }
import ../rules/roster { Sample }
import ../rules/steps { Vessel }

part specs/tube_names

// `uses` counts the tubes whose names have each look.
pub type TubeNames { uses: Map<Text, Int>, has_sub_pools: Bool }

// `samples` has all that are on the bench, including those that are left out of the pool.
pub fn TubeNames.new(samples: [Sample], has_sub_pools: Bool) -> TubeNames {
  looks = samples.map(sample => look_of(sample.name))
  var uses = Map<Text, Int>()
  for look in looks + ["buffer", "pool"] { uses.get_or_insert(look, 0) += 1 }
  TubeNames { uses, has_sub_pools }
}

// What a sample's own tube is called. That's its name, unless the name could mean another tube,
// and then its tag is added, which no other sample in the pool has.
pub fn TubeNames.of(self, sample: Sample) -> Text {
  claim result == sample.name or result == "{sample.name} [{sample.tag.spelling}]"

  look = look_of(sample.name)
  is_clear = @uses.get(look) == 1
    and not look.contains(" 1:")
    and not look.ends_with("]")
    and not (@has_sub_pools and could_mean_sub_pool(look))
  if is_clear { sample.name } else { "{sample.name} [{sample.tag.spelling}]" }
}

// Whether its only letters are those of "sub-pool", as in "subpool 2" or "sub pool #02".
fn could_mean_sub_pool(look: Str) -> Bool {
  var letters = ""
  for char in look.chars {
    if unicode.is_letter(char) { letters.push_char(char) }
  }

  letters == "subpool"
}

// Names that differ only in their case or their spaces would be taken for each other.
fn look_of(name: Str) -> Text { unicode.words(unicode.name_key(name)).join(" ") }

// A dilution is named for how much weaker it is than the sample, as in "Rice 1:10".
pub fn vessel_name(portion: Portion, name: Str, vessel: Vessel) -> Text {
  claim is_called(result, vessel, portion, name)

  match vessel {
    :buffer => "buffer"
    :pool => "pool"
    :tube(0) => name
    :tube(count) => "{name} 1:{fold_of(portion.dilutions[..count]).with_commas()}"
  }
}

pub fn sub_pool_name(at: Size) -> Text { "Sub-pool {at + 1}" }
