// Which steps have been done, on each bench sheet. A sheet is known by its signature, since on any
// other its ticks would say that a volume had been pipetted when it hadn't.
import json { Json }
import storage
import xxh

// `signature` and `numbers` are the latest sheet and its ticks, and `earlier` has the other sheets'
// ticks. The latest is the last one that was ticked, cleared or left with ticks, so it's also the
// one to warn of on a sheet that has none.
data Ticks { signature: Text = "", numbers: List<Int> = [], earlier: Map<Text, List<Int>> = Map() }
Ticks is Json

// A whole signature for every plate would soon fill the browser's storage.
fn key_for(signature: Str) -> Text { xxh.xxh64(signature).hex(16) }

fn Ticks.made_on(self, signature: Str) -> List<Int> {
  if signature == @signature { @numbers } else { @earlier.get(key_for(signature)) else [] }
}

fn Ticks.make_latest(edit self, signature: Str) {
  if signature == @signature { return }
  if not @numbers.is_empty() { @earlier[key_for(@signature)] = @numbers }
  @numbers = @earlier.swap_remove(key_for(signature)) else []
  @signature = signature
}

live store = storage.slot("ticks", Ticks {})

// What one sheet shows. `done` has the numbers of its own ticked steps. If there are none, it warns
// of the `left_behind` ticks that the latest sheet has.
pub data Marks { done: Set<Int>, left_behind: Size }

pub fn marks_on(signature: Str) -> Marks {
  done = Set.of(@store.value.made_on(signature))
  Marks { done, left_behind: if done.is_empty() { @store.value.numbers.size } else { 0 } }
}

// The design is about to change, so if its sheet has ticks, that becomes the one to warn of. A long
// sheet takes a while to work out, so its signature is only asked for when it's needed.
pub fn leave_sheet(get_signature: fn() -> Text) {
  // With no earlier ticks, this sheet either has none or is the latest already.
  if @store.value.earlier.is_empty() { return }

  signature = get_signature()
  if signature != @store.value.signature and not @store.value.made_on(signature).is_empty() {
    @store.change(it => it.make_latest(signature))
  }
}

pub fn set_done(signature: Str, number: Int, is_done: Bool) {
  @store.change(it => {
    it.make_latest(signature)
    it.numbers.retain(other => other != number)
    if is_done { it.numbers.push(number) }
  })
}

pub fn clear(signature: Str) {
  @store.change(it => {
    it.make_latest(signature)
    it.numbers.clear()
  })
}
