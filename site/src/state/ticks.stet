// Which steps of the bench sheet have been done.
import json { Json }
import storage
import xxh
import ../text/bench_sheet { sheet_of }
import ../text/sheet_signature { signature_of }
import ./bench

// Ticks count only for the sheet that they were made on. On another, they would say that a volume
// had been pipetted when it hadn't. `signature` and `numbers` are for the last sheet that was
// ticked, cleared or left with ticks, and `earlier` has the others' numbers.
data Ticks { signature: Text = "", numbers: List<Int> = [], earlier: Map<Text, List<Int>> = Map() }
Ticks is Json

// A whole signature for every plate would soon fill the browser's storage.
fn key_for(signature: Str) -> Text { xxh.xxh64(signature).hex(16) }

fn Ticks.made_on(self, signature: Str) -> List<Int> {
  if signature == @signature { @numbers } else { @earlier.get(key_for(signature)) else [] }
}

fn Ticks.turn_to(edit self, signature: Str) {
  if signature == @signature { return }
  if not @numbers.is_empty() { @earlier[key_for(@signature)] = @numbers }
  @numbers = @earlier.swap_remove(key_for(signature)) else []
  @signature = signature
}

live store = storage.slot("ticks", Ticks {})

pub live sheet = sheet_of(bench.recipe, bench.plan)
live signature = signature_of(@sheet)

pub live done = Set.of(@store.value.made_on(@signature))
pub live outdated_count = if @done.is_empty() { @store.value.numbers.size } else { 0 }

fn change(make_change: pure fn(edit List<Int>)) {
  shown = copy @signature
  @store.change(it => {
    it.turn_to(shown)
    make_change(edit it.numbers)
  })
}

// If the sheet has ticks, they're the ones to warn of once the design has changed.
pub fn leave_sheet() {
  // A long sheet takes a while to work out, so that's left until there's one that it could be.
  if @store.value.earlier.is_empty() { return }
  if @signature != @store.value.signature and not @done.is_empty() {
    change(_ => {})
  }
}

pub fn set_done(number: Int, is_done: Bool) {
  change(numbers => {
    numbers.retain(other => other != number)
    if is_done { numbers.push(number) }
  })
}

pub fn clear() { change(numbers => numbers.clear()) }
