// Which steps of the bench sheet have been done.
import json { Json }
import storage
import ../text/bench_sheet { sheet_of }
import ./bench

// Ticks count only for the sheet that they were made on. On another, they would say that a volume
// had been pipetted when it hadn't.
data Ticks { signature: Text = "", numbers: List<Int> = [] }
Ticks is Json

live store = storage.slot("ticks", Ticks {})

pub live sheet = sheet_of(bench.recipe, bench.plan.run)
live signature = @sheet.signature()
live is_current = @store.value.signature == @signature

pub live done = if @is_current { Set.of(@store.value.numbers) } else { Set<Int>() }
pub live outdated_count = if @is_current { 0 } else { @store.value.numbers.size }

pub fn set_done(number: Int, is_done: Bool) {
  shown = copy @signature
  @store.change(it => {
    if it.signature != shown { it = Ticks { signature: shown } }
    it.numbers.retain(other => other != number)
    if is_done { it.numbers.push(number) }
  })
}

pub fn clear() { @store.set(Ticks {}) }
