import csv
import sim
import ../rules/fixtures { Entry, four_at, plain, plan_of, plan_with, tag }
import ../rules/pipette { Maximum }
import ../rules/plan { Goal }
import ../rules/roster { Name }
import ./sheet_signature { signature_of }
import ./steps_csv { rows_of, write_steps }

fn sheet_for(plan: Plan) -> Sheet { sheet_of(Recipe.of(plan), plan) }

// A plain model of the bench, in floats. It knows a tube only by what's written on it. `dna` is the
// femtomoles of each sample.
data Tube { labels: List<Text>, liquid: Microliters, dna: List<F64>, is_drawn: Bool = false }

// Nobody can see how many spaces are between two words, or what kind they are.
fn as_seen(written: Str) -> Text { written.replace("\u{a0}", " ").words().list().join(" ") }

fn empty_tube(written: Str, samples: [Sample]) -> Tube {
  Tube { labels: [as_seen(written)], liquid: 0, dna: List.filled(samples.size, 0.0) }
}

// The samples' own tubes come first, and then the buffer and the pool.
fn set_out(samples: [Sample]) -> List<Tube> {
  var tubes = List<Tube>()
  for at, it in samples {
    var tube = Tube { ..empty_tube(it.name, samples), liquid: it.stock }
    tube.labels.push(as_seen("{it.name} [{it.tag.spelling}]"))
    tube.dna[at] = F64(it.stock) * F64(it.concentration)
    tubes.push(tube)
  }

  tubes.push(Tube { ..empty_tube("buffer", samples), liquid: 1_000_000_000_000 })
  tubes.push(empty_tube("pool", samples))
  tubes
}

// A sample goes by its bare name only if nothing else on the bench does.
fn find_tube(tubes: [Tube], cell: Str) -> Size {
  written = as_seen(csv.unescape_formula(cell))
  if tubes.count(it => it.labels.last() == written) == 1 {
    return tubes.find_where(it => it.labels.last() == written) else never
  }

  expect tubes.count(it => it.labels.has(written)) == 1
  tubes.find_where(it => it.labels.has(written)) else never
}

fn pour(edit tubes: List<Tube>, from: Size, into: Size, volume: Microliters) {
  expect volume <= tubes[from].liquid and not tubes[into].is_drawn
  tubes[from].is_drawn = true
  fraction = F64(volume) / F64(tubes[from].liquid)
  for at in 0..tubes[from].dna.size {
    moved = tubes[from].dna[at] * fraction
    tubes[from].dna[at] -= moved
    tubes[into].dna[at] += moved
  }

  tubes[from].liquid -= volume
  tubes[into].liquid += volume
}

fn is_sub_pool(tubes: [Tube], at: Size, samples: [Sample]) -> Bool {
  at > samples.size + 1 and not tubes[at].labels[0].contains(" 1:")
}

// Reads "4 × 20.00" or "8.40" as a count and a volume.
fn read_fills(term: Str) -> (Int, Microliters) {
  (count, amount) = match term.words().list() {
    [only] => ("1", only)
    [times, "×", each_one] if times != "1" => (times, each_one)
    else => panic("that isn't how fills are written")
  }

  (count.to_int() else panic("it's a count"), Microliters.read(amount) else panic("it's a volume"))
}

fn expect_fills(cell: Str, volume: Microliters, pipette: Pipette) {
  most = pipette.maximum else volume
  expect cell.is_empty() == (volume <= most)
  if cell.is_empty() { return }

  fills = cell.split_text(" + ").list().map(read_fills)
  expect fills.sum(((count, amount)) => amount * count) == volume
  expect Set.of(fills.map(it => it.1.units)).size == fills.size
  for (count, amount) in fills {
    expect count >= 1 and pipette.minimum <= amount <= most
    expect amount.units % pipette.increment.units == 0
  }

  // A fill is full if one more click wouldn't fit. Only a rest that's too little leaves two short.
  short = fills.filter(it => it.1 + pipette.increment <= most)
  expect short.size <= 2
    and short.all(it => it.0 == 1)
    and fills[fills.size - short.size..] == short
  if short is [first, last] {
    expect first.1 + last.1 > most and last.1 - pipette.increment < pipette.minimum
  }
}

// Follows the downloaded rows as a technician would, and returns the tubes as they're left.
fn follow(rows: [List<Text>], samples: [Sample], pipette: Pipette) -> List<Tube> {
  var tubes = set_out(samples)
  for at, row in rows {
    [number, amount, source, target, note, _, _, well, fills] =
      row else panic("a row has nine cells")
    volume = Microliters.read(amount) else panic("a volume is a plain number")
    expect number == "{at + 1}"
    expect volume >= pipette.minimum and volume.units % pipette.increment.units == 0
    expect_fills(fills, volume, pipette)
    if note == "new tube" {
      tubes.push(empty_tube(csv.unescape_formula(target), samples))
    }

    (from, into) = (find_tube(tubes, source), find_tube(tubes, target))
    pour(edit tubes, from, into, volume)
    expect well == if from < samples.size { samples[from].well } else { "" }

    // Nothing goes back into a sample or the buffer, and a dilution is as weak as its name says.
    expect into > samples.size and (note == "mix first") == is_sub_pool(tubes, from, samples)
    if note != "new tube" {
      expect (note is "" | "mix first")
        == (into == samples.size + 1 or is_sub_pool(tubes, into, samples))
    }

    if note == "mix" {
      own = tubes[into].dna.find_where(it => it > 0.0) else panic("it has some of a sample")
      fold = F64(samples[own].concentration) * F64(tubes[into].liquid) / tubes[into].dna[own]
      expect target.ends_with(" 1:{fold.to_fixed(0).with_commas()}")
    }
  }

  tubes
}

fn expect_sheet_is_true(plan: Plan) {
  sheet = sheet_for(plan)
  by_sample = sheet.sub_pools.flat_map(it => it.samples) + sheet.others
  used = by_sample.map(it => it.sample)

  // The samples that aren't in the pool are on the bench too.
  samples = used + plan.roster.samples.filter(it => not used.has(it))
  all_rows = csv.rows(write_steps(sheet), ',')
  rows = all_rows[1..]
  tubes = follow(rows, samples, plan.pipette)
  pool = tubes[samples.size + 1]
  expect rows.size == sheet.line_count and pool.liquid == Recipe.of(plan).volume()

  megabases = F64(plan.run.million_reads * plan.run.read_length) * F64(plan.run.usable) / 100.0
  for at, steps in by_sample {
    depth = megabases * pool.dna[at] / pool.dna.sum() / F64(steps.sample.genome)
    expect depth * (1.0 - 1e-9) - 0.01 < F64(steps.depth) <= depth * (1.0 + 1e-9)
    expect steps.left_over == tubes[at].liquid

    own_rows = rows.filter(row => row[5] == steps.sample.tag.spelling)
    expect own_rows.map(row => row[6]) == List.filled(steps.lines.size, "{steps.depth}")
  }

  for it in sheet.sub_pools {
    expect it.left_over == tubes[find_tube(tubes, it.name)].liquid
  }

  // Each sample puts in the DNA that it would without sub-pools, and there are no more steps.
  without = Plan { ..plan, uses_sub_pools: false }
  portions = Recipe.of(without).portions
  expect used.size == portions.size and rows.size <= rows_of(sheet_for(without)).size
  for it in portions {
    femtomoles = pool.dna[used.find(it.sample) else panic("it's on the sheet")]
    expect (femtomoles * 1e10 / F64(it.amount())).is_near(1.0, 1e-9)
  }

  // The buffer brings the pool to its concentration, as nearly as the pipette can.
  missing = pool.dna.sum() / F64(plan.goal.concentration) - F64(pool.liquid)
  slack = F64(plan.pipette.increment) / 2.0 + 1e-4
  if sheet.buffer.is_empty() {
    expect missing < F64(plan.pipette.minimum) + slack
  } else {
    expect missing.abs() <= slack
  }
}

// Names that could be taken for each other or for another tube, or that a CSV has to escape.
const awkward_names: List<Name> = [
  "Rice", "rice", "Rice 1:10", "Rice 1:100", "Rice [S0]", "Rice [S1]", "buffer", "pool", "=A1",
  "Oat, \"wild\"", "Oat,  \"wild\"", "Rice\u{a0}1:100", "Sub-pool 1", "Sub-pool  2",
]

test "following the downloaded sheet gives what it says" (
  entries: List<Entry>,
  run: Run,
  goal: Goal,
  pipette: Pipette,
) {
  expect_true_by_any_names(plan_with(entries, run, goal, pipette))
}

fn one_of<T: Copy>(choices: [T]) -> T { choices[Sim.below(choices.size)] }

// Samples that are drawn from the whole of each range seldom need the same dilution.
test "so it does for samples that are alike enough to share sub-pools" (extra: List<Bool>) {
  entries = List.filled_by(3 + extra.size, _ => Entry {
    concentration: one_of([10, 125, 200, 250, 333.33, 400, 5_000, 10_000]),
    stock: one_of([1, 1.9, 2, 20]),
    genome: one_of([10, 900, 1_000]),
    wanted: 10,
    boost: 100,
  })

  goal = Goal { volume: one_of([8, 20, 100]), concentration: one_of([1, 4]) }
  pipette = Pipette {
    minimum: one_of([0.25, 1, 2]),
    increment: one_of([0.02, 0.1, 0.3]),
    maximum: one_of([none, 10, 10.25, 20]),
  }

  expect_true_by_any_names(plan_with(entries, Run {}, goal, pipette))
}

fn expect_true_by_any_names(take plan: Plan) {
  for sample in copy plan.roster.samples {
    name = awkward_names[Sim.below(awkward_names.size)]
    plan.roster.update(Sample { ..sample, name, well: "A{sample.id}", is_pooled: Sim.below(4) < 3 })
  }

  expect_sheet_is_true(plan)
  expect_sheet_is_true(Plan { ..plan, uses_sub_pools: true })
}

test "so it does with none to three dilutions, and a sample that runs out" {
  var plan = plan_of([
    plain("Oat"),
    Sample { ..plain("Rye"), concentration: 333.33 },
    Sample { ..plain("Pea"), concentration: 9_999, wanted: 1 },
    Sample { ..plain("Fig"), concentration: 9_999, wanted: 0.01, stock: 2.55 },
    Sample { ..plain("Yam"), stock: 3.33 },
  ])
  plan.pipette = Pipette { increment: each(0.01, 0.05, 0.1) }
  expect sheet_for(plan).others.map(it => it.lines.size) == [1, 3, 5, 7, 1]
  expect_sheet_is_true(plan)
}

fn sources(names: [Name]) -> List<Text> {
  var samples = List<Sample>()
  for at, name in names { samples.push(Sample { ..plain("S{at}"), name }) }
  expect_sheet_is_true(plan_of(samples))
  sheet_for(plan_of(samples)).others.map(it => it.lines[0].from)
}

test "a sample goes by its tag too, if its name could mean another tube" {
  expect sources(["Rice", "Oat", "Rice"]) == ["Rice [S0]", "Oat", "Rice [S2]"]
  expect sources(["Rice", "RICE"]) == ["Rice [S0]", "RICE [S1]"]
  expect sources(["buffer", "Pool", "Pool 2"]) == ["buffer [S0]", "Pool [S1]", "Pool 2"]
  expect sources(["Rice", "Rice 1:10"]) == ["Rice", "Rice 1:10 [S1]"]
  expect sources(["Rice", "Rice", "Rice [S0]"]) == ["Rice [S0]", "Rice [S1]", "Rice [S0] [S2]"]
}

fn mixed_four() -> Plan {
  Plan { ..four_at([400, 250, 125, 10]), uses_sub_pools: true }
}

test "the sub-pools come after the pool's buffer, and before the other samples" {
  expect write_steps(sheet_for(mixed_four())).lines() == [
    "Step,Volume (µL),From,Into,Note,Tag,Predicted depth,Well,Fills",
    "1,88.40,buffer,pool,,,,,",
    "2,1.70,buffer,Sub-pool 1,new tube,,,,",
    "3,1.30,Oat,Sub-pool 1,,UDI-1,26.25,,",
    "4,2.00,Rye,Sub-pool 1,,UDI-2,25.24,,",
    "5,1.00,Sub-pool 1,pool,mix first,,,,",
    "6,2.00,buffer,Pea 1:2,new tube,UDI-3,25.24,,",
    "7,2.00,Pea,Pea 1:2,mix,UDI-3,25.24,,",
    "8,1.60,Pea 1:2,pool,,UDI-3,25.24,,",
    "9,10.00,Fig,pool,,UDI-4,25.24,,",
  ]
}

fn fig_as(name: Name, take plan: Plan) -> Text {
  plan.roster.update(Sample { ..plan.roster.samples[3], name })
  (sheet_for(plan).others.last() else panic("it has its own step")).lines[0].from
}

test "a name that could mean a sub-pool gets its tag, unless the sheet has none" {
  name = each("sub-pool 1", "SUBPOOL 01", "Sub pool #2", "Sub‑pool")
  expect fig_as(name, mixed_four()) == "{name} [UDI-4]"
  expect fig_as(name, Plan { ..mixed_four(), uses_sub_pools: false }) == name
  expect fig_as("Sub-pool moss", mixed_four()) == "Sub-pool moss"
}

fn without_wells(sheet: Sheet) -> List<Text> { rows_of(sheet).map(row => row[..7].join(",")) }

test "a well changes no volume, depth or tick" (entries: List<Entry>, goal: Goal, well: Text) {
  var plan = plan_with(entries, Run {}, goal, Pipette {})
  plan.uses_sub_pools = each(false, true)
  before = sheet_for(plan)
  for sample in copy plan.roster.samples { plan.roster.update(Sample { ..sample, well }) }
  after = sheet_for(plan)
  expect without_wells(after) == without_wells(before)
    and signature_of(after) == signature_of(before)
}

fn with_maximum(plan: Plan, maximum: Maximum?) -> Plan {
  Plan { ..plan, pipette: Pipette { ..plan.pipette, maximum } }
}

// Each sample is aimed at 12.5 fmol. Thirty put 1.3 µL each in a 1:2 sub-pool, whose draw is 19.5,
// and the pool's buffer is 70.6.
test "buffer, a sub-pool's draw and a sample can all have fills" {
  var samples = List.filled_by(30, at => Sample { ..plain("S{at}"), concentration: 20 })
  samples.push(Sample { ..plain("Fig"), concentration: 1 })
  samples.push(Sample { ..plain("Yam"), concentration: 1_000 })
  plan = with_maximum(Plan { ..plan_of(samples), uses_sub_pools: true }, 5)
  expect_sheet_is_true(plan)
  filled = rows_of(sheet_for(plan)).filter(row => row[8] != "")
  expect filled.map(row => "{row[2]} into {row[3]}: {row[8]}") == [
    "buffer into pool: 13 × 5.00 + 4.60 + 1.00",
    "Sub-pool 1 into pool: 3 × 5.00 + 4.50",
    "Fig into pool: 2 × 5.00 + 2.50",
    "buffer into Yam 1:100: 39 × 5.00 + 3.00",
  ]
}

fn without_fills(sheet: Sheet) -> List<Text> { rows_of(sheet).map(row => row[..8].join(",")) }

test "a maximum changes no volume, depth or tick" (
  entries: List<Entry>,
  goal: Goal,
  pipette: Pipette,
) {
  var plan = plan_with(entries, Run {}, goal, pipette)
  plan.uses_sub_pools = each(false, true)
  before = sheet_for(with_maximum(plan, none))
  tightest = max(pipette.minimum, pipette.increment) * 5
  after = sheet_for(with_maximum(plan, each(pipette.maximum, tightest)))
  expect without_fills(after) == without_fills(before)
    and signature_of(after) == signature_of(before)
}
