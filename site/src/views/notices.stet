// The plan's concerns, in words.
import icons { Icon }
import ../rules/concerns { Concern, Outcome, outcome_at, tolerance }
import ../rules/plan { Plan, PoolVolume }
import ../state/bench
import ./format { listed, listed_in_full, tidy }

// Returns what's wrong, and then what follows from it or would mend it.
fn explain(concern: Concern, plan: Plan) -> (Text, Text) {
  match concern {
    :too_scarce(names) => (
      "Too little to pipette: {listed(names)}.",
      "The pipette can't take less than {tidy(plan.pipette.at(plan.pipette.fewest_clicks()))} µL, so that share goes to the others.",
    )
    :runs_out(names, _) => (
      "Not enough for a full share: {listed(names)}.",
      "All that can be drawn goes in, and the depths allow for that.",
    )
    :too_strong(names) => (
      "Over its share after three dilutions: {listed(names)}.",
      "Check the genome size and the wanted depth.",
    )
    :too_shallow(names) => (
      "Short of the wanted depth: {listed(names)}.",
      "Even out the boosts, leave a sample out, or choose a larger run.",
    )
    :off_concentration(actual) => (
      "The pool comes to {tidy(actual)} nM, and not {tidy(plan.goal.concentration)} nM.",
      if actual < plan.goal.concentration {
        "The samples, once diluted enough to pipette, are too weak for that. The shares aren't affected. A larger pool needs fewer dilutions."
      } else {
        "The buffer that it needs is too little to pipette. Make a larger pool."
      },
    )
    :close_tags(pairs) => (
      "Tags only a letter or two apart: {listed(pairs)}.",
      "A misread letter could give one sample's reads to the other.",
    )
    :unclear_tags(names) => (
      "A tag that can't be checked against the others: {listed(names)}.",
      "Write its sequence alone, with a + between its indexes.",
    )
    :same_tags(names) => (
      "Kept out by a tag that's taken: {listed(names)}.",
      "In the table of samples, change the tag, or tick the sample to swap it in.",
    )
  }
}

pub view Notices() {
  if bench.concerns.is_empty() { return }

  <ul class="concerns" id="concerns" aria-label="Things to check">
    for at, concern in bench.concerns key at {
      (problem, advice) = explain(concern, bench.plan)
      <li>
        <Icon name={icons.triangle_alert}/>
        <p><b>{problem}</b> " {advice}"</p>
        if concern is :runs_out(_, some(volume)) { <Offer volume={volume}/> }
      </li>
    }
  </ul>
}

fn foretell(outcome: Outcome, plan: Plan) -> Text {
  var said = "That gives {tidy(outcome.volume)} µL at {tidy(outcome.concentration)} nM"
  if outcome.is_off {
    said += ", which is more than {tolerance}% off the wanted {tidy(plan.goal.concentration)} nM"
  }

  if outcome.too_strong.is_empty() { return "{said}." }
  shares = if outcome.too_strong.size == 1 { "its share" } else { "their shares" }
  "{said}. {listed_in_full(outcome.too_strong)} would be over {shares}."
}

view Offer(volume: PoolVolume) {
  live outcome = outcome_at(bench.plan, volume)

  <div class="offer">
    <button
      class="small"
      aria-describedby="offer-outcome"
      on.click={bench.change(it => it.goal.volume = volume)}
    >
      "Make {tidy(volume)} µL instead"
    </button>
    <p id="offer-outcome">{foretell(@outcome, bench.plan)}</p>
  </div>
}

// The notices are below the table, where they can't push a slider away from the pointer.
pub view NoticesLink() {
  if bench.concerns.is_empty() { return }

  <button class="ghost count" on.click={Window.scroll_into_view("concerns")}>
    <Icon name={icons.triangle_alert}/>
    "{bench.concerns.size} to check"
  </button>
}
