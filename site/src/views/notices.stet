// The plan's concerns, in words.
import icons { Icon }
import ../rules/concerns { Concern, Outcome, Remedies, outcome_at, tolerance }
import ../rules/plan { Plan, PoolVolume }
import ../state/bench
import ./format { listed, listed_in_full, most_listed, tidy }
import ./show_all { ShowAll }

// What's wrong, who it's about if anyone, and what follows from it or would mend it.
data Wording { problem: Text, about: List<Text> = [], advice: Text }

fn explain(concern: Concern, plan: Plan) -> Wording {
  match concern {
    :too_scarce(about) => Wording {
      problem: "Too little to pipette",
      about,
      advice: "The pipette can't take less than {tidy(plan.pipette.at(plan.pipette.fewest_clicks()))} µL, so that share goes to the others.",
    }
    :runs_out(about, _) => Wording {
      problem: "Not enough for a full share",
      about,
      advice: "All that can be drawn goes in, and the depths allow for that.",
    }
    :too_strong(about) => Wording {
      problem: "Over its share after three dilutions",
      about,
      advice: "Check the genome size and the wanted depth.",
    }
    :too_shallow(about) => Wording {
      problem: "Short of the wanted depth",
      about,
      advice: "Even out the boosts, leave a sample out, or choose a larger run.",
    }
    :off_concentration(actual, remedies) => Wording {
      problem: "The pool comes to {tidy(actual)} nM, and not {tidy(plan.goal.concentration)} nM",
      advice: advise(actual < plan.goal.concentration, remedies),
    }
    :close_tags(about) => Wording {
      problem: "Tags only a letter or two apart",
      about,
      advice: "A misread letter could give one sample's reads to the other.",
    }
    :unclear_tags(about) => Wording {
      problem: "A tag that can't be checked against the others",
      about,
      advice: "Write its sequence alone, with a + between its indexes.",
    }
    :same_tags(about) => Wording {
      problem: "Kept out by a tag that's taken",
      about,
      advice: "In the table of samples, change the tag, or tick the sample to swap it in.",
    }
    :same_wells(about) => Wording {
      problem: "In the same well",
      about,
      advice: "Check the wells, or a step may draw the wrong sample.",
    }
  }
}

fn advise(is_weak: Bool, remedies: Remedies) -> Text {
  var said: Text = if is_weak {
    "The samples, once diluted enough to pipette, are too weak for that. The shares aren't affected."
  } else {
    "The buffer that it needs is too little to pipette."
  }

  if remedies.sub_pools {
    said += " Using sub-pools would bring it within {tolerance}%."
  }

  if remedies.larger_pool {
    said += if is_weak { " A larger pool needs fewer dilutions." } else { " Make a larger pool." }
  }

  said
}

pub view Notices() {
  live notices = bench.concerns.map(it => (it, explain(it, bench.plan)))

  if @notices.is_empty() { return }

  <ul class="concerns" id="concerns" aria-label="Things to check">
    for (concern, wording) in @notices key wording.problem {
      <li>
        <Warning wording={wording}/>
        if concern is :runs_out(_, some(volume)) { <Offer volume={volume}/> }
      </li>
    }
  </ul>
}

view Warning(wording: Wording) {
  var is_open = false
  live names = if @is_open { listed_in_full(wording.about) } else { listed(wording.about) }

  <Icon name={icons.triangle_alert}/>
  <p>
    <b>
      if @names.is_empty() { "{wording.problem}." } else { "{wording.problem}: {@names}." }
    </b>
    " {wording.advice}"
  </p>
  if wording.about.size > most_listed {
    <ShowAll count={wording.about.size} is_open={edit @is_open}/>
  }
}

fn foretell(outcome: Outcome, plan: Plan) -> Text {
  var said = "That gives {tidy(outcome.volume)} µL at {tidy(outcome.concentration)} nM"
  if outcome.is_off {
    said += ", which is more than {tolerance}% off the wanted {tidy(plan.goal.concentration)} nM"
  }

  if outcome.too_strong.is_empty() { return "{said}." }
  shares = if outcome.too_strong.size == 1 { "its share" } else { "their shares" }
  "{said}. {listed_in_full(outcome.too_strong)} would be over {shares}."
}

view Offer(volume: PoolVolume) {
  live outcome = outcome_at(bench.plan, volume)

  <div class="offer">
    <button
      class="small"
      aria-describedby="offer-outcome"
      on.click={bench.change(it => it.goal.volume = volume)}
    >
      "Make {tidy(volume)} µL instead"
    </button>
    <p id="offer-outcome">{foretell(@outcome, bench.plan)}</p>
  </div>
}

// The notices are below the table, where they can't push a slider away from the pointer.
pub view NoticesLink() {
  if bench.concerns.is_empty() { return }

  <button class="ghost count" on.click={Window.scroll_into_view("concerns")}>
    <Icon name={icons.triangle_alert}/>
    "{bench.concerns.size} to check"
  </button>
}
