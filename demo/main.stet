// Plans four studies, and shows how a target that can't be reached is reported.

import samplesize { Clusters, Plan, Ratio, Study }

fn main() {
  Console.print("Does a reading program add 4 points? Classes of 20 are assigned to it.")
  reading = Study {
    outcome: :means(standard_deviation: 10.0),
    ratio: Ratio { control: 2, treatment: 1 },
    clusters: Clusters { size: 20, correlation: 0.05 },
    dropout: 0.1,
  }

  Console.print("{samplesize.plan(reading, difference: 4.0)}")

  Console.print("\nDoes a reminder raise attendance from 40% to 60%?")
  attendance = samplesize.plan(Study { outcome: :proportions(control: 0.4) }, difference: 0.2)
  Console.print("{attendance}")
  draw_curve(attendance)

  Console.print(
    "\nIs a cheaper drug's cure rate within 10 points of the standard's 85%, or better?"
  )
  cures = Study {
    outcome: :proportions(control: 0.85),
    aim: :non_inferiority(:higher),
    margin: 0.1,
  }

  Console.print("{samplesize.plan(cures, difference: 0.0)}")

  Console.print("\nWhat if 300 in each group are needed to show that it's safe?")
  Console.print("{samplesize.plan(cures, difference: 0.0, minimum: 300)}")

  Console.print("\nHow small a drop in falls could 300 residents show, over two years?")
  falls = Study { outcome: :rates(control: 0.8, exposure: 2.0), target_power: 0.9 }
  Console.print("{samplesize.smallest_effect(falls, total: 300, direction: :decrease)}")

  Console.print("\nCould 300 residents show a drop of 0.05?")
  answer = "{samplesize.plan(falls, difference: -0.05, max_total: 300)}" catch problem {
    "No, {problem}."
  }

  Console.print(answer)
}

// Draws the part of the curve that's near the answer.
fn draw_curve(plan: Plan) {
  for point in plan.curve {
    size = point.groups.control
    if not (plan.groups.control - 40 <= size <= plan.groups.control + 8) { continue }

    bar = "#".repeat((point.power * 50.0).to_int_clamped(0, 50))
    mark = if size == plan.groups.control {
      " the plan"
    } else if plan.shortfalls.has(point) {
      " falls short"
    } else {
      ""
    }

    Console.print("{"{size}".pad_start(5)} each  {point.power.to_fixed(3)} {bar}{mark}")
  }
}
