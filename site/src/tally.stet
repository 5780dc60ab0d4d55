// The panel that counts the straw, and shows whether the viewer's digging has helped.
import ./play
import ./report { StrawCount }
import ./rules/colony { full_heap }

pub view Tally() {
  live straws = report.count_straw(play.world.burrow.colony)
  live rates = report.delivery_rates(play.world.burrow.colony)
  live reversing = report.count_reversing(play.world.burrow.colony)

  <header class="tally panel">
    <hgroup>
      <h1>"No Room to Pass"</h1>
      <p>"Where the walls shine, drag a loop or tap a side room."</p>
    </hgroup>
    <p id="rate"><b>{@rates.last() else 0}</b>" loads a minute"</p>
    <Trend rates={@rates}/>
    <p id="reversing"><b>{@reversing}</b>" backing up"</p>
    <p id="heap">"Spoil heap: "<b>"{play.world.burrow.colony.heap} of {full_heap}"</b></p>
    <Straws count={@straws}/>
  </header>
}

view Trend(rates: [Int]) {
  live low = (rates.min() else 0) - 20
  live high = (rates.max() else 0) + 20
  live points =
    List.filled_by(rates.size, k => "{k * 20},{(@high - rates[k]) * 360 / (@high - @low)}")

  <svg
    class="trend"
    viewBox="0 0 940 360"
    role="img"
    aria-label="Loads a minute, over the last four minutes"
  >
    <polyline points={@points.join(" ")}/>
  </svg>
}

// The parts of the straw bar.
table Part | label: Str | red: Int | green: Int | blue: Int {
  stacked  | "stacked"  | 217      | 108        | 40
  carried  | "carried"  | 255      | 208        | 77
  in_beds  | "in beds"  | 178      | 156        | 245
}

// Their colors are far enough apart to tell at a glance.
claim every a: Part {
  every b: Part {
    a == b or (a.red - b.red).abs() + (a.green - b.green).abs() + (a.blue - b.blue).abs() > 150
  }
}

table straws_in(part: Part, count: StrawCount) -> Int {
  :stacked | _ => count.in_stacks
  :carried | _ => count.carried
  :in_beds | _ => count.in_beds
}

view Straws(count: StrawCount) {
  <div class="straws">
    <div class="bar" aria-hidden="true">
      for part in Part.all {
        <Swatch part={part} style.flex-grow={straws_in(part, count)}/>
      }
    </div>
    <p id="straws">
      for k, part in Part.all key k {
        if k > 0 { " + " }
        <span>
          <Swatch part={part} class="mark"/>"{straws_in(part, count).with_commas()} {part.label}"
        </span>
      }
      " = {count.total().with_commas()} straws"
    </p>
  </div>
}

view Swatch(part: Part, ...span) {
  <span style.background-color="rgb({part.red} {part.green} {part.blue})" ...></span>
}
