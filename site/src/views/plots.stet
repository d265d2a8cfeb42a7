// The drawings that go with a comparison.
import ../rules/amounts { Style }
import ../rules/cell { Cell }
import ../rules/comparison { Comparison }
import ../rules/figure { Estimate }
import ../rules/significance { Level, needed_gap }

data Scale { low: F64, high: F64 }

// How far along the scale a value is, as a percentage.
fn Scale.at(self, value: F64) -> F64 {
  if @high <= @low { return 50.0 }
  (100.0 * (value - @low) / (@high - @low)).round_to(1)
}

pub view Evidence(comparison: Comparison) {
  if comparison.verdict == :untestable { return }

  :known(first) = comparison.first.reading.figure else return
  :known(second) = comparison.second.reading.figure else return

  <Intervals first={first} second={second} comparison={comparison}/>
  <GapMeter first={first} second={second} comparison={comparison}/>
}

view Intervals(first: Estimate, second: Estimate, comparison: Comparison) {
  scale = Scale {
    low: min(first.value - first.margin, second.value - second.margin),
    high: max(first.value + first.margin, second.value + second.margin),
  }

  style = comparison.style_for(comparison.first)

  <figure>
    <figcaption class="row">
      <b class="first">"● {telling_label(comparison.first, comparison.second)}"</b>
      <b class="second">"● {telling_label(comparison.second, comparison.first)}"</b>
      "with their margins"
    </figcaption>
    <svg class="intervals" width="100%" height="58" aria-hidden="true">
      <g class="first"><Interval estimate={first} scale={scale} y={10}/></g>
      <g class="second"><Interval estimate={second} scale={scale} y={29}/></g>
      <line class="axis" x1="0" x2="100%" y1="42" y2="42"/>
      <text x="0" y="56">{style.value(scale.low)}</text>
      <text x="100%" y="56" text-anchor="end">{style.value(scale.high)}</text>
    </svg>
  </figure>
}

fn telling_label(cell: Cell, other: Cell) -> Text {
  if cell.place.id != other.place.id { return cell.place.name }
  if cell.column.title == other.column.title and cell.column.period != "" {
    cell.column.period
  } else {
    cell.column.title
  }
}

view Interval(estimate: Estimate, scale: Scale, y: Int) {
  from = scale.at(estimate.value - estimate.margin)
  to = scale.at(estimate.value + estimate.margin)

  <line class="band" x1="{from}%" x2="{to}%" y1={y} y2={y}/>
  <circle cx="{scale.at(estimate.value)}%" cy={y} r="5"/>
}

// Margins that overlap can still pass the test, so this shows the test itself.
view GapMeter(first: Estimate, second: Estimate, comparison: Comparison) {
  gap = (first.value - second.value).abs()
  needed = needed_gap(first, second, comparison.level)
  scale = Scale { low: 0.0, high: 1.06 * max(gap, needed_gap(first, second, :ninety_nine)) }
  style = Style.usual(comparison.first.column.unit).fitting(needed).telling_apart(gap, needed)

  <figure class="meter">
    <figcaption>
      "The gap is "
      <b>{style.distance(gap)}</b>
      ". At {comparison.level.percent}% confidence it has to be more than "
      <b>{style.distance(needed)}</b> "."
    </figcaption>
    if needed > 0.0 {
      <svg width="100%" height="40" aria-hidden="true">
        <rect class="track" y="5" width="100%" height="14"/>
        <rect
          class="gap"
          class.passes={comparison.verdict.is_clear()}
          y="5"
          width="{scale.at(gap)}%"
          height="14"
        />
        for level in Level.all {
          x = scale.at(needed_gap(first, second, level))
          <g class="hurdle" class.chosen={level == comparison.level}>
            <line x1="{x}%" x2="{x}%" y1="0" y2="24"/>
            // Beside a very wide gap, the hurdles are too close together to label them all.
            if level == comparison.level or scale.at(needed_gap(first, second, :ninety)) > 40.0 {
              <text x="{x}%" y="37" text-anchor="middle">"{level.percent}%"</text>
            }
          </g>
        }
      </svg>
    }
  </figure>
}
