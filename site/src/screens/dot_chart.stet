// One of a pool's middle figures, over a dot for each person's average.
import ../rules/dots
import ../rules/pool { Measure, Pool }
import ../rules/wording
import ./length { Length }

// The chart's own units have zero in the middle, and its baseline at y = 0.
const half_width = 200.0
const height = 68.0
const dot_width = 10.0

pub view DotChart(pool: Pool, measure: Measure, reach: Int) {
  live middle = pool.middle(measure)
  live scale = half_width / F64(reach)
  live piled = dots.piled(
    pool.totals(measure).map(total => @scale * F64(total) / F64(measure.edges)),
    dot_width,
  )

  // In a large class the levels close up, so that the tallest pile still fits.
  live rise = min(dot_width, height / F64(1 + (@piled.map(dot => dot.level).max() else 0)))
  live ends = if measure == :difference {
    ("clear farther out", "cutting farther out")
  } else {
    ("too tight", "too wide")
  }

  <figure class="chart chart-{measure.name}">
    <figcaption class="middle">{measure.title} " " <Length cm={@middle}/></figcaption>
    <svg
      viewBox="-208 -80 416 86"
      role="img"
      aria-label="{measure.title}, with a dot for each person"
    >
      <path class="baseline" d="M-200 4V0H200V4"/>
      <path class="truth" d="M0 4V-78"/>
      for i, dot in @piled key i {
        <circle
          class={if dot.x > 0.0 { "outward" } else if dot.x < 0.0 { "inward" } else { "level" }}
          cx={dot.x}
          cy={-6.0 - @rise * F64(dot.level)}
          r={dot_width / 2.0}
        />
      }
      <line class="median" x1={@scale * F64(@middle)} x2={@scale * F64(@middle)} y1="4" y2="-78"/>
    </svg>
    <div class="axis" aria-hidden="true">
      <span><b>{wording.signed_cm(-reach)}</b>{@ends.0}</span>
      <span><b>"0"</b></span>
      <span><b>{wording.signed_cm(reach)}</b>{@ends.1}</span>
    </div>
  </figure>
}
