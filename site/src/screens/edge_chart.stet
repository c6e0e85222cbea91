// All sixteen edges as bars, with the cutting ones beside the clear ones on the same scale.
import ../rules/comparison { Group }
import ../rules/score { Recall }
import ../rules/view { EdgeKind }
import ../rules/wording
import ./length { Length }

pub view EdgeChart(recalls: List<Recall>) {
  live cutting = comparison.group(recalls, :cutting)
  live clear = comparison.group(recalls, :clear)
  live reach = comparison.chart_reach(@cutting.edges + @clear.edges)

  <section class="comparison">
    <h2>"Does memory finish what the doorway cut?"</h2>
    <p class="lead finding">
      {comparison.finding(@cutting.mean_overshoot(), @clear.mean_overshoot())}
    </p>
    <div class="groups">
      <Bars kind={:cutting} group={@cutting} reach={@reach}/>
      <Bars kind={:clear} group={@clear} reach={@reach}/>
    </div>
    <p class="note">
      "Psychologists call remembering too wide a view " <em>"boundary extension"</em>
      ". Two of your frames started too wide and two too tight, by matching amounts, and each side was cutting as often as it was clear. Even so, eight edges of a kind are a hint, and not a measurement."
    </p>
  </section>
}

table title_of(kind: EdgeKind) -> Str {
  :cutting => "Edges that cut through something"
  :clear   => "Edges that crossed bare wall"
}

view Bars(kind: EdgeKind, group: Group, reach: Int) {
  live mean = group.mean_overshoot()

  <div class="group group-{kind.name}">
    <header>
      <Emblem kind={kind}/>
      <div>
        <h3>{title_of(kind)}</h3>
        <p class="mean"><Length cm={@mean}/>" on average"</p>
      </div>
    </header>
    <div class="axis" aria-hidden="true"><span>"← too tight"</span><span>"too wide →"</span></div>
    <ul>
      for i, edge in group.edges key i {
        <li class={wording.lean_of(edge.overshoot).name}>
          <span>"Floor {edge.floor}, {edge.side.name}"</span>
          <svg aria-hidden="true">
            <rect
              class="bar"
              x="{position(min(edge.overshoot, 0), reach)}%"
              y="6"
              width="{length(edge.overshoot, reach)}%"
              height="14"
              rx="2"
            />
            <line class="truth" x1="50%" x2="50%" y2="100%"/>
            <line
              class="average"
              x1="{position(@mean, reach)}%"
              x2="{position(@mean, reach)}%"
              y2="100%"
            />
          </svg>
          <Length cm={edge.overshoot}/>
        </li>
      }
    </ul>
    <p class="note miss">
      "The dotted line is the average. Ignoring direction, you were off by {group.mean_miss()} cm."
    </p>
  </div>
}

// These are percentages of the chart's width, which has the true edge in its middle.
fn position(overshoot: Int, reach: Int) -> F64 { 50.0 + 50.0 * F64(overshoot) / F64(reach) }
fn length(overshoot: Int, reach: Int) -> F64 { 50.0 * F64(overshoot.abs()) / F64(reach) }

// A little table, with an edge through it or beside it.
view Emblem(kind: EdgeKind) {
  live edge = if kind == :cutting { 26 } else { 47 }

  <svg class="emblem" viewBox="0 0 56 56" aria-hidden="true">
    <rect width="56" height="56" fill="#f6ead0"/>
    <path d="M11 34h3v14h-3zM34 34h3v14h-3z" fill="#96603a"/>
    <path d="M8 24h32l1 11H7z" fill="#d9573f"/>
    <path d="M13 16h7v8h-7z" fill="#4f86a8"/>
    <rect x={@edge} width={56 - @edge} height="56" fill="#081413" fill-opacity="0.6"/>
    <path d="M{@edge} 0v56" stroke="#dcb35c" stroke-width="2.5"/>
  </svg>
}
