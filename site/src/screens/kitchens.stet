// The reveal's four kitchens, one at a time, with how each edge was remembered.
import widgets/tabs
import ../art/tinted { Hatching, Tinted }
import ../rules/rect { Side }
import ../rules/score { Recall }
import ../rules/wording

pub view Kitchens(recalls: List<Recall>) {
  var floor = 1

  <section class="kitchens" aria-label="The four kitchens">
    <Hatching/>
    <tabs.Tabs
      id="kitchens"
      aria-label="Kitchens"
      items={recalls.map(recall => recall.floor)}
      selected={@floor}
      on.select={@floor = value}
    >
      view label(number) {
        <Tinted recall={recalls[number - 1]} has_labels={false} aria-hidden="true"/>
        <span>"Floor {number}"</span>
      }
    </tabs.Tabs>
    <tabs.Panel id="kitchens"><Kitchen key={@floor} recall={recalls[@floor - 1]}/></tabs.Panel>
  </section>
}

view Kitchen(recall: Recall) {
  live areas = score.areas([recall])
  live name = "The {recall.stop.decor.name} kitchen"

  <div class="kitchen">
    <figure>
      <Tinted
        recall={recall}
        has_labels={true}
        role="img"
        aria-label="{@name}, with what you imagined and lost tinted"
      />
      <figcaption>
        <span class="key key-shown">"What the doors showed"</span>
        <span class="key key-answer">"Your frame"</span>
        <span class="key key-imagined">"Imagined"</span>
        <span class="key key-lost">"Lost"</span>
      </figcaption>
    </figure>
    <div class="facts">
      <h2>{@name}</h2>
      <p class="shares">
        <b class="outward">{wording.percent(@areas.imagined, @areas.shown)}</b>" imagined, "
        <b class="inward">{wording.percent(@areas.lost, @areas.shown)}</b>" lost"
      </p>
      <ul class="edges">
        for side in Side.all { <EdgeRow recall={recall} side={side}/> }
      </ul>
      if not recall.imagined_things().is_empty() {
        <p class="named imagined-things">
          <b class="outward">"Framed, but never shown: "</b>
          {wording.inventory(recall.imagined_things())}
        </p>
      }
      if not recall.lost_things().is_empty() {
        <p class="named lost-things">
          <b class="inward">"Shown, but left out: "</b>{wording.inventory(recall.lost_things())}
        </p>
      }
    </div>
  </div>
}

view EdgeRow(recall: Recall, side: Side) {
  live edge = recall.edge(side)

  <li>
    <span>{side.title}</span>
    <b class={wording.lean_of(@edge.overshoot).name}>{wording.miss(@edge.overshoot)}</b>
    <small>
      match @edge.kind {
        :cutting => "cut through the {wording.names(recall.things_cut(side))}"
        :clear => "crossed bare wall"
      }
    </small>
  </li>
}
