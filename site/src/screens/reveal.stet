// The last part of a ride: how the player's frames compare with what the doors showed.
import ../rules/comparison
import ../rules/score
import ../rules/wording
import ../session
import ./class_page { ClassLink }
import ./edge_chart { EdgeChart }
import ./hand_in { HandIn }
import ./kitchens { Kitchens }
import ./logbook_section { LogbookSection }
import ./what_next { WhatNext }

pub view Reveal() {
  live recalls = score.recalls(session.current)
  live areas = score.areas(@recalls)

  <main class="reveal">
    <header>
      <p class="eyebrow">"Part three · The reveal"</p>
      <h1 tabindex="-1" autofocus>
        "Your memory added " <b class="outward">{wording.percent(@areas.imagined, @areas.shown)}</b>
        " to what the doors showed, and lost "
        <b class="inward">{wording.percent(@areas.lost, @areas.shown)}</b> "."
      </h1>
      <p class="lead">{comparison.verdict(comparison.all_edges(@recalls))}</p>
      <p class="note">"The doors were open for {session.current.doors.title} on each floor."</p>
    </header>
    <Kitchens recalls={@recalls}/>
    <EdgeChart recalls={@recalls}/>
    <div class="for-a-class"><HandIn/><ClassLink/></div>
    <WhatNext/>
    <LogbookSection/>
  </main>
}
