# What the Doors Showed

A two-minute memory experiment. An elevator opens for a moment on each of four generated kitchens. Then you stand in each whole room, and drag four edges to frame exactly what you saw. The reveal tints what you imagined and what you lost, and compares the edges that cut through something with those that crossed bare wall.

    stet run --watch          # serves it at http://127.0.0.1:8080
    stet test --scripts       # needs Node 22.15 or later, and Chromium
    stet prove
    stet release --scripts    # writes the site to site/dist

Without `--scripts`, the tests that read screenshots can't run, and the verdict is "inconclusive".

It's written in Stet, whose pages are experimental. It has only been tried in Chromium.

## Using it
- Choose how long the doors stay open, and call each floor when you're ready. A glimpse waits while the tab is hidden.
- Drag an edge, or Tab to it and use the arrow keys, with Shift for long steps. Escape undoes a drag that's under way.
- Lengths are centimeters on the kitchen's wall. "Imagined" and "lost" are shares of the area that was shown. Whether you lean wide or tight is judged by your edges, since areas favor wide frames.
- A link such as `?ride=1234` gives a friend the same kitchens, for as long as the generator isn't changed.
- Finished rides go in a logbook in your browser, where only the first try at each counts. A reload abandons a ride that's under way.

## The rules that it keeps
These are proved of the code in site/src/rules, for every call that returns.

| Rule | What's proved | Where |
|-|-|-|
| Nothing moves between the glimpse and the test | No step of a game changes its ride, which holds every kitchen and view. Framing can't begin before all four glimpses, nor the reveal before all four answers | game.stet |
| Each view has both kinds of edge | Two edges cut through something's solid part, and one of those things is a table, a shelf or a curtain. The other two lie on the wall and touch nothing | stop.stet, view.stet |
| There's room to err on either side | A frame that's up to 40 cm wrong on every edge, outward or inward, is allowed. An edge goes wherever it's allowed to, and moves no other | stop.stet, frame.stet |
| The frame starts too wide and too tight equally often | In every ride, two frames start outside the view on all sides and two inside it. Each side is tried once as cutting and once as clear from each start, and the starting errors cancel out for each kind of edge | ride.stet, stop.stet |
| The tints are exact | The imagined pieces cover just what was framed and not shown, and the lost pieces just the reverse, with nothing covered twice | score.stet |
| A ride is logged once | An entry is added only if its ride isn't there, and no other entry changes | logbook.stet |

Views are found by trying them at random until one passes the check for both kinds of edge and room to err. So that rule is checked for every view, and the proof is that no view gets past the check. That the search ends is only tested.

These are only tested:
- That the page draws what the rules hold: the view in the doorway, the same things in the same places in both parts, the frame and the tints.
- Every percentage, average, bar and sentence of the reveal and the logbook, against figures worked out by hand.
- That kitchens are furnished sensibly, how long the doors stay open, and the mouse, touch and keys.

That each drawing fills the part that the rules call solid was only checked by eye. A drawing is clipped to its box, so it can't stray onto a clear edge. No test listens to the bell.

Eight edges of each kind make a demonstration, and not a study. The two kinds are matched for side and start, but not for what's near them.

## The code
| In site/src | |
|-|-|
| rules/ | Kitchens, views, rides and scores, with no vars or views |
| art/ | The SVG drawings |
| screens/ | The glimpses, the framing and the reveal |
| session.stet, elevator.stet, chime.stet | The page's state, the doors' timing and the bell |

It uses Stet's look, tabs, dialog and data table. It leaves three parts that might have fit the frame. extra/zoomable's cropper moves a picture under a frame of fixed shape, where here each edge has to move alone. widgets/range_slider can't lie on the picture as its edges. extra/gestures is for panning and zooming, and holds back the first few pixels of a drag.
