# What the Doors Showed

People often remember seeing more of a scene than they were shown, and this page lets you try that on yourself in two minutes. An elevator opens for a moment on each of four generated kitchens, and afterward you frame what you saw. The page shows what your memory added and lost. It also compares the *cutting* edges, where the doorway cut through something, with the *clear* ones, where it crossed bare wall. One ride is only a demonstration, so a class can pool its results to tell a lean from luck.

## Running it
The page has no server. It's written in Stet, whose pages are experimental, and has only been tried in Chromium.

    stet run --watch          # serves it at http://127.0.0.1:8080
    stet prove                # checks the proofs
    stet test --scripts       # runs the tests
    stet release --scripts    # writes the site to site/dist

The tests need Chromium, and Node 22.15 or later. Without `--scripts`, those that read screenshots can't run, and the verdict is "inconclusive".

## Taking a ride
1. In the lobby, choose how long the doors stay open, and press "Start the ride". Call each further floor when you're ready, and notice where each view ends.
2. You then stand in each whole kitchen. Drag the frame's four edges to where the doorway's were, and press "That’s what I saw". You can also Tab to an edge and use the arrow keys, with Shift for long steps. Escape undoes a drag that's under way.
3. The reveal tints what you imagined pink, and what you lost blue. Below it is the logbook of the rides that you've finished in this browser.

## Pooling a class
1. Give everyone the same link, with a ride from 1 to 999999 and a time for the doors, such as `?ride=1234&doors=4`.
2. Each person rides once, in their own browser. At the reveal they give a name, press "Copy my result", and send you the line.
3. Open `?class`, and paste the lines into its box. Press "Show the kitchens" only once everyone has ridden.

## An example
Run `stet run --watch`, and open <http://127.0.0.1:8080/?ride=35&doors=2> in a browser that hasn't seen that ride. Take it without moving any edge. The reveal says that your memory added 24% and lost 19%, and that both kinds of edge averaged 0 cm. Give the name Di and press "Copy my result", and you get the fourth line below.

Now open <http://127.0.0.1:8080/?class>, and paste all five lines.

    35,2,10,10,10,10,10,10,10,10,10,10,10,10,10,10,10,10,Ann
    35,2,2,2,2,2,2,2,2,2,2,2,2,2,2,2,2,2,Bo
    35,2,-5,-5,-5,-5,-5,-5,-5,-5,-5,-5,-5,-5,-5,-5,-5,-5,Cy
    35,2,15,15,17,16,-15,-15,-17,-16,-24,-15,-17,-29,24,15,17,29,Di
    35,2,2,2,2,2,2,2,2,2,2,2,2,2,2,2,2,2,Ed

Ann put every edge 10 cm too wide, and Cy put every edge 5 cm too tight. Ed's line is left out, since "Line 5 repeats line 2 under another name." The other four are pooled.

| Name | Imagined | Lost | Cutting | Clear |
|-|-|-|-|-|
| Ann | 25% | 0% | +10 cm | +10 cm |
| Bo | 5% | 0% | +2 cm | +2 cm |
| Cy | 0% | 11% | −5 cm | −5 cm |
| Di | 24% | 19% | 0 cm | 0 cm |

The class's middle figure is +1 cm for all edges, for cutting edges and for clear ones, and 0 cm for cutting minus clear. Two people were too wide, one too tight and one neither, and the page says "That could be luck."

## What's proved
A proof holds for every input, but says nothing of a step that crashes or never ends. [The rules](#the-rules) below give the details. The files named here are in site/src/rules, except in the last two rows. Those are about the page itself, and Stet's proofs about pages are experimental.

| What's proved | Where |
|-|-|
| Nothing moves between the glimpse and the framing. All four glimpses come first, then all four answers, and each is scored against its own kitchen. | game, score |
| Every view has both kinds of edge, and room to err. Views are drawn at random and checked, and the proof is that no unfair one gets past the check. | stop, view |
| The frames start too wide and too tight equally often, and the starts cancel out. An edge moves as the rules say. | ride, stop, frame, game |
| The imagined and lost areas are exact, and count nothing twice. Each error has the right size and sign. Something is imagined just when an edge is too wide, and lost just when one is too tight. | score, rect |
| Each edge is counted once, with the right kind, and the averages are rightly rounded. A cutting edge names at least one thing, and only things that it cut. | score, stop, comparison |
| A logbook entry has its ride's time, which can't change once the ride has begun, and the same areas and averages as its reveal. | game, figures, logbook |
| A try is the first just when its ride is unseen. It's logged just when it's the first and the ride has no entry. Seeing or logging a ride loses no other. | sightings, game, logbook |
| A removal takes out the chosen entry and no other. Noting its ride as seen afterward leaves the same rides seen as before. | logbook, sightings |
| Each time's averages and shows of hands in the logbook come from all its rides and no others, and the times are in order. | logbook |
| What's offered for handing in is a first try's own result or the logbook's entry, and never a later try's result. | offer, errors |
| A real ride's errors are never called impossible, and give the class page the same frames, areas and totals as the reveal. | errors, figures, person |
| Of the lines that could be read and scored, none that clashes is counted. Each remaining result counts once, under the name that came first, and no name counts twice for a ride. Order and repeats don't change which results count. | roll |
| Everyone who counts is in one pool, with just those who share her ride and time, and the pools are in order. A median is found before rounding. | pool |
| Hands are counted before rounding, and a side wins just by the rule in "Lean or luck". | hands |
| The logbook is only cleared after a yes, and an entry is only removed after a yes to the question about it. Only clearing, removing, keeping a frame and noting a ride as seen save anything, and "Show the kitchens" can only do the last. | app, class_kitchens |
| A copy counts as made just when the clipboard said so. | copier |

## What's only tested
- **All that's drawn and written.** Figures, sentences and verdicts are checked against answers worked out by hand, and the reveal's verdict on generated errors too. Other tests check that kitchens are furnished sensibly, that nothing hides a cut, and which things are named as imagined or lost.
- **That the page uses each rule at the right moment, on the right data.** It has to note a ride as seen when the doors open, hold them open for the chosen time, remove the entry whose button was pressed, and copy the result that it offers. Links are tried on generated input.
- **Saving.** The proofs say when the page may save, and not what it saves. That a change lasts, reaches other tabs and loses no other entry is tested, partly on generated moves of two tabs.
- **The rest of the class page.** That covers writing and reading a line, the limit of 500 lines, and the list of those left out, against a model on generated lines. It also covers giving each median and show of hands the right people's figures, in any order. People with no lean win a show of hands less than once in twenty, in every class of up to 500.
- **The layout and the controls,** in many windows and font sizes, by mouse, touch and keys.
- **That the search for a view ends.** It did for all 999,999 rides when they were run by hand, but the tests try a sample.
- **That the wildest frames give figures small enough to keep.** That's also checked whenever a ride's figures are made or read.

The tests in site/src/sight read the pixels of Chromium's screenshots. Eight whole kitchens, with every kind of thing and color of wall, are held to the boxes that the rules give their things. For one ride, the doorway, the frame, a phone's close-up and the reveal's tints are held to the whole kitchen, and the key and the chart are read too. Pictures are compared by patches 3 to 10 cm across, so a finer detail could differ unnoticed. The class page and the small pictures on the reveal's tabs are only read as markup.

No test hears the bell, meets a real refusal to copy, or runs with storage blocked. They count the strikes, refuse at the `Copier` port, and fill the storage instead. Nor does any say that a kettle looks like a kettle.

## The rules
### Kitchens and frames
- Two edges of each view cut through the solid part of something, and at least one cuts a table, a shelf or a curtain. The end of a shelf counts. The other two edges touch only wall.
- Every edge has room to be 40 cm wrong either way, though that room needn't be bare wall. An edge goes as near as it can to where it's put, and moves no other.
- Two of a ride's frames start too wide on all sides, and two too tight. From each start, each side is cutting once and clear once, and the starting errors cancel out for each kind of edge.
- "Imagined" is what was framed and not shown, and "lost" is the reverse. Both are shares of the area that was shown.
- An edge's error is its distance from the doorway's edge, in centimeters on the kitchen's wall, and is positive if too wide. Averages are to the nearest centimeter, with halves rounded away from zero. A lean is judged by the edges, since areas favor wide frames.

### Links and the doors' time
- `?ride=1234` always gives the same kitchens, so changing the generator would break shared links. A copied link has the ride that was played and its time.
- If a link's `ride` names no ride, the lobby says so, that the kitchens are picked at random, and to check the link. It doesn't guess which was meant, and the random ride counts like any other.
- `doors=1`, `doors=2` or `doors=4` picks that many seconds in the lobby, with or without a ride. Any other value, or none, gives 2. You may still choose another, and "Ride again" keeps your choice. Another time doesn't make it another ride.
- The reveal and the logbook give the time that you rode at. Entries from before times were kept show "not recorded".
- No average or show of hands mixes times. The logbook has a sentence for each time that has entries, in the order 1, 2, 4 seconds, not recorded.

### On the screen
- The bell strikes once a floor, unless it's turned off. A glimpse waits while the tab is hidden.
- The page scrolls to the elevator as the doors open, and the whole doorway then stays in the window, unless you scroll or resize it.
- At any browser font size from 9 to 36, the doorway is at least three quarters as wide as at the usual 16. Words that would squeeze it, or the room that you frame, go above and below.
- At those sizes, no window needs a sideways scroll to reach the logbook's "Remove" buttons. Its rows become cards when there's no room for all the columns.
- A ride that's under way isn't saved, so the browser asks before it reloads or leaves the page. The ride then starts over, though the Back button may resume it.

### First and later tries
- A ride is seen once the doors begin to open on its first kitchen, once the class page shows its kitchens, or if it's in the logbook or was removed from it. Visiting the lobby doesn't count. Clearing the logbook forgets what was seen.
- Only the try in which this browser first saw a ride is logged, and a ride has at most one entry. That holds across reloads, closed tabs and two tabs at once, whichever finishes first. A try that's under way stays the first or later one that it was, whatever another tab does.
- A later try is played and revealed in full. The lobby warns that it won't be logged, and the reveal says that it wasn't.
- If two tabs open their doors within a few milliseconds, both may count as first, since browsers have no lock on this storage. The one that finishes sooner is logged, and is handed in from both.
- With storage full or blocked, a ride still plays to its reveal, and a first try is still handed in from there.

### The logbook
- A reveal shows the logbook whenever it has an entry.
- Each row's "Remove" button works by mouse, touch and keys. It asks first, giving the row's name and its doors' time. The question says that this can't be undone, and to remove a ride because it was spoiled, and never for its result. Declining, or Escape, changes nothing.
- Only the chosen entry goes, however the table is sorted, and whatever another tab saved while the question was open. An entry is known by all that it holds. So a yes removes nothing if it has gone, even if the same ride has been logged again with another result.
- The row goes from every tab, and for good. The rest keep their order and the chosen sort, and are numbered afresh from "Ride 1", oldest first. The sentences and shows of hands are theirs alone, and the focus stays in the logbook's part of the page.
- If the ride that was just finished is removed or cleared, its reveal keeps its figures and pictures, and still hands it in.
- If the browser can't save a removal or a clearing, the page says so. A removed row is then gone only from this tab. A reload brings it back, unless this tab has managed to save the logbook since.

### Handing in
- A line has the ride's number, the seconds, the sixteen errors and the name, with commas between. The errors go left, top, right, bottom, floor by floor, with a plain minus if too tight. If the browser refuses to copy a line or a link, the page says so and shows it.
- A name has 1 to 30 characters once trimmed, and may have commas. Characters are counted as they're seen, so an emoji or an accented letter is one. The name isn't saved.
- A later try is never handed in. Its lobby and reveal offer the logged first try's result instead. They say that it's the first try made in this browser, and that anyone else should ride in a private window or another browser. If the ride has no entry, or one from before errors were kept, they say why there's nothing to hand in.

### The class page
- The lobby and the reveal link to it in a new tab. What's pasted is neither saved nor sent, and the page never changes the logbook.
- Blank lines and spaces around fields are ignored. With more than 500 different lines, it gives the limit and pools nothing. Lines that would be left out count toward that, and so do lines that differ only in capitals.
- Two names are the same if they differ only in capitals, though Turkish İ and ı aren't matched with i and I.
- Each line that's left out is listed by its number in the box, with the first reason that fits:
  1. It isn't in the form of a line. That includes a ride that doesn't exist, seconds other than exactly 1, 2 or 4, and an error with a plus sign, a typographic minus or a fraction.
  2. It has a frame that no player could make on that ride, however large its numbers are.
  3. It clashes. Among the remaining lines, those with the same ride and name count once if their times and errors agree, under the spelling that came first. Otherwise all are left out.
  4. It repeats a result under another name. Among the lines that still remain, those with the same ride, time and errors count once, under the name that came first. Each one under another name is listed, with the number of the first of them. Repeats under the first name aren't listed.
- The rest are pooled by ride and then time, smallest first. A pool has a table of the figures that each person's reveal gave.
- A pool's middle figures are for all edges, cutting edges, clear edges, and cutting minus clear. Each is the median of people's unrounded averages, halfway between the middle two for an even number, and then rounded. Its chart has a dot for every person.
- No kitchen is drawn until its pool's "Show the kitchens" is pressed.

### Lean or luck
- Each pool has two shows of hands, which count people. So does each of the logbook's sentences, which count rides, old entries included.
- The first counts those whose sixteen errors total too wide, too tight, or zero. The second counts those whose cutting edges total more than their clear ones, less, or the same.
- Ties are set aside. A side wins if it's ahead, and (its lead − 1)² is at least four times the two sides' sum, so never with a lead of five or less. The verdict then names it, and says "more than luck would explain". Otherwise it says "could be luck", and never that there's no lean.

## Limits
This isn't a controlled study.
- A ride has only eight edges of each kind. The kinds are matched for side and start, but not for what's near them.
- A first try can be made knowing the answers. A second tab can play the same ride to its reveal meanwhile, and the page can't know what was seen before a clearing, in another browser, or where it couldn't save.
- The class page can't tell a made-up line from a real one. Two people whose errors really match count once, as when neither moves a frame.
- A glimpse can last longer than the time that's kept, on a very slow device, or while the browser's question about leaving is open.

The page also has these rough spots.
- The notice of a failed save stays up in the next ride, and can cover part of the doorway.
- A damaged logbook is set aside without a word.
- A reload at the reveal of a ride that had no link loses the way to hand it in.
- The reveal compares the two kinds of edge by their rounded averages, so it can differ from the class page by 1 cm.
- With very large text on a phone, the reveal scrolls sideways.
- The class page generates each different ride to check its frames. In Chromium, 500 people on one ride took under a second, but 500 different rides held the page for 16 seconds, once.

## The code
| In site/src | |
|-|-|
| rules/ | Kitchens, views, rides, scores and pooling, with no vars or views |
| art/ | The SVG drawings |
| screens/ | The lobby and glimpses, the framing, the reveal with its logbook, and the class page |
| sight/ | The tests that read screenshots, with their own constants for the tints and overlays, and the Node program that decodes the pictures |
| session.stet, link.stet, saved_logbook.stet, seen.stet | The game, its link, the logbook and the rides that were seen |
| elevator.stet, chime.stet, copier.stet | The doors' timing, the bell and the clipboard |
| helpers.tests, readme.tests | The steps that the page's tests share, and the example above |

The scripts in test/ drive the built page at other font sizes, which a page test can't set.

It uses Stet's look, tabs, dialog and data table. It leaves three parts that might have fit the frame. extra/zoomable's cropper moves a picture under a frame of fixed shape, where here each edge has to move alone. widgets/range_slider can't lie on the picture as its edges. extra/gestures is for panning and zooming, and holds back the first few pixels of a drag.
