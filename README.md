# What the Doors Showed

A two-minute memory experiment. An elevator opens for a moment on each of four generated kitchens. Then you stand in each whole room, and drag four edges to frame exactly what you saw. The reveal tints what you imagined and what you lost, and compares the edges that cut through something with those that crossed bare wall. A class can pool its results, to tell a lean from luck.

    stet run --watch          # serves it at http://127.0.0.1:8080
    stet test --scripts       # needs Node 22.15 or later, and Chromium
    stet prove
    stet release --scripts    # writes the site to site/dist

Without `--scripts`, the tests that read screenshots can't run, and the verdict is "inconclusive".

It's written in Stet, whose pages are experimental. It has only been tried in Chromium.

## Using it
- Choose how long the doors stay open, and call each floor when you're ready. A glimpse waits while the tab is hidden.
- The page scrolls to the elevator as the doors open. The whole doorway then stays in the window, unless you scroll or resize it.
- At any browser font size from 9 to 36, the doorway is at least three quarters as wide as at the usual 16. Words that would squeeze the doorway, or the room that you frame, go above and below it.
- Drag an edge, or Tab to it and use the arrow keys, with Shift for long steps. Escape undoes a drag that's under way.
- Lengths are centimeters on the kitchen's wall. "Imagined" and "lost" are shares of the area that was shown. Whether you lean wide or tight is judged by your edges, since areas favor wide frames.
- A link such as `?ride=1234` gives a friend the same kitchens, for as long as the generator isn't changed. If a link's `ride` names no ride, the lobby says so, that the kitchens are picked at random, and to check the link. It doesn't guess which was meant, and the random ride plays and is logged as usual.
- Finished rides go in a logbook in your browser, which a reveal shows whenever it has an entry. A ride that's under way isn't saved, so the browser asks before it reloads or leaves the page, and the ride then starts over. Coming back by the browser's Back button may resume it instead.

### Later tries
- A ride is seen once the doors begin to open on its first kitchen, once the class page shows its kitchens, or if it's in the logbook or was removed from it. Visiting the lobby doesn't count.
- Only the try in which this browser first saw a ride is logged. That holds across reloads, closed tabs and two tabs at once, whichever finishes first.
- A later try is played and revealed in full. The lobby warns that it won't be logged, and the reveal says that it wasn't.
- Clearing the logbook forgets what was seen. A try that's under way in another tab stays the first or later one that it was, and its ride is still logged at most once.
- **A first try can be made knowing the answers.** While it's under way, a second tab can play the same ride to its reveal. Clearing the logbook also makes a ride that was revealed a first try again.
- **The page can't know what was seen where it couldn't save, or in another browser.** With storage full or blocked, a ride still plays to its reveal. Browsers also have no lock on this storage, so if two tabs open their doors within a few milliseconds, both may count as first, and the one that finishes sooner is logged.

### Removing a ride
- Each of the logbook's rows has a "Remove" button, for the mouse, touch and keys. It asks first, giving the row's name and its doors' time. The question says that this can't be undone, and to remove a ride because it was spoiled, and never for its result. Declining, or Escape, changes nothing.
- Only the chosen ride goes, however the table is sorted, and whatever another tab saved while the question was open. Every other entry stays as it was. If the entry is no longer there, a yes removes nothing. An entry is known by all that it holds, so if another tab has cleared the logbook and logged that ride again with another result, the new entry stays.
- The row goes from every tab, and for good. The rest keep their order and the chosen sort, and are numbered afresh from "Ride 1", oldest first. The sentences and shows of hands are theirs alone, and the focus stays in the logbook's part of the page.
- No window needs a sideways scroll to reach Remove, at any font size from 9 to 36. The rows become cards when there's no room for all the columns.
- **A removed ride is still seen,** so it can't be ridden again for a better entry. A later try at it has nothing to hand in.
- The ride that was just finished can be removed. Its reveal keeps its figures and pictures, and still hands it in, as it does after clearing.
- If the browser can't save the change, the page says so, as it does for clearing. The row is then gone only from this tab. A reload brings it back, unless this tab has managed to save the logbook since.

### The doors' time
- A copied link has the time that its ride was played at, as in `?ride=1234&doors=4`.
- `doors=1`, `doors=2` or `doors=4` picks that time in the lobby, with or without a ride's number. Any other value, or none, gives 2 seconds. You may still choose another, and the time that you rode at is the one that's kept. "Ride again" keeps your choice.
- The reveal says how long the doors were open, and each entry keeps that time. Entries from before times were kept show "not recorded".
- No average mixes times. The logbook has a sentence for each time that has entries, in the order 1, 2, 4 seconds, not recorded.
- Another time doesn't make it another ride.
- **A glimpse can last longer than the time that's kept,** on a very slow device, or while the browser's question about leaving is open.

### Handing in
- A first try's reveal asks for a name, and "Copy my result" copies one line: the ride's number, the seconds, the sixteen errors in centimeters and the name, with commas between. Errors go left, top, right, bottom, floor by floor, with a plain minus if too tight. If the browser refuses to copy, the line is shown.
- A name has 1 to 30 characters once trimmed, and may have commas. Characters are counted as they're seen, so an emoji or an accented letter is one. The name isn't saved.
- A later try is never handed in. Its lobby and reveal offer the logged first try's result. They say that it's the first try made in this browser, and that anyone else should ride in a private window or another browser. If none was logged, or its entry is from before entries kept their errors, they say why there's nothing to hand in.
- A first try that couldn't be saved is still handed in from its reveal. If two tries both counted as first, the one that was logged is handed in from both.

### The class page
- `?class` opens it. The lobby and the reveal link to it in a new tab, so that a result or a class's lines aren't lost on the way. What's pasted is neither saved nor sent, and the page never changes the logbook.
- **The page can't tell a made-up line from a real one.** Anyone can write or alter a line, or ride again in another browser.
- Blank lines and spaces around fields are ignored. With more than 500 different lines, it gives the limit and pools nothing. Lines that would be left out count toward that, and so do lines that differ only in capitals.
- Each line that's left out is listed by its number in the box, with the first reason that fits:
  1. It isn't in the form above. That includes a ride that doesn't exist, seconds other than exactly 1, 2 or 4, and an error with a plus sign, a typographic minus or a fraction.
  2. It has a frame that no player could make on that ride, however large its numbers are.
  3. It clashes. Among the remaining lines, those with the same ride and name, ignoring capitals, count once if their times and errors agree, under the spelling that came first. Otherwise all are left out.
  4. It repeats a result under another name. Among the lines that still remain, those with the same ride, time and sixteen errors count once, under the name that came first. Each one under another name is listed, with the number of the first of them. Repeats under the first name aren't listed.
- **Two people whose errors really match count once,** as when neither moves a frame. The page can't tell them from one result that was handed in twice on a shared computer.
- The rest are grouped by ride and then time, smallest first, and nothing pooled mixes times. A group has a table of each person's figures, which are those that her reveal gave.
- A group's middle figures are for all edges, cutting edges, clear edges, and cutting minus clear. Each is the median of people's unrounded averages, halfway between the middle two for an even number, and then rounded. Its chart has a dot for every person.
- No kitchen is drawn until its group's "Show the kitchens" is pressed. That makes the ride seen in this browser. A try that's already under way in another tab stays the first or later one that it was.
- Each different ride has to be generated to check its frames. In Chromium, 500 people on one ride took under a second, and 500 different rides held the page for 16 seconds, once.

### Lean or luck
- Each group of a class has two shows of hands, which count people. So does each of the logbook's sentences, which count rides, old entries included.
- The first counts those whose sixteen errors total too wide, too tight, or zero. The second counts those whose cutting edges total more than their clear ones, less, or the same.
- Ties are set aside. A side wins if it's ahead, and (its lead − 1)² is at least four times the two sides' sum. The verdict then names it, and says "more than luck would explain". Otherwise it says "could be luck", and never that there's no lean.

### Kitchens and views
Shared links depend on these, so leave them as they are.
- "Room to err" means that each edge can go 40 cm either way. It doesn't call for more bare wall.
- A cut through the end of a shelf is still a cut.

### Limits
- The notice of a failed save stays up in the next ride, and can cover part of the doorway.
- A damaged logbook is set aside without a word.
- A reload at the reveal of a ride that had no link loses the way to hand it in.
- The reveal compares the two kinds of edge by their rounded averages, so it can differ from the class page by 1 cm.
- With very large text on a phone, the reveal scrolls sideways.

## The rules that it keeps
The tables below say what's proved. For all of their rules, three things are only tested:
- **What's drawn and written,** including percentages, sentences and questions, and that a thing that's cut isn't hidden behind another.
- **That the page uses each rule at the right moment, on the right data.** For example, it has to note a ride as seen when the doors open, remove the entry whose button was pressed, and copy the result that it offers.
- **Saving,** so that a change lasts, reaches other tabs and keeps what they saved.

The proofs also say nothing of a step that crashes or never ends.

### Proved of a ride
The files in this table and the next two are in site/src/rules.

| Rule | What's proved | Where |
|-|-|-|
| Nothing moves between the glimpse and the test | A ride's kitchens and views never change. All four glimpses come before the framing, and all four answers before the reveal. Each answer is scored against its own kitchen | game.stet, score.stet |
| Each view has both kinds of edge | Two edges cut through the solid part of something, and at least one cuts a table, a shelf or a curtain. The other two touch only wall | stop.stet, view.stet |
| There's room to err on either side | Every edge can be up to 40 cm wrong, outward or inward. An edge goes as near as it can to where it's put, and moves no other | stop.stet, frame.stet, game.stet |
| The frame starts too wide and too tight equally often | Two of a ride's frames start too wide on all sides, and two too tight. From each start, each side is cutting once and clear once. The starting errors cancel out for each kind of edge | ride.stet, stop.stet |
| The tints are exact | "Imagined" is just what was framed and not shown, and "lost" is just the reverse. Their areas count nothing twice | score.stet, rect.stet |
| An edge's error has the right sign | It's the distance from the doorway's edge, and is positive if too wide. Something is imagined just when an edge is too wide, and lost just when one is too tight | score.stet, rect.stet |
| An edge is counted with the right kind | It's cutting if the doorway's edge cut something solid, and clear if it touched nothing. A cutting edge names at least one thing, and only things that it cut | score.stet, stop.stet |
| The two kinds are compared fairly | Every edge is counted once, and each kind gets eight. Averages are to the nearest centimeter, with halves rounded away from zero | comparison.stet, logbook.stet |

Views are tried at random until one has both kinds of edge and room to err. So those are checked for every view, and the proof is that no view gets past the check. That the search ends is only tested. It ended for all 999,999 rides when they were run by hand, but the tests try only a sample.

### Proved of the logbook
| Rule | What's proved | Where |
|-|-|-|
| The logbook agrees with the reveal | An entry has its ride's areas, and gives the same averages as the reveal's chart | logbook.stet |
| Only a first try is logged | A finished ride is added just when it's a first try and isn't in the logbook now. No other entry changes | logbook.stet |
| A later try isn't a first try | A try is the first just when the ride is neither seen nor logged. The ride is then seen, and no other is forgotten | sightings.stet, game.stet |
| Only the chosen ride is removed | The chosen entry goes, and the rest stay as they were, in order. If it isn't there, nothing changes | logbook.stet |
| A removed ride is still seen | Removing an entry and then noting its ride as seen leaves the same rides seen as before | sightings.stet |
| An entry has its ride's time | The doors' time can't change once the ride has begun, and its entry has that time. That the doors really stay open that long is only tested | game.stet, logbook.stet |
| No average mixes times | Each time that has entries gets one average and its shows of hands, from all its rides and no others. The order is 1, 2, 4 seconds, not recorded | logbook.stet |

### Proved of a class
| Rule | What's proved | Where |
|-|-|-|
| Only a first try is handed in | A finished first try offers its own result, unless it's told that another tab logged the ride sooner. Any other try can only offer the ride's entry in the logbook | offer.stet, logbook.stet, errors.stet |
| The class page agrees with the reveal | A real ride's sixteen errors are never called impossible, and give the same frames, areas and totals as its reveal | errors.stet, figures.stet, person.stet |
| A name counts at most once for a ride | Results with the same ride and name don't count at all if they differ. Two names are the same if they differ only in capitals, though Turkish İ and ı aren't matched with i and I | roll.stet |
| One result counts once | Every result that doesn't clash counts just once, under however many names, and has the name that came first. Order and repeats don't change which results count. That the middle figures and shows of hands then stay the same is only tested | roll.stet |
| Nothing pooled mixes times | Everyone who counts is in one group, with just the people who share her ride and time. Groups go by ride and then time | pool.stet |
| A middle figure is the median | The median is found before rounding, in whatever order people come. That each of the four figures is the median of the right averages is only tested | pool.stet |
| A lean is told from luck by one rule | Hands are counted before rounding. A side wins just as "Lean or luck" says, so never with a lead of five or less. That a class's show counts everyone in its group is only tested | hands.stet |

Writing a result as a line and reading it back are only tested. So are the limit of 500 lines and the list of lines that are left out.

### Proved of the page
Stet's proofs about pages are experimental.

| Rule | What's proved | Where |
|-|-|-|
| The logbook is only cleared after a yes | Clearing, which also forgets what was seen, only runs after a yes in a dialog | app.stet |
| A ride is only removed after a yes | Removing only runs after a yes to the question about that entry | app.stet |
| Only four steps save anything | They are clearing, removing, keeping a frame and noting a ride as seen. "Show the kitchens" can only use the last | app.stet, class_kitchens.stet |
| A refused copy isn't taken for a success | A copy counts as made just when the clipboard said so | copier.stet |

These say when the page may save, and not what it saves. So it's only tested that removing, keeping a frame and noting a ride as seen lose no other entry, and that the class page never changes the logbook.

### Tested by what's on the screen
The tests in site/src/sight read the pixels of Chromium's screenshots. They hold the whole room to the rules, and each other picture to the whole room.

| Picture | What has to be seen | Tried on |
|-|-|-|
| The whole room | The wall is bare outside the things' boxes. No patch of wall 2 cm square shows in a solid part. Each drawing comes within 4 cm of every side of its box | Eight kitchens, which have every kind of thing and every color of wall |
| The doorway | All of the view that's scored, and no more | One ride, on a desktop, with reduced motion, and on a phone both ways up |
| The frame | Its line is where the rules put it, and the room is bright inside it and dim outside | One ride, on a desktop and on a phone both ways up |
| A phone's close-up | All that's in the frame, and no more | One ride, with frames that cover each room |
| The reveal | The same kitchen, pink where it was imagined and blue where it was lost | One ride, on a desktop and a phone |
| The key and the chart | The key has the picture's tints and stripes, the outlines and labels are on their edges, and each bar has its error's length, side and color | One ride, on a desktop |

Pictures are compared by the mean colors of patches that are 3 to 10 cm across, so a finer detail could differ unnoticed. If you change a tint or an overlay's opacity on purpose, change its constant in those tests too.

### Tested in other ways
- Every percentage and sentence of the reveal and the logbook, and that the page puts each number in its place, against figures worked out by hand.
- That the verdict says nothing untrue of the edges, on generated errors.
- That nothing stands in front of a solid part, so that a cut can be seen.
- That the small pictures on the reveal's tabs have the large one's things and tints. That reads their markup, and not their pixels.
- Which things are named as imagined or lost.
- That even the wildest frames make an entry within the logbook's limits. Those limits are also checked at run time, as an entry is made or read.
- That kitchens are furnished sensibly, how long the doors stay open, the elevator's size in 63 windows, and the mouse, touch and keys.
- That the whole doorway is in the window while the doors are open, in short windows and drawn ones.
- The doorway's and the room's width, and that the words keep clear of the doorway, at eight font sizes in 19 windows.
- That the page asks before it's left just while a ride is under way.
- Which try is logged, warned of and noted, against a model on drawn moves of two tabs.
- What a removal leaves, on drawn changes that another tab makes behind the question, and where the focus goes.
- That Remove is in view at each font size from 9 to 36, in nine widths from 320 pixels up.
- That a link gives the ride that it names or says that it can't, on generated links.
- Which time a link picks, and the time in the reveal and the copied link.
- Which of a class's lines count and why the others don't, against a model on generated lines, shuffled and repeated.
- Every figure, dot, frame and verdict of the class page, against figures worked out by hand. That reads its markup, and not its pixels.
- That people with no lean win a show of hands less than once in twenty, for every class of up to 500.

The tests' browser can't be listened to, made to refuse a copy or made to block storage, so the tests come as near as they can.

| What's tested | What's left |
|-|-|
| The bell strikes once a floor while it's on, and never while it's off, as counted at the `Speaker` port | That a strike can be heard. Its Web Audio code is only run in Chromium, without a panic |
| When the `Copier` port refuses, the page says so and shows the whole link or line | That a real browser's refusal makes Stet's `Clipboard.write` give false |
| With storage full, a ride plays to its reveal | Blocked storage, which Stet gives the page as empty and full |

No test says that a kettle looks like a kettle.

Eight edges of each kind make a demonstration, and not a study. The two kinds are matched for side and start, but not for what's near them.

## The code
| In site/src | |
|-|-|
| rules/ | Kitchens, views, rides, scores and pooling, with no vars or views |
| art/ | The SVG drawings |
| screens/ | The glimpses, the framing, the reveal and the class page |
| sight/ | The tests that read screenshots, and the small Node program that decodes those for them |
| session.stet, link.stet, saved_logbook.stet, seen.stet | The game, its link, the logbook and the rides that were seen |
| elevator.stet, chime.stet, copier.stet | The doors' timing, the bell and the clipboard |

The scripts in test/ drive the built page at other font sizes, which a page test can't set.

It uses Stet's look, tabs, dialog and data table. It leaves three parts that might have fit the frame. extra/zoomable's cropper moves a picture under a frame of fixed shape, where here each edge has to move alone. widgets/range_slider can't lie on the picture as its edges. extra/gestures is for panning and zooming, and holds back the first few pixels of a drag.
