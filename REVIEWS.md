# Reviews

## 2027-01-09, of commit 172ccb9
I drove the built page in Chromium by mouse, touch and keys, and found one bug.

### Bug: at a large zoom, the first kitchen is shown partly off the screen
- **Input.** With nothing saved, use a window of 320 by 200 CSS pixels, which is 1280 by 800 at 400% zoom. Open `?ride=1`, scroll to "Start the ride", click it, and touch nothing else.
- **Right answer.** The whole doorway is on the screen while the doors are open. The player is scored on all four of its edges, and README.md says that the doorway shows "all of the view that's scored". It fits that window, and floors 2 to 4 show it whole.
- **What it did.** On floor 1, the top 60% of the view was above the window. The top edge, and the plate rack that it cuts, never showed. With no warning, the ride was scored, and logged as a first try, so it can't be taken again.

| Window | For example | Floor 1's view that's hidden |
|-|-|-|
| 341 by 162 | 1366 by 650 at 400% | The top 68% |
| 384 by 183 | 1536 by 730 at 400% | The top 29% |
| 422 by 170, by touch | A phone on its side at 200% | The top 29% |
| 427 by 203, on a ride that was seen before | 1280 by 610 at 300% | The bottom 27% |

Starting with Enter does it too, though it hides only 18% at 320 by 200. I set the window's size, and didn't use the browser's own zoom. No phone or laptop that I tried had it without zoom.

### For the owner to decide
I saw each of these. None breaks a rule as it's written.
1. **A mistyped link gives everyone different kitchens, and says nothing.** `?ride=1234567` gave three different rides in three visits. A class would find out only as its lines were pooled. Should the lobby say that there's no such ride?
2. **A first try can be made knowing the answers.** Watch floor 1 of a ride, play it to its reveal in a second tab, and then finish in the first. That's logged and handed in. Clearing the logbook at a reveal also makes the same ride a first try again.
3. **A removed ride can come back with another result.** Watch floor 1 of ride 11. In a second tab, clear the logbook, play ride 11, and remove it. Finishing in the first tab logs it again.
4. **One person can count twice in a class.** "IŞIK" and "Işık" are two people, though they differ only in Turkish capitals. So are "Ann Lee" with one space and with two, which look alike on the page.
5. **The reveal and the class page can differ by 1 cm on cutting minus clear.** For `1,2,0,3,-1,2,0,-1,3,2,3,2,0,-1,3,0,2,-1,Ann`, the reveal says "4 cm farther out", from its rounded averages. The class page gives her +3 cm, which is exact.
6. **A damaged logbook goes without a word.** With its saved text cut short by hand, the next reveal had only the new ride. The old text was kept under `logbook.unread`, which the page never mentions.
7. **One line can hold the class page for 20 seconds.** Its name was one letter with 100,000 accents, which counts as one character. 500 different rides took 7 seconds.

### What held
- **Scores.** On 18 rides with random frames, the reveal, the logbook, the copied line and the class page's row agreed with figures worked out separately. Nothing moved between a glimpse and its test, and the starts were balanced.
- **Removing.** I tried a logbook of 300 under each sort and at three widths, a frozen tab, a tab reached by Back, and a held Enter. A double tap on Remove isn't a yes, even where "Remove it" appears under the finger.
- **The browser's refusals.** With storage really full or blocked, or the clipboard really denied, the page carried on and said so. Two tabs that started at the same moment logged one entry.
- **The class page.** 150 random classes with clashes and repeats matched a separate model. I also tried 500 and 501 people, 50,000 lines, tabs, control characters, markup and huge numbers.
- **The doors** stayed open for 1, 2 and 4 seconds, to within 60 ms.

I didn't try another browser, a screen reader or the bell's sound.

## 2027-01-09, a second review, of commit b3a681d
I drove the built page in Chromium, where the review above didn't look, and found two bugs. Both need a font size other than the usual 16 pixels, which I set in the browser's own preferences, with no zoom. The bug above is still there.

### Bug: with large text, the kitchens are glimpsed as thumbnails, or not at all
- **Input.** Set the browser's font size to 32, which is twice the usual. With nothing saved, open `?ride=800` in a window of 800 by 950, and ride.
- **Right answer.** The doorway is large enough to see where its edges cut the kitchen, since that's what is scored. There's room, as the same text in a window of 760 gets a doorway that's 584 pixels wide.
- **What it did.** The doorway was 55 by 41 pixels, in a window that was mostly empty. The room to frame was then 695 pixels wide. The ride was scored, and logged as a first try. The only hint beforehand is that the lobby's elevator is tiny too.

This is the doorway's width in pixels, by the window's width.

| Font size | 760 | 768 | 800 | 960 | 1280 |
|-|-|-|-|-|-|
| 16, the usual | 439 | 337 | 363 | 464 | 631 |
| 24, "Very large" | 597 | 185 | 213 | 350 | 609 |
| 32 | 584 | 27 | 55 | 192 | 466 |
| 36 | 577 | 0 | 0 | 113 | 387 |

### Bug: with small text, Remove needs a sideways scroll
- **Input.** Set the browser's font size to 12, which is "Small". In a window of 768 by 800, play `?ride=11`, and scroll down to the logbook.
- **Right answer.** Remove is in view. README.md says "No window needs a sideways scroll to reach Remove. The rows become cards in one that's too narrow for all the columns."
- **What it did.** The rows stayed a table, cut off partway through "Clear edges", with no Remove in view. The button worked once the table was scrolled sideways.

At 12, it's wholly hidden in windows from 700 to 815 pixels wide, and clipped in wider ones. At 9, "Very small", it's wholly hidden in every window that I tried from 525 to 1920. At 16, 20 and 24 it was always within the table's view.

### For the owner to decide
I saw each of these. They're numbered on from the list above.

8. **A glimpse can last longer than its logged time.** On `?ride=32&doors=1`, I reloaded while the doors were open, and chose to stay 8 seconds later. They stayed open for 9 seconds, and the ride was logged as a first try at 1 second. A very slow device does it too: with the processor slowed 20 times, 1 second took 2.3. Slowed 6 times, it took 1.1.
9. **On a shared computer, the second pupil hands in the first one's result.** Ann plays ride 35 at +10, and Bob then plays it at −10. He's told that the button copies "your first try's result", and his line has Ann's sixteen errors. The class page pools both without a word. Should it point out identical errors under two names?
10. **A line that's pasted twice counts twice if one copy has picked up a character.** I tried `Ann` beside `Ann.`, beside `Ann,,` as a spreadsheet pads it, and beside `Ann` with an invisible U+200E or U+200B. Each gave two people, and the last two look alike on the page.
11. **A reload at the reveal loses the way to hand in a ride that had no link.** It asks nothing, and gives a new lobby. The entry is kept, but neither the address nor the logbook shows the ride's number.
12. **The notice of a failed save stays up during the next ride.** With storage full, press "Ride again" without dismissing it. At 844 by 340, it hides over half of the doorway's bottom edge. At 390 by 664, it covers most of "Start the ride".
13. **Leaving doesn't always start a ride over,** as README.md says it does. I agreed to leave while framing, and Back resumed the ride.
14. **In high contrast mode, the reveal's key has no swatch for "Imagined" or "Lost".** The picture keeps its tints.

### What held
- **Kitchens.** Rides 1 to 500 and 999,500 to 999,999 gave 4,000 different kitchens. In their markup, nothing left the room, and only curtains and chairs overlapped anything. Every view had two cutting edges and two clear ones.
- **Dragging.** Each edge moved by just the distance dragged, with frames against every wall, in seven windows by mouse or touch, and under a pinch zoom. The one exception was on an upright phone, where the top grip of a frame up to 34 cm wide can pick up the right edge. Escape undid a drag that had left the window.
- **Repeats.** A double tap on "Remove it" or "Clear it" didn't press the "Ride again" that came under the finger. Neither a double tap nor a held Enter on "Ride again" started the next ride.
- **Long lists.** Scrolling reached all of 300 people and 150 left-out lines, in three windows. Tab reached each Remove of 121 rides, in order and in view.
- **The browser.** A ride played to its reveal over plain HTTP under a host's name, as on a school's network. A removal outlasted quitting the browser, and its ride stayed seen. A glimpse waited while the window was minimized.
- **The bell** gave a signal at the audio output while it was on, and none while it was off.

I didn't try another browser or a real screen reader.
