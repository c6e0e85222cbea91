# Reviews

## 2027-01-09, of commit 172ccb9
I drove the built page in Chromium by mouse, touch and keys, and found one bug.

### Bug: at a large zoom, the first kitchen is shown partly off the screen
- **Input.** With nothing saved, use a window of 320 by 200 CSS pixels, which is 1280 by 800 at 400% zoom. Open `?ride=1`, scroll to "Start the ride", click it, and touch nothing else.
- **Right answer.** The whole doorway is on the screen while the doors are open. The player is scored on all four of its edges, and README.md says that the doorway shows "all of the view that's scored". It fits that window, and floors 2 to 4 show it whole.
- **What it did.** On floor 1, the top 60% of the view was above the window. The top edge, and the plate rack that it cuts, never showed. With no warning, the ride was scored, and logged as a first try, so it can't be taken again.

| Window | For example | Floor 1's view that's hidden |
|-|-|-|
| 341 by 162 | 1366 by 650 at 400% | The top 68% |
| 384 by 183 | 1536 by 730 at 400% | The top 29% |
| 422 by 170, by touch | A phone on its side at 200% | The top 29% |
| 427 by 203, on a ride that was seen before | 1280 by 610 at 300% | The bottom 27% |

Starting with Enter does it too, though it hides only 18% at 320 by 200. I set the window's size, and didn't use the browser's own zoom. No phone or laptop that I tried had it without zoom.

### For the owner to decide
I saw each of these. None breaks a rule as it's written.
1. **A mistyped link gives everyone different kitchens, and says nothing.** `?ride=1234567` gave three different rides in three visits. A class would find out only as its lines were pooled. Should the lobby say that there's no such ride?
2. **A first try can be made knowing the answers.** Watch floor 1 of a ride, play it to its reveal in a second tab, and then finish in the first. That's logged and handed in. Clearing the logbook at a reveal also makes the same ride a first try again.
3. **A removed ride can come back with another result.** Watch floor 1 of ride 11. In a second tab, clear the logbook, play ride 11, and remove it. Finishing in the first tab logs it again.
4. **One person can count twice in a class.** "IŞIK" and "Işık" are two people, though they differ only in Turkish capitals. So are "Ann Lee" with one space and with two, which look alike on the page.
5. **The reveal and the class page can differ by 1 cm on cutting minus clear.** For `1,2,0,3,-1,2,0,-1,3,2,3,2,0,-1,3,0,2,-1,Ann`, the reveal says "4 cm farther out", from its rounded averages. The class page gives her +3 cm, which is exact.
6. **A damaged logbook goes without a word.** With its saved text cut short by hand, the next reveal had only the new ride. The old text was kept under `logbook.unread`, which the page never mentions.
7. **One line can hold the class page for 20 seconds.** Its name was one letter with 100,000 accents, which counts as one character. 500 different rides took 7 seconds.

### What held
- **Scores.** On 18 rides with random frames, the reveal, the logbook, the copied line and the class page's row agreed with figures worked out separately. Nothing moved between a glimpse and its test, and the starts were balanced.
- **Removing.** I tried a logbook of 300 under each sort and at three widths, a frozen tab, a tab reached by Back, and a held Enter. A double tap on Remove isn't a yes, even where "Remove it" appears under the finger.
- **The browser's refusals.** With storage really full or blocked, or the clipboard really denied, the page carried on and said so. Two tabs that started at the same moment logged one entry.
- **The class page.** 150 random classes with clashes and repeats matched a separate model. I also tried 500 and 501 people, 50,000 lines, tabs, control characters, markup and huge numbers.
- **The doors** stayed open for 1, 2 and 4 seconds, to within 60 ms.

I didn't try another browser, a screen reader or the bell's sound.
