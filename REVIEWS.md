# Reviews

## 2027-01-08, of ff37e1c

I found four bugs, all in the page, and none in the rules.

I played the built site in Chromium, by mouse, touch and keys. On skies 1 to 40, at 375 by 667 and 844 by 390, I made up to 300 random steps each of planning, looking ahead, Play to, hints and going back. The clumps, calendar, promises, score and showers always agreed with a model of my own, and no step moved the buttons. Hints won three stars on each of skies 41 to 272, and no press took over 0.7 s. Double clicks and taps on "Play to" and "Back to the chart", a held Enter or P, a drag that ends off the chart, a shower over the list of skies, damaged saves and a failed save did no harm.

"The storm plan" is for sky 12: in April the 12 at Brisk stop 7 inward, in June the 16 at Swift stop 1 outward, in July the 16 at Brisk stop 3 outward, in October the 8 at Brisk stop 8 outward, and in November the 8 at Steady stop 13 inward.

### Bugs, worst first

1. **A hint in another tab erases a whole saved plan.**
   - Input: open sky 12 in two tabs. Make the storm plan in the first. In the second, press Hint, which says "Wait this month". Reload the first.
   - Right: "0 nudges + 5 planned". README.md says that the plan is remembered until the sky is won, and that a hint to wait replaces only its own month's nudge. It lets a later move win between tabs, but neither tab made a move, and the second's plan didn't change.
   - Seen: "0 nudges · par 5", with all five nudges gone and no warning.
2. **Pinching to zoom the chart erases the shown month's nudge.**
   - Input: at 375 by 667 with touch, make the storm plan and look at April. Put two fingers on the middle of the chart, and spread them.
   - Right: the page zooms, and the plan stays. The chart allows that gesture, its labels are small on a phone, and zooming isn't a choice of clump.
   - Seen: the page zooms, and April's nudge is gone, after a reload too. The score is "0 nudges + 4 planned", all three promises are "Too faint", and Undo doesn't bring it back. November's goes the same way, even if the pinch starts on the aimed clump. A swipe across empty chart, as if to scroll, also erases it, and doesn't scroll.
3. **Many phones don't show the chart and the buttons together.**
   - Input: open sky 12 with touch at 667 by 375, which is the tested upright phone on its side, or at 780 by 360.
   - Right: README.md says that on a phone, the chart, the promises, the sentence, the month and the buttons fit on the screen together.
   - Seen: they take 951 pixels of height at 667 by 375, and 956 at 780 by 360. The chart alone is about 670, so it's never seen whole. Upright, they overflow 360 by 640 by 22 pixels, and 320 by 568 by 67. The two sizes that TICKET.md names do fit.
4. **Holding Escape skips the showers that follow.**
   - Input: make the storm plan, look at December and press P. During Mira's shower, hold Escape until it repeats, which takes about half a second.
   - Right: that one press closes Mira's shower, and Theo's stays, as it does when Enter is held. TICKET.md says that each promise that's kept on the way plays out in the night sky.
   - Seen: the first repeat closes Theo's while it's still fading in. The next closes Juno's at once, before its stars appear.

### For the owner to decide

These follow from README.md, but could cost a player something.

- **Should a tab say when its plan isn't being saved?** Open sky 12 in two tabs, and wait a month in the first. Make the storm plan in the second, which shows "5 planned", and reload it. It's March, with nothing planned.
- **Should a reload during the last shower open on that night?** TICKET.md says so of any shower, and README.md also says that a won game isn't kept. Play the storm plan to December, and reload during Juno's. It's February, with no moves or plan.
- **Should Start over be undoable?** One press, on the button next to Undo, erases the whole storm plan for good.
- **Should the arrow keys erase a nudge?** In April of the storm plan, press Right and then Left. The same clump is picked again, but its nudge is gone.
- **Should a double click on "Return to February" play a month?** It ends in March. Undo takes that back.

## 2027-01-08, of 1534152

I found three more bugs, all in the page, and none in the rules. The code hasn't changed since the review above, so its four are still open.

That review played mostly at phone sizes, so I tried the built site in Chromium at desktop and tablet sizes too, and looked at what a press lands on once a dialog has closed or the buttons have moved. These did no harm: keys behind each dialog, Caps Lock, a held N, a click outside the help, the browser's Back button, blocked storage, high contrast and an Arabic locale. On skies 1 to 24, 2,880 random keys, drags and resizes, with keys in the middle of drags, raised no error, and each unfinished game was the same after a reload at the end. A search of my own gave the same pars for the twelve charted skies. Touch was emulated.

### Bugs, worst first

1. **A double click that closes a shower, or chooses a sky, erases a planned nudge.** The review above found double clicks on "Back to the chart" harmless. They aren't where the chart is behind that button.
   - Input: at 1280 by 800, make the storm plan, look at July and press "Play to July". Double-click "Back to the chart".
   - Right: "2 nudges + 3 planned", as after a single click. TICKET.md says that the shown month's own nudge and the later ones stay planned, and the player never chose to press the chart.
   - Seen: "2 nudges · par 5". July's nudge is gone, the two later ones are idle, and Theo and Juno have "No dust due". Neither Undo nor a reload brings it back. It's the same at 1366 by 640 and 1920 by 950, and with 60 to 250 ms between the clicks.
   - Also: on sky 9, plan the 6 at Steady stop 18 inward in April, the 6 at Brisk stop 1 outward in May, and the 3 at Swift stop 1 outward in June. Open sky 1, press Skies, and double-click sky 9. It opens with "1 planned" in place of 3, and April's nudge is gone before the player has seen it. A double tap does this at 375 by 667 and 844 by 390 too. A double click on a shower's "Next sky", at 1280 by 800, likewise erases the first month's nudge that was saved for that sky.
2. **"Play to" moves to where Later was, so stepping ahead plays the months.**
   - Input: at 1366 by 640, or 1024 by 690 with touch, open sky 9. Plan just the 4 at Brisk stop 3 outward in August, and return to April. Press the middle of Later seven times, without moving the pointer.
   - Right: "Looking ahead to November", with nothing played. README.md says that looking plays no month, and TICKET.md asks that Later stay where it was, though its case names only phones.
   - Seen: October has six clumps, and Later drops by about 45 pixels. The seventh press lands on "Play to October". It's then June, and "Mira was promised 6 grains, and none fell". Undo takes those months back. At 1280 by 800 and 1920 by 950, Later drops by 22 pixels, and the press does nothing.
3. **On a phone on its side, the last shower's words run into the scenery.**
   - Input: at 844 by 390 with touch, win sky 1.
   - Right: the caption can be read, at a size that TICKET.md names.
   - Seen: "Earth runs through 8 grains" begins on the lit tent, where "Earth" can't be read whole, and the date is written across the friends.

### For the owner to decide

- **Should a hint break a plan that already wins in par?** On sky 8, plan the 2 inward in February, outward in March and inward in July. All three promises are "On course", with 3 planned and par 3. Look at February, and press Hint. It says "Wait this month", and erases February's nudge, which leaves none planned and two promises with "No dust due". README.md allows this, but it can't be undone, and it tells the player that a right answer is wrong. Skies 6, 11 and 12 also have more than one way to par.
- **Should a shower name its friend on a phone on its side?** TICKET.md says that each is shown "with its own friend". At 844 by 390, no name is on the screen. Only the meteors' color and a figure's raised arms say whose it is.
- **Should [ and ] work where they're typed with Option or AltGr, as on a German keyboard?** The page ignores them with Alt, or with Ctrl, Alt and AltGraph together, though AltGraph alone works. I sent those key events by script, and didn't try a real keyboard.
