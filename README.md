# Arrange a Meteor Shower

This is a puzzle game that runs in a web page. You've promised three friends a meteor shower, each on a particular night. Clumps of comet dust circle the sun on four tracks, and a shower happens when Earth runs through one. Each month you may nudge one clump to a touching track, while a giant planet flings any dust that it passes. Keep all three promises to win, and watch each one play out in the night sky.

A puzzle is called a *sky*. There are twelve charted skies, and then as many made-up ones as you like. The fewest nudges that can win a sky is its *par*, which earns three stars.

## Start it

You need Stet, and Node 22.15 or later. Run this in the project's folder, and open http://127.0.0.1:8080 in a browser.

    stet run --watch

Stet's pages are experimental, and the game has only been tried in Chromium.

## Win the first sky

The game opens in April, on "1. First Light". Theo's night and Juno's are already "On course", but Mira's, May 6, has "No dust due". Dust in a dashed ring will meet Earth on the night of that color, and Mira's is pink.

1. Drag the clump of 3, near the top of the chart, outward into the pink ring. Mira's night is now "On course" too.
2. Press **Nudge, and go on to May**. Watch Mira's shower, and press **Back to the chart**.
3. Press **Aug** in the calendar to look ahead, and then press **Play to August**.
4. The game pauses in July for Theo's shower. Press **Back to the chart** to carry on.
5. Juno's shower shows three stars, and "Three promises kept, with 1 nudge. It can't be done in fewer." Press **Next sky** for another.

On a harder sky, you can look ahead and aim a clump in every month before you play any. Those nudges are your *plan*. Undo and hints are free, and the **?** button explains the chart and lists the keys.

## What's proved

The proofs are about the code in site/src/rules, and hold for every sky and every game. They don't cover the page, or a second tab. Nor do they say that the code finishes, or never stops with an error. Only working out a month, and whether a game is won, are proved free of errors.

**A month**

- Earth, the giant and every clump advance by just their own track's steps.
- A nudge is allowed just when there's a clump on its stop and a track on that side. It moves that one clump, to the nearest stop of that track.
- There's a shower just when dust is on that month's crossing, and its strength is the grains there.
- No split, merge or month changes the total grains.
- On the two outer tracks, no dust goes by the giant without being flung, even as it's nudged. Dust is never flung from an inner track, or unless the giant comes within half a stop of it.
- A flung clump of up to 3 grains lands whole, two tracks inward. A larger one splits as evenly as it can, and its lesser half lands on the other inner track. Each lands on the stop nearest to where it was flung from, and a landing's count is all the grains that will be flung there.

**A game**

- Each month follows from the one before and its move. Going back takes back just the later moves, and changes no earlier month.
- A move is refused just when the game is over or its nudge isn't allowed. Each nudge that's made costs one, and waiting is free.
- A game is won just when all three nights have come with strong enough showers. It's missed just when one has come without, and the first such night is named.
- No sky can be won in fewer nudges than its par, and each charted sky can be won in its par.
- A win earns three stars in par, two with up to two nudges more, and otherwise one. Recording it never lowers any sky's stars.

**A plan**

- The forecast keeps the moves that were made. Each later month has its planned nudge, or is a wait if there's none or it has no dust to move. Only nudges that move dust are counted.
- Looking ahead gives that forecast, up to the month shown. Playing the plan brings just those months, at just the cost that was counted, until the game is over.
- Planning a month changes no other month's nudge, and nothing that's been played. Going back changes neither the forecast nor any month's nudge.
- "Play to" plays at least one month, never goes beyond the one that was asked for, and leaves the later nudges planned. It stops early only at the first promised night on the way, and calls for a shower just when it stops on a promise that's kept.

**A hint**

- There's a hint just when the game isn't won.
- While par can be matched, a hint gives the next move of a win in exactly par, and the number of nudges left. If the month's planned move can lead to such a win, the hint is that move.
- If par can't be matched, a hint names the latest month from which it can be.
- A hint changes only its own month of the plan, except that "Just wait" clears the later months too. If the plan wins in par, the hint is the plan's own move, and every month's forecast stays as it was.
- Following the hints every month wins in exactly par, whatever was planned. One hint isn't enough, since a later month's nudge can still spoil it.

**Saving**

- Saving a game keeps all of its moves and its plan, or neither once it's won. It changes no other sky's.
- Saving just a plan changes no saved move. It's skipped just when the saved game has other moves.
- Resuming plays the saved moves in order, and stops early only if the game is over or a nudge isn't allowed. Each later month gets its saved nudge.

Of the chart, it's only proved that painting a clump or a landing writes the number that it was given.

Two things are checked on every call instead: that the solver's moves win, which the proofs about hints rest on, and that a made-up sky can be won in its par. If either were false, the page would report an error, and not show a wrong answer.

## What's only tested

- **The numbers.** The proofs take the tracks' sizes and steps, the crossings and the bearings as given. rules/model.tests has the rules again, in code of its own. It's compared with the game on every stop and nudge and on random games and plans, and gives the same pars for the first 40 skies.
- **The skies.** Saved stars and games rely on a sky's number always giving the same puzzle, so the first 40 are written out in rules/levels.tests.
- **The searches.** The solver and the making up of a sky finish, and pass their checks. Hints are followed to a win in par on the charted skies, and from random games and plans. A planned nudge that can't lead to par gets the same hint as no plan does.
- **The chart.** Dust arrives whole and on time just when it's in a ring, of all the dust on that ring's track. The numbers, arrows and landings are right along a best line of each of the first 40 skies. There, and in random crowds of up to six clumps, no number or promised month is covered, and no ring runs through a track's name. A drag aims its clump at the track where it ends, from every stop.
- **The layout.** A move fits on the five phones that [the rules](#screens) name, with one to eight clumps, and one month of three skies is tried at 26 sizes. Earlier and Later stay put at nine sizes of desktop and tablet.
- **Presses and gestures.** Double presses and held keys are tried from seven scenes of sky 12, and pinches and swipes in four of its months. The fingers are emulated.
- **Storage.** The page saves each change to a game or a plan, and reads it back, even from before there were plans. One tab's saves leave the stars and other skies' games that another has saved.
- **The rest of the page.** That includes what it asks of the rules, its dates, words and pictures, and how "Play to" shows each shower and carries on. Tests in Chromium play it by mouse, touch and keys, including the example above, and read back its words and pixels. After each event, they check the `tested claim` lines in session.stet.

## The rules

### What must always hold

1. Every body advances by its track's whole number of steps each month.
2. A shower happens only when Earth and dust share a crossing, and its strength equals the grains there.
3. Splitting a clump never changes the total grains.
4. Playing a plan brings exactly the months and showers that looking ahead showed, up to the first missed night, and costs exactly the nudges that it counted as planned.
5. Looking and planning never change a month that's been played, the nudges made, or any stars.
6. One press of "Play to" never plays beyond the month that the button named.
7. Each promise that's kept on the way is shown once, in order, with its own friend, date and grains.
8. From any point, whatever is planned, following the hints wins in exactly par.
9. A hint never spoils a plan that wins in par.
10. Zooming never changes the plan.
11. One gesture never acts on both what was pressed and what took its place.

### A month

| Track | Stops | Steps a month | Crosses Earth's track in |
|-|-:|-:|-|
| Swift | 10 | 3 | August and November |
| Brisk | 14 | 2 | July and December |
| Steady | 20 | 2 | June and January |
| Slow | 24 | 1 | May and February |
| Earth's | 12 | 1 | |
| The giant's | 30 | 2 | |

First one clump may be nudged, then everything advances, then the giant flings what it passed, and last there's a shower if Earth and dust share a crossing.

- A month may go by without a nudge, and that costs nothing.
- The giant circles the other way, and reaches only the two outer tracks. It passes dust that it meets during the month, or starts beside.
- It flings a clump two tracks inward. One of 4 grains or more splits as evenly as it can, and the lesser half lands on the other inner track.
- Dust that's nudged or flung lands on the nearest stop of its new track, or of two that are equally near, the one ahead.
- Clumps that end a month on the same stop stick together.
- A shower doesn't use up its dust, and dust that flies over a crossing without stopping makes none.

### Winning and missing

- Each night asks for at least some number of grains. Missing one stops the game until you go back. The plan then stays in the calendar and the score, but can't be changed, and no clump is shown picked.
- A win earns three stars in par, two with up to two nudges more, and otherwise one. Only nudges that are made count.
- Undo goes back a month, and the calendar goes back to any month. The nudges that are taken back become planned ones, and the rest of the plan is kept. Start over clears the plan.

### Looking ahead and planning

- Any month from this one to the last night's can be shown, as the plan would leave it, even past a night that would be missed. The main button and its key, N, then return to this month. After a miss or a win, there's no looking ahead.
- Looking ahead while a month plays out cuts that short. If the month kept a promise, its shower is still shown.
- Each month but the last night's holds one planned nudge, which is a stop and a direction. It's shown picked and aimed. Picking another clump clears it, and so does picking none, as by a tap on empty chart.
- A planned nudge moves whatever clump is then on its stop. If there's none, it's *idle*: the month is a wait, and the nudge isn't counted. It can be cleared like any other. Otherwise it's kept until its month is played, and works again if dust returns.
- The calendar, the promises, the score and the sentence about the next night forecast the whole plan. In the calendar, a nudge that's made is a dot, a planned one is its direction, and an idle one is struck through.
- The sentence counts the months to a night from the month shown. From that night on, it says which month to plan before.

### Playing the plan

- Months are played in order, each with its planned nudge.
- While you look ahead to May, "Play to May" is beside the main button, and its key is P. At other times there's no such button and P does nothing, though the help always lists it.
- It plays the months up to the one shown, at once and without their motion. The shown month's own nudge and the later ones stay planned.
- It pauses on each night whose promise is kept, and closing that shower carries on, whether by its button or by Escape. A missed night stops it, with the rest still planned, and going back from there doesn't carry on.

### Hints

- A hint is about the month shown, as if the plan had been played up to it. It's off where the plan has won.
- If that month's planned nudge can still lead to a win in par, the hint is that nudge, and the plan stays. Any other hint to nudge or wait replaces that month's planned nudge, and "Just wait" clears the later ones too.
- A hint counts the nudges already made. If par can't be matched, it names the latest month from which par can be, and changes nothing, even where a dearer win is left. You may still play on.

### Saving

- The browser remembers your stars, which sky you're on, and your moves and plan on each sky until you win it.
- A sky opens on its present month. So a reload during a shower of "Play to" opens on that night, with the rest still planned, and plays no more.
- A sky has one saved game, however many tabs play it. A move saves its tab's moves and plan, so the latest move wins. A change to the plan alone is saved too, unless another tab has since saved other moves.

### Presses and gestures

- Two presses count as one if the second begins within 0.6 s of the first's end and 24 pixels of it, and the first opened or closed a shower, the list of skies or the help, or put something else under the pointer. "Return to February" turning into the month's move is something else, and so is an arrow that appears on the chart.
- Quick presses of a button that stays what it is each count, as with Earlier, Later, Undo, and the main button from month to month. So do separate presses of a key, however quick.
- A held key closes one shower or list. A held N that has returned from looking ahead plays no month.
- A press on empty chart is a tap if it's let go without having moved over 10 pixels, by mouse or by finger.
- A pinch, wherever it starts, leaves the plan, what's picked and any hint as they were. So does a swipe from empty chart, which doesn't scroll, and a drag that the device interrupts.
- A second finger that only rests doesn't disturb a drag that's under way. Once it moves, the two are a pinch.

### The chart

- Dust in a dashed ring is on course for the night of that color. Rings are all one size, and are drawn over everything else.
- The stops that the giant will pass are shaded orange. An orange number is the flung dust that will land on a stop, without any that drifts there. It's beside the stop while something else is on it.
- A clump that's aimed at another is drawn beside it, on its new track.
- Until its night comes, a promised month is written on its crossing, or on a tag beside it while something else is there. Dust that's on the move may pass over it.
- A track's name slides along the track to keep clear of the rings and the dust, and is left out for the moment that a moving ring goes by.

### Screens

- On a phone, the chart, the promises, the sentence about the move, the month that's shown and the buttons fit on the screen together, once the title is scrolled away if need be. The calendar is below them. The chart shrinks to make room, and the buttons don't.
- Upright, that takes a width of 360 or more and a height of 280 more than the width, as at 360 by 640 and 375 by 667. Sideways, it takes 667 by 360 or more, as at 667 by 375, 780 by 360 and 844 by 390. These are sizes of the page, without the browser's bars.
- Earlier and Later stay put from month to month, on a phone, a tablet or a desktop. When the clumps fill their row, Inward and Outward move down beside the main button.
- "Play to" takes its room from the main button alone. When the two share a narrow row with Inward and Outward, their words are smaller and the arrow is left out.

## Known limits

- A tab doesn't see a plan that another tab makes for the same sky. Changing its own plan replaces that one, and so does a hint to nudge or wait, even where the other plan wins in par. So the rule that a hint spoils no such plan is about one tab.
- A tab doesn't say when its plan isn't being saved, as happens once another tab has played that sky on.
- A reload during the last shower opens the sky afresh, since a game that's won isn't kept. Its stars are.
- Start over can't be undone.
- The arrow keys pick another clump, which clears the month's nudge. Coming back to the first clump doesn't restore it.
- At 320 by 568, the chart and the buttons don't fit on the screen together.
- On a phone on its side, a shower doesn't name its friend, and its caption can run into the tent and the friends.
- [ and ] are ignored when they're typed with Option or Ctrl+Alt, as on a German keyboard.

## The code

    stet test       # needs Chromium, and takes about ten minutes
    stet prove
    stet release    # writes the site to site/dist

What the page calls a sky is a `Level` in the code. A `Sky` there is the dust and the planets in one month.

| In site/src | What's there |
|-|-|
| rules/ | The rules and their proofs, with no vars or views |
| session.stet | The game that's being played, its plan, and the month that's shown |
| input/gestures.stet | What a tap, a drag and a pinch do on the chart |
| input/presses.stet | What a double press and a held key do |
| input/keys.stet | What each key does |
| views/ | The markup and its styles. The shapes of screen are named in site/style.css |
| picture/ | The layout of the chart's marks and signs, and the painting of the canvases |
| helpers/ | What the page's tests share, such as steps, pointers and reading pixels |

The page uses Stet's look, icons, dialogs and shortcuts. It leaves out extra/undo, since a game is its list of moves and going back only shortens that, which leaves them in the plan. It leaves out tabs for the calendar, since the arrow keys pick clumps, and pressing a past month takes moves back. It leaves out toasts, since a message here has to stay while you think, and tooltips, since a finger can't hover. Stet's own guard against double clicks isn't enough here, since it misses the chart, and a button that changes its meaning or grows into another's place.
