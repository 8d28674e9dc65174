# Arrange a Meteor Shower

You've promised three friends a meteor shower, each on a particular night. Nudge clumps of comet dust between four tracks round the sun, so that Earth runs through enough of it on all three. Each promise that you keep plays out in the night sky. There are twelve charted puzzles, called skies, and then as many made-up ones as you like.

Drag a clump to a touching track, see what the calendar forecasts, and go on to the next month. Or look ahead, plan every month's nudge before you play any, and play to the month that you're looking at in one press. Dust in a dashed ring is on course for the night of that color. The fewest nudges that can win is the sky's par, which earns three stars. Undo and hints are free, hints aim for par, and the **?** button has the rules and the keys. The browser remembers your stars, which sky you're on, and your moves and plan on each sky until you win it.

    stet run --watch    # serves it at http://127.0.0.1:8080
    stet test           # needs Node 22.15 or later, and Chromium
    stet prove
    stet release        # writes the site to site/dist

It's written in Stet, whose pages are experimental. It has only been tried in Chromium.

## The rules

| Track | Stops | Steps a month | Crosses Earth's track in |
|-|-:|-:|-|
| Swift | 10 | 3 | August and November |
| Brisk | 14 | 2 | July and December |
| Steady | 20 | 2 | June and January |
| Slow | 24 | 1 | May and February |
| Earth's | 12 | 1 | |
| The giant's | 30 | 2 | |

In each month one clump may be nudged, then everything advances, then the giant flings what it passed, and last there's a shower if Earth and dust share a crossing. SPEC.md left these open:

- A month may go by without a nudge, and that costs nothing.
- Each night asks for at least some number of grains. Missing one stops the game until you go back.
- A hint counts the nudges already made. If par can't be matched, it plans no move, even where a dearer win is left, and names the latest month from which par can be. The player may still play on.
- A shower doesn't use up its dust, and dust that flies over a crossing without stopping makes none.
- The giant circles the other way, and reaches only the two outer tracks. It passes dust that it meets during the month, or starts beside. Those stops are shaded orange.
- It flings a clump two tracks inward. One of 4 grains or more splits in half, between the two inner tracks.
- Clumps that end a month on the same stop stick together.
- Dust that's nudged or flung lands on the nearest stop of its new track, or of two that are equally near, the one ahead.
- An orange number on the chart is the flung dust that will land on a stop, without any that drifts there. It's beside the stop while something else is on it.
- A clump that's aimed at another is drawn beside it, on its new track.
- Until its night comes, a promised month is written on its crossing, or on a tag beside it while something else is there. Dust that's on the move may pass over it.
- Rings are all one size, and are drawn over everything else. A track's name slides along the track to keep clear of them and of the dust, and is left out for the moment that a moving ring goes by.
- On a phone, the chart, the promises, the sentence about the move, the month that's shown and the buttons fit on the screen together, once the title is scrolled away if need be. The calendar is below them. They fit upright at 360 by 640 and 375 by 667, and on its side at 667 by 375, 780 by 360 and 844 by 390. These are the sizes of the page, without the browser's bars. Upright, it takes a width of 360 or more and a height of 280 more than the width, so 320 by 568 doesn't fit. Sideways, it takes 667 by 360 or more. The chart shrinks to make room, and the buttons don't.
- A sky has one saved game, so if two tabs play the same sky, the later move is the one that's kept.

### Looking ahead and planning

- Any month from this one to the last night's can be shown, as the plan would leave it, even past a night that would be missed. For a later month, the main button and its key return to this one. After a miss or a win, there's no looking ahead.
- Earlier and Later stay put from month to month, on a phone, a tablet or a desktop. When the clumps fill their row, Inward and Outward move down beside the main button.
- Each month but the last night's holds one planned nudge, which is a stop and a direction. It's shown picked and aimed, and picking another clump, or none, clears it.
- A planned nudge moves whatever clump is then on its stop. If there's none, it's idle: the month is a wait, and the nudge isn't counted. It's kept until its month is played, and works again if dust returns.
- The calendar, the promises, the score and the sentence about the next night forecast the whole plan. In the calendar, a nudge that's made is a dot, a planned one is its direction, and an idle one is struck through.
- Months are played in order, each with its planned nudge. Only nudges that are made count for stars.
- Going back turns the nudges that it takes back into planned ones, and keeps the rest of the plan. Start over clears the plan.
- A hint is about the month shown, as if the plan had been played up to it, and is off where the plan has won. If that month's planned nudge can still lead to a win in par, the hint is that nudge, and the plan stays. Any other hint to nudge or wait replaces that month's planned nudge, and "Just wait" clears the later ones too. One to go back changes nothing.
- The plan is saved with the sky's moves until it's won, and a sky opens on its present month.

These must always hold:

- Playing a plan brings exactly the skies and showers that looking ahead showed, up to the first missed night, and costs exactly the nudges that it counted as planned.
- Looking and planning never change a month that's been played, the nudges made, or any stars.
- From any point, whatever is planned, following the hints wins in exactly par.
- A hint never spoils a plan that wins in par.

The ticket for planning left these open:

- A tab doesn't save its plan over other moves that another tab has since saved for that sky, as that would change months that were played. Its own next move saves both.
- After a miss, the plan stays in the calendar and the score, but no clump is shown picked, and nothing changes the plan until you go back.
- Tapping empty space on the chart picks none, so it clears an idle nudge too.
- The sentence counts the months to a night from the month shown. From that night on, it says which month to plan before.
- Looking ahead while a month plays out cuts that short. If the month kept a promise, its shower is still shown.

### Playing to the month shown

- While you look ahead, "Play to May" is beside the main button, and its key is P. At other times there's no such button, and P does nothing.
- It plays the months from this one up to the one shown, at once and without their motion. Each has its planned nudge, and the idle ones are dropped. The shown month's own nudge and the later ones stay planned. Undo still takes back one month at a time.
- It pauses on each night whose promise is kept, and closing that shower carries on. The game is saved as far as that night, so a reload opens there, with the rest still planned, and plays no more.
- Only the main button changes its size or place to make room for it. When the two share a narrow row with Inward and Outward, their words are smaller and the arrow is left out.

These must always hold:

- One press never plays beyond the month that the button named.
- Each promise that's kept on the way is shown once, in order, with its own friend, date and grains.

Its ticket left these open:

- A night that's missed on the way stops the game there, as any miss does, with the rest still planned. Going back from it doesn't carry on.
- Every way of closing a shower carries on, Escape too, and its button still reads "Back to the chart".
- The help lists P whether or not you're looking ahead.

### Presses and gestures

- Two presses count as one if the second begins within 0.6 s of the first's end and 24 pixels of it, and the first opened or closed a shower, the list of skies or the help, or put something else under the pointer. "Return to February" turning into the month's move is something else, and so is an arrow that appears on the chart.
- Quick presses of a button that stays what it is each count, as with Earlier, Later, Undo, and the main button from month to month. So do separate presses of a key, however quick.
- A held key closes one shower or list. A held N that has returned from looking ahead plays no month.
- A pinch, wherever it starts, leaves the plan, what's picked and any hint as they were. So does a swipe from empty chart, which doesn't scroll, and a drag that the device interrupts.
- A press on empty chart is a tap if it's let go without having moved over 10 pixels, by mouse or by finger.
- A second finger that only rests doesn't disturb a drag that's under way. Once it moves, the two are a pinch.

These must always hold:

- Zooming never changes the plan.
- One gesture never acts on both what was pressed and what took its place.

## Known limits

- A tab doesn't see a plan that another tab makes for the same sky. Changing its own plan replaces that one, and so does a hint to nudge or wait, even where the other plan wins in par. So the rule that a hint spoils no such plan is about one tab.
- A tab doesn't say when its plan isn't being saved, as happens once another tab has played that sky on.
- A reload during the last shower opens the sky afresh, since a game that's won isn't kept. Its stars are.
- Start over can't be undone.
- The arrow keys pick another clump, which clears the month's nudge. Coming back to the first clump doesn't restore it.
- On a phone on its side, a shower doesn't name its friend, and its caption can run into the tent and the friends.
- [ and ] are ignored when they're typed with Option or Ctrl+Alt, as on a German keyboard.

## What's proved

The proofs are about the rules, in site/src/rules, and hold for every sky and every game. They share these gaps:

- The page is only tested. That includes what it asks of the rules, the dates, words and pictures that it shows, and what it stores in the browser.
- They're about one tab. A tab saves a sky's whole plan, so it can replace one that another tab has made.
- They don't say that the code finishes, or that it never stops with an error. Only working out a month, and whether a game is won, are proved free of errors.

### A month

- Earth, the giant and every clump advance by just their own track's steps.
- A nudge is allowed just when there's a clump on its stop and a track on that side. It moves that one clump, to the nearest stop of that track.
- There's a shower just when dust is on that month's crossing, and its strength is the grains there.
- No split, merge or month changes the total grains.
- On the two outer tracks, no dust goes by the giant without being flung, even as it's nudged. Dust is never flung from an inner track, or unless the giant comes within half a stop of it.
- A flung clump of up to 3 grains lands whole, two tracks inward. A larger one splits as evenly as it can: the larger half lands two tracks inward, and the lesser on the other inner track. Each lands on the stop nearest to where it was flung from.
- A landing's count is all the grains that the giant will fling to that stop.

### A game

- Each month follows from the one before and its move. Going back takes back just the later moves, and changes no earlier month.
- A move is refused just when the game is over or its nudge isn't allowed. Each nudge that's made costs one, and waiting is free.
- A game is won just when all three nights have come with strong enough showers. It's missed just when one has come without, and the first such night is named.
- No sky, charted or made up, can be won in fewer nudges than its par. Each charted sky can be won in its par.
- A win earns three stars in par, two with up to two nudges more, and otherwise one. Recording it never lowers any sky's stars.

### Plans

- The forecast keeps the moves that were made. Each later month has its planned nudge, or is a wait if that's idle or there's none. The planned count leaves out the idle ones.
- Looking ahead gives that forecast, up to the month shown. Playing the plan brings just those months, at just the cost that was counted, until the game is over.
- Planning a month changes no other month's nudge, and nothing that's been played. Going back changes neither the forecast nor any month's nudge.
- "Play to" plays at least one month, never goes beyond the one that was asked for, and leaves the later nudges planned. It stops early only at the first promised night on the way, and calls for a shower just when it stops on a promise that's kept. Showing that shower and carrying on afterward are only tested.

### Hints

These rest on the checks in the next section.

- There's a hint just when the game isn't won.
- While par can be matched, a hint gives the next move of a win in exactly par, and the number of nudges left. Otherwise it names the latest month from which par can be matched.
- If the month's planned move can lead to such a win, the hint is that move.
- A hint in any month of a plan that wins in par is the plan's own move, and leaves every month's forecast as it was. It may clear idle nudges, which move nothing.
- Following the hints every month wins in exactly par, whatever was planned. One hint isn't enough, since a nudge that's planned for a later month can still spoil it.
- A hint changes only its own month of the plan, except that "Just wait" clears the later months too.

### Saving

- Saving a game keeps all of its moves and its plan, or neither once it's won. It changes no other sky's.
- Saving just a plan changes no saved move. It's skipped just when the saved game has other moves.
- Resuming plays the saved moves in order, and stops early only if the game is over or a nudge isn't allowed. Each later month gets its saved nudge.

There's one proof about the chart: painting a clump or a landing writes the number that it was given. That it's the right number, and can be read, is only tested.

## What's checked as it runs

That the solver's moves win, and so a hint's, is checked on every call. So is that a made-up sky can be won in its par. If either were false, the page would report an error, and not show a wrong answer.

## What's only tested

- The numbers in the table above, the crossings' stops, and the bearings by which the giant meets dust. The proofs take those as given. rules/model.tests has the rules again, in code of its own. It's compared with the game on every stop and nudge, wherever the giant is, and on random games and plans. Trying every move in it gives the pars of the first 40 skies.
- That a sky's number always gives the same puzzle, which saved stars and games rely on. The start, nights and par of skies 1 to 40 are written out in rules/levels.tests.
- That the solver and the making up of a sky finish, and pass those checks. Hints are followed to a win in par on the charted skies, after each single nudge off the best line, after random games in which the model says how far to go back, and from any month of random plans.
- That a planned nudge which can't lead to par gets the same hint as no plan does. Every nudge is tried in each month of every way to par on the charted skies.
- That dust arrives whole and on time just when it's in a ring, of all the dust on that ring's track.
- The chart's layout. The crossings are where the drawn tracks cross. The clumps' numbers, the arrows and the landings are tested for every plan along the best lines of the first 40 skies, where no number is covered. Nor is one in random crowds of up to six clumps. A drag aims its clump at the track where it ends, from every stop.
- That nothing covers a promised month, and no ring runs through a month, a number or a track's name, on those same best lines and in random crowds round a crossing. The canvas is read back for whole rings along three skies' best lines.
- That a phone shows all that a move needs, at those five sizes, with from one clump to eight, and that sky 12's plan is laid out there with nothing moving. "Play to" fits beside the main button and moves no other, even with eight clumps and the longest months' names. One month of three skies is also tried at 26 sizes, up to 430 by 932 and 932 by 430.
- That Earlier and Later stay put with up to eight clumps, at nine sizes of desktop and tablet.
- That the page saves each change to a game or a plan, that the saved text reads back, as does a save from before there were plans, and that one tab's saves leave the stars and other skies' games that another has saved.
- That the page shows the month that was asked for, and that its looking and planning play no month and change no stars.
- That "Play to" carries on to its month and no further, however a shower is closed, and shows each kept promise once, in order, with its own words and picture. It's also tested with a miss, a reload, a held key and two tabs. The showers and the month that it stops on are compared with the model's, between random months of the charted skies.
- That a double click, a double tap or a held key does what one press does, for the buttons of the header, the main row and each dialog, from seven scenes on sky 12, and that quick presses of Earlier, Later, Undo and the main button each count.
- That a pinch or a swipe changes nothing that's shown or saved, from every clump and arrow, from empty chart and from below it, in four months of sky 12. The fingers are emulated.
- The rest of the page, including that it passes the rules the right game and par. Tests in Chromium play it by mouse, touch and keys, and read back its words and the canvases' pixels, with the digits and arrowheads of one position. After each of their events, they check that the month shown can be looked at, the nudge shown is legal, the hint is up to date, the chart is never left part way through a month, a friend only sees a shower that keeps their promise, and months are only waiting to be played while a shower shows.

## The code

In site/src, rules/ has no vars or views, picture/ lays out the chart's marks and signs, and paints the canvases, session.stet holds the game that's being played, its plan and the month that's shown, presses.stet drops the second half of a double press, and views/ has the markup.

The page uses Stet's look, icons, dialogs and shortcuts. It leaves out extra/undo, since a game is its list of moves and going back only shortens that, which leaves them in the plan. It leaves out tabs for the calendar, since the arrow keys pick clumps, and pressing a past month takes moves back. It leaves out toasts, since a message here has to stay while you think, and tooltips, since a finger can't hover. Stet's own guard against double clicks isn't enough here, since it misses the chart, and a button that changes its meaning or grows into another's place.
