# Arrange a Meteor Shower

You've promised three friends a meteor shower, each on a particular night. Nudge clumps of comet dust between four tracks round the sun, so that Earth runs through enough of it on all three. Each promise that you keep plays out in the night sky. There are twelve charted puzzles, called skies, and then as many made-up ones as you like.

Drag a clump to a touching track, see what the calendar forecasts, and go on to the next month. Dust in a dashed ring is on course for the night of that color. The fewest nudges that can win is the sky's par, which earns three stars. Undo and hints are free, and the **?** button has the rules and the keys. The browser remembers your stars and which sky you're on, but not a game in progress.

    stet run --watch    # serves it at http://127.0.0.1:8080
    stet test           # needs Node 22.15 or later, and Chromium
    stet prove
    stet release        # writes the site to site/dist

It's written in Stet, whose pages are experimental. It has only been tried in Chromium.

## The rules

| Track | Stops | Steps a month | Crosses Earth's track in |
|-|-:|-:|-|
| Swift | 10 | 3 | August and November |
| Brisk | 14 | 2 | July and December |
| Steady | 20 | 2 | June and January |
| Slow | 24 | 1 | May and February |
| Earth's | 12 | 1 | |
| The giant's | 30 | 2 | |

In each month one clump may be nudged, then everything advances, then the giant flings what it passed, and last there's a shower if Earth and dust share a crossing. SPEC.md left these open:

- A month may go by without a nudge, and that costs nothing.
- Each night asks for at least some number of grains. Missing one stops the game until you go back.
- A shower doesn't use up its dust, and dust that flies over a crossing without stopping makes none.
- The giant circles the other way, and reaches only the two outer tracks. It passes dust that it meets during the month, or starts beside. Those stops are shaded orange.
- It flings a clump two tracks inward. One of 4 grains or more splits in half, between the two inner tracks.
- Clumps that end a month on the same stop stick together.

## What's proved

These hold for every sky, of the code in site/src/rules, whenever its calls return.

- Each month, Earth, the giant and every clump advance by just their own track's steps.
- A nudge moves one clump, to the nearest stop of the touching track on that side.
- There's a shower just when dust is on that month's crossing, and its strength is the grains there.
- No split, merge or month changes the total grains, at any point in a game.
- On the outer tracks, no dust goes by the giant without being flung, even as it's nudged, and none is flung that the giant doesn't come within half a stop of. Flung dust lands on the inner tracks. A large clump becomes two that differ by at most a grain, and a small one stays whole.
- A game is won just when all three nights have come with showers that are strong enough, and missed just when one has come without. A move is refused just when the game is over or the sky doesn't allow its nudge.
- Recording a win never lowers any sky's stars.

## What's only tested

- That the crossings are where the drawn tracks cross, which stop flung dust lands on, which nudges a sky allows, and that a game replays its moves in the right months.
- That par is the fewest nudges that win, for the first 40 skies. The solver is compared with trying every move on smaller puzzles. That its answer wins is checked on every call.
- Hints, made-up skies, how many stars a win earns, and that dust in a ring arrives on time.
- All of the page. Tests in Chromium play it by mouse, touch and keys, and read back its words and the canvases' pixels. The numbers and arrows on the chart were only checked by eye.

## The code

In site/src, rules/ has no vars or views, picture/ paints the canvases, session.stet holds the game that's being played, and views/ has the markup.

The page uses Stet's look, icons, dialogs and shortcuts. It leaves out extra/undo, since a game is its list of moves and going back only shortens that. It leaves out toasts, since a message here has to stay while you think, and tooltips, since a finger can't hover.
