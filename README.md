# The Glass Clockwork Safe

A puzzle in a web page. One dial drives a branching train of glass wheels, and each wheel's pin has to cross its slack before it picks up the next. Line up every notch under the golden bar, with as few changes of direction as you can.

- **Turn the dial** by dragging it, with the buttons beside it, or with ← and →.
- **Plan with the forecast.** A dot is a turn that would set a wheel, and a band covers the turns that would leave it still. Point at a turn to preview it, and pick it to make it.
- **Undo is free,** by the click or by the turn. A hint gives the next turn of a best plan.
- **The cabinet** has twelve safes, and its workshop makes 5,000 more. Each has its own address, such as `?safe=orrery` or `?safe=6042`.

It's written in Stet, whose pages are experimental. It has only been tried in Chromium.

    stet run --watch    # serves it at http://127.0.0.1:8080, and needs Node 22.15 or later
    stet test           # some of the tests need Chromium
    stet prove
    stet release        # writes the site to site/dist

## The rules
From SPEC.md:

1. Positions and slack are whole numbers of clicks, and a wheel moves only when a pin pushes it.
2. One long turn gives exactly the same result as its clicks made singly.
3. The bar drops only when every notch is aligned.

Decided here:

- The bar drops on the very click that aligns the last notch, even in the middle of a long turn, and then holds the dial. Otherwise a long turn could pass an opening that single clicks would stop at.
- The first turn isn't a change of direction, and nor is carrying on after a pause. Undo rewinds the attempt, and isn't a turn.
- Wheels have 8, 12 or 16 clicks to a lap. One click of a driver is always one click of its pin.
- Par is the fewest changes that open the safe. Opening it earns one star, coming within two changes of par earns two, and par without a hint earns three. Starting over forgets the hint.
- The browser saves the best result for each safe, and whether the sound is on. It doesn't save an attempt that's under way.
- Any other control stops a long turn where it is.

## What's proved
These hold for every train of wheels, in any call that doesn't overflow a 64-bit number.

- Every click of a pin either takes up slack or moves its wheel. A wheel only moves the way that its pin is going, with the pin against that end of the slot. The numbers are whole because their type is.
- A long turn leaves the wheels and pins just where its single clicks would.
- An attempt is open exactly when every notch is a whole number of laps from the bar. No click or undo changes an open attempt.
- The log of turns, replayed, gives the wheels as they stand. A click adds one to the count of changes if it reverses the last turn, and otherwise adds nothing.
- The forecast's numbers are right: a wheel stays still for just the turns in its band, and is set by just the turns that are found for it. That's about the wheels alone, so it takes no account of the bar ending a turn early.
- Recording a result never worsens the best for that safe or any other.

## What's only tested
- **Par and hints.** The solver is compared with a plain search of every click, on random trains, on all twelve safes and on a sample of the workshop's.
- **That the safes can be opened.** All 5,000 of the workshop's are made, and each is only handed over once the solver has a plan for it. Random fumbling is tried on a sample, and has never jammed one.
- **Everything on the screen,** including that the bar is drawn down when the attempt is open. Page tests read back the wheels, pins, belts, chart and score, and play through the cabinet.
- **Input, stars and saving:** drags, touches, keys, interrupted turns, undoing one click, reloads and two tabs.

The choice of notes is tested, but not how they sound.

## The code
It's all in site/src.

| Files | What they have |
|-|-|
| train, laws, attempt | The clockwork, its laws and their proofs, and one try at a safe |
| forecast, chart, solver, hints | What a turn will do, and the best turns to make |
| safe, showpieces, workshop, choice, progress | The safes, and what's been won |
| layout, outlines, grip, words, music | Geometry, dragging, wording and notes, as plain functions |
| game, keys, sound | The page's state |
| app, case, clockwork, dial, bench, planner, victory, cabinet, treasures, help | The views, each with its own style sheet |

It uses Stet's look, icons, dialogs and shortcuts. It leaves out extra/undo, because the log of turns already is the history, and its claims cover undoing. It leaves out extra/gestures and extra/zoomable, because they pan and zoom, and a dial has to be turned.
