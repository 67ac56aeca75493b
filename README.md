# The Glass Clockwork Safe

A puzzle in a web page. One dial drives a branching train of glass wheels, and each wheel's pin has to cross its slack before it picks up the next. Line up every notch under the golden bar, with as few changes of direction as you can.

- **Turn the dial** by dragging it, with the buttons beside it, or with ← and →.
- **Plan with the forecast.** A dot is a turn that would set a wheel, and a band covers the turns that would leave it still. Point at a turn to preview it, and pick it to make it.
- **Undo is free,** by the click or by the turn. A hint gives the next turn of a best plan.
- **The cabinet** has twelve safes, and its workshop makes 5,000 more. Each has its own address, such as `?safe=orrery` or `?safe=6042`.

It's written in Stet, whose pages are experimental. It has only been tried in Chromium.

    stet run --watch    # serves it at http://127.0.0.1:8080, and needs Node 22.15 or later
    stet test           # some of the tests need Chromium
    stet prove
    stet release        # writes the site to site/dist

## Questions for the owner
SPEC.md is silent on each of these, so they're as they were first built.

1. **Should an attempt that's under way be kept?** A reload, Back or another safe loses it, and so does R or Start over, which can't be undone. The log of turns could be saved for each safe.
2. **Should Start over forget a hint?** A player can read the hints, start over and copy them for three stars. The hint could be saved with the safe, but then its third star would be gone for good.
3. **Should the address always name the safe?** Win at the bare address, paste in a friend's link and go Back, and a page that's loaded afresh shows the next safe. Each new link also has to call `game.mark_place()`, and nothing forces that. Naming the safe as the page opens would mend both, but a bookmark would then stay on that safe.
4. **Is a quarter of a second enough for a double click?** On the forecast, a slower one stops a long turn partway, or makes a turn of one click twice. Many systems allow half a second. `double_click_time` could too, but a turn then couldn't be stopped from the same spot in its first eight clicks.
5. **Should the keyboard be able to aim on the forecast?** It can make any turn and undo it, but only a pointer gets the preview, and a long turn in one press.
6. **Should the workshop use its saved bests?** They're never shown, and an order is drawn at random, so it may be a safe that's been opened, or the one on the bench.
7. **Should one damaged best spare the others?** If any can't be read, the page starts with none, and keeps the old text under `progress.unread`. The page never writes such a best itself.

## The rules
From SPEC.md:

1. Positions and slack are whole numbers of clicks, and a wheel moves only when a pin pushes it.
2. One long turn gives exactly the same result as its clicks made singly.
3. The bar drops only when every notch is aligned.

Decided here:

- The bar drops on the very click that aligns the last notch, even in the middle of a long turn, and then holds the dial. Otherwise a long turn could pass an opening that single clicks would stop at.
- The first turn isn't a change of direction, and nor is carrying on after a pause. Undo rewinds the attempt, and isn't a turn.
- Wheels have 8, 12 or 16 clicks to a lap. One click of a driver is always one click of its pin.
- Par is the fewest changes that open the safe. Opening it earns one star, coming within two changes of par earns two, and par without a hint earns three. Starting over forgets the hint.
- The browser saves the best result for each safe, and whether the sound is on. It doesn't save an attempt that's under way.
- Any other control stops a long turn where it is. A press on the forecast only stops it, and makes no new turn. A double click there counts as one press, if its second comes at the same spot within a quarter of a second.
- The first finger on the dial holds it, and the last one on the forecast aims it. A press that the browser takes away makes no further turn.
- If a press makes its control go, as opening a safe or closing a dialog does, the rest of that tap or double click does nothing to what takes its place.
- The page holds still while a safe opens. If the stars are then out of sight, it scrolls to them.
- A safe's name or number always gives the same safe, in every release, since links and saved bests go by it.
- An address that names no safe shows the first one that hasn't been opened. After a move by the page's own links and buttons, Back leads to the safe before, locked again, whatever its address was.

## What's proved
These hold for every train of wheels, in any call that returns, which one that overflows a 64-bit number doesn't. They're about the plain functions that the page calls. That it passes them the right values, and draws their answers, is only tested.

- **The wheels.** Every click of a pin either takes up slack or moves its wheel. A wheel only moves the way that its pin is going, with the pin against that end of the slot. The numbers are whole because their type is.
- **A long turn** leaves the wheels and pins just where its single clicks would. It makes all of its clicks, unless one of them lines up every notch, and then it stops on the first that does.
- **The bar.** An attempt is open exactly when every notch is a whole number of laps from the bar. No click, turn or undo changes an open attempt.
- **The log.** Replayed from the train that the attempt began with, it gives the wheels as they stand. The count of changes starts at zero. A click or a turn that's made adds one if it reverses the last turn, and otherwise adds nothing.
- **Undo** takes back exactly the last click, or the last turn, in the log and on the wheels. It never opens a safe.
- **Fumbling can be wiped out.** After any attempt, a clockwise turn that's longer than all the slack together, and ends more than that far past the dial's start, leaves the wheels as if nothing had come before it. That a safe can be opened from there is only tested.
- **The forecast.** A wheel stays still for just the turns in its band, and is set by just the turns that are found for it. The chart has one row for each wheel, with that wheel's numbers, and the most slack first. That's about the wheels alone, so it takes no account of the bar ending a turn early. How wide the chart is, and which turn a pointer means, are only tested.
- **Stars** follow the rule above, given the changes, par and whether there was a hint. Finding par and remembering the hint are only tested.
- **A recorded best** has the fewer changes and the more stars, of the new result and the best before it. No other safe's best is touched. The first unopened safe is the earliest that has no best.
- **A hint counts down** by the clicks that follow it, and goes once it's been finished, overshot or ignored. That it's good advice is only tested.

## What's only tested
For all twelve safes and all 5,000 of the workshop's:

- **They're the safes that were first published,** by a digest of every wheel. The gate checks that in native code, and that the page's own JavaScript puts the notches in the same places for five of them.
- **Par.** The solver's plan is played and opens the safe, and a plain search of every click finds none with fewer changes.
- **None can be jammed.** Each is opened from the state that a long turn leads to, which the proof above shows that any attempt can reach.

By examples and random inputs:

- **Hints.** From the middle of an attempt, following them opens the safe in the changes promised. The solver is also compared with the plain search on random trains.
- **Everything on the screen.** Page tests read back the wheels, pins, belts, chart and score, and play through the cabinet. They measure the picture to see that the bar's fingers rest on the rims until the last click and then fall into the notches, that notches and pins are seen at their angles, that the door swings clear, and that the safe holds still as it opens in windows of six sizes.
- **Input:** drags, touches, second fingers, lost presses, double clicks, every button and key in the middle of a long turn, and quick presses on each control that then goes.
- **Addresses and saving:** Back and Forward, reloads, two tabs, what a hint costs, and saves that are old, damaged or refused.
- **Sound:** the choice of notes, that none is queued while it's off, and that the page lets go of its audio when it's turned off, here or in another tab.

Nothing checks the colors, the timing of animations, or how the notes sound. Lamps and gold bands are only checked by their classes.

As it runs, the page checks that a best that it reads back has one to three stars, and that the solver has a plan for a safe before the workshop hands it over.

## The code
It's all in site/src.

| Files | What they have |
|-|-|
| train, laws, gathering, attempt | The clockwork, its laws and their proofs, and one try at a safe |
| forecast, chart, solver, hints | What a turn will do, and the best turns to make |
| safe, showpieces, workshop, choice, progress | The safes, and what's been won |
| layout, outlines, grip, words, music | Geometry, dragging, wording and notes, as plain functions |
| game, keys, presses, sound | The page's state |
| app, case, clockwork, dial, bench, planner, victory, cabinet, treasures, help | The views, each with its own style sheet |

It uses Stet's look, icons, dialogs and shortcuts. It leaves out extra/undo, because the log of turns already is the history, and its claims cover undoing. It leaves out extra/gestures and extra/zoomable, because they pan and zoom, and a dial has to be turned.
