# The Glass Clockwork Safe

A puzzle in a web page. One dial drives a branching train of glass wheels, and each wheel's pin has to cross its slack before it picks up the next. Line up every notch under the golden bar, with as few changes of direction as you can.

- **Turn the dial** by dragging it, with the buttons beside it, or with ← and →.
- **Plan with the forecast.** A dot is a turn that would set a wheel, and a band covers the turns that would leave it still. Point at a turn to preview it, and pick it to make it.
- **Switch on Planning** to write several turns down, read what each would do, change them and then run them.
- **A slip is forgiven.** Go back by one click and then carry on, and it costs nothing.
- **Undo is free,** by the click or by the turn. A hint gives the next turn of a best solution.
- **The cabinet** has twelve safes, and its workshop makes 5,000 more. Each has its own address, such as `?safe=orrery` or `?safe=6042`.

It's written in Stet, whose pages are experimental. It has only been tried in Chromium.

    stet run --watch    # serves it at http://127.0.0.1:8080, and needs Node 22.15 or later
    stet test           # some of the tests need Chromium
    stet prove
    stet release        # writes the site to site/dist

## The rules
### What must always hold
The first three come from SPEC.md.

1. Positions and slack are whole numbers of clicks, and a wheel moves only when a pin pushes it.
2. One long turn gives exactly the same result as its clicks made singly.
3. The bar drops only when every notch is aligned.
4. No safe can be opened in fewer changes than its par.
5. Once a slip is forgiven, every wheel and pin is just where it was before the slip.
6. Undo only rewinds, and never adds a turn to the log. Like turning by hand and Start over, it leaves the plan's lines as written.
7. What the plan says is what happens. Running it, in one go or with stops, gives the wheels, the count of changes and the opening click that it showed.
8. Writing or editing a plan never moves a wheel or a pin, drops the bar, sounds a note or earns a star. It's free, and isn't a hint.
9. A drag makes just the clicks that the hand made. It goes round the dial as it stood when the hand landed, even if the page is then scrolled.
10. A touch that only stops the page gliding turns nothing and writes nothing.
11. Turning the dial, undoing and the second and a half that a safe takes to open never move the safe, or the control that's in use, wherever the page is scrolled.
12. A safe's name or number gives the same safe in every release, since links and saved bests go by it.

### Turns and stars
- Wheels have 8, 12 or 16 clicks to a lap. One click of a driver is one click of its pin.
- The bar drops on the very click that aligns the last notch, even in the middle of a long turn, and then holds the dial.
- The first turn isn't a change of direction, and nor is carrying on after a pause.
- Par is the fewest changes that open the safe. Opening it earns one star, coming within two changes of par earns two, and par without a hint earns three.
- A hint gives the next turn of a best solution for the real safe. Starting over forgets it, so hints can be read and then copied for three stars.

### Slips
- A slip is a turn of exactly one click that goes back on the turn before it. It goes in the log and counts as a change, even if it opens the safe.
- If the next click goes the earlier way again, both clicks are forgiven. They leave the log, the earlier turn carries on, and the count goes back to what it was. Neither Undo nor Revise brings them back.
- Slips go by the log as it stands, however long the pause and however the clicks were made, so a turn that Undo cuts down to one click is a slip too. Any number can be forgiven.
- A plan's readings allow for slips, and after one, a hint includes the click that would forgive it.

### The plan
- A plan has up to 20 lines, each a direction and 1 to 99 clicks. Lines are never merged. A bad number or a 21st line is refused with the reason, and changes nothing.
- Clicks are typed as digits, with no sign, and keys in that field fire no shortcut. A line follows its field at each key. While the text is bad, the line is as it was before the typing began, and Enter or leaving the field refuses it.
- The plan starts from the wheels as they stand. Each line reads which wheels it would leave set, and the changes so far, which include those already made and are marked when over par. A line that opens the safe says on which click, and later ones are never reached.
- While Planning is on, the forecast and the ghost notches look from the end of the selected line, or from the real wheels if there's none. The forecast only marks a hint while it looks from the real wheels. From where the safe would be open, there's nothing to pick.
- A turn that's picked or typed goes in after the selected line, or else first, and is selected. Editing a line doesn't select it. When the selected line is deleted or has been run, the one before it is selected, if there is one.
- Run plan makes ordinary turns at a long turn's pace. Each click comes off the plan as it's made, so if the run is stopped, the rest stays to be run.
- Revise moves all the log's turns to the front of the plan, as if they'd been undone, so a hint still counts. If they wouldn't fit, it's refused with the reason, and changes nothing.
- Opening the safe or going to another empties the plan, and an open safe can't be planned or revised.
- Planning is off whenever the page loads, and only its switch changes that. Switching it off keeps the lines.

### Presses
- Any other control stops a long turn or a run where it is, and so does editing or selecting a line or going into a field. A press on the forecast only stops it, and picks nothing.
- The first finger on the dial holds it, and the last one on the forecast aims it. A press that the browser takes away makes no further turn.
- Two presses at the same spot within a quarter of a second are a double click. On the forecast, where a spot is a whole column, they count as one press. A slower pair counts as two, so it may stop its own long turn or write two lines.
- If a press removes or disables its control, the rest of that tap or double click does nothing to whatever it lands on.
- The page can't tell a glide from any other scroll. So a finger or a pen that lands on the forecast within a quarter of a second of a scroll picks nothing, even if it was meant to. A mouse never has to wait.

### The layout
- At 1280 by 800, the safe, its forecast and six lines of a plan are in sight together, and a longer plan scrolls.
- An upright phone is an upright window under 544 pixels wide. Nothing scrolls sideways there, and the plan goes below the forecast. While Planning is on, the safe takes at most half the window's height, and stays at the top as the rest scrolls under it.
- On a phone on its side, the whole safe fits, with the forecast beside it.
- If something goes from a scrolled page, it leaves blank room at the foot, until that's scrolled out of sight.
- Once a safe has opened, the page scrolls to the stars if they're out of sight. On a phone their panel may then grow, and push the empty plan down.
- A crossed belt is drawn heavier than an open one, and every belt runs in front of the bar's fingers.

### Addresses and saving
- An address that names no safe shows the first one that hasn't been opened.
- After a move by the page's own links and buttons, Back leads to the safe before, locked again, whatever its address was. Going to the safe that's already on the bench changes nothing, even by Back.
- The browser saves the best result for each safe, and whether the sound is on. It doesn't save an attempt or a plan. A reload or another safe loses the attempt, and so does R or Start over, which can't be undone.
- If any saved best can't be read, the page starts with none, and keeps the old text under `progress.unread`.

## Limits
- A bookmark of the bare address moves on with the player. If you win there, paste in another link and go Back, a page that's loaded afresh shows the next safe.
- A pinch on the forecast picks a turn, and doesn't zoom.
- A quick swipe across the dial can spin it.
- A light high-contrast theme is hard to read.
- The workshop's bests are saved, but never shown. An order is drawn at random, so it may be a safe that's been opened, or the one on the bench.

## What's proved
These hold for every train of wheels, unless a number overflows or a call never ends. They cover the game's rules, and not the page that uses them. That a press or a drag makes the clicks that were meant, and that the page shows the right answers, is only tested.

- **The wheels.** Every click of a pin either takes up slack or moves its wheel. A wheel only moves the way that its pin is going, with the pin against that end of the slot. The numbers are whole because their type is.
- **A long turn** leaves the wheels and pins just where its single clicks would. It makes all of its clicks, unless one of them lines up every notch, and then it stops on the first that does.
- **The bar.** An attempt is open exactly when every notch is a whole number of laps from the bar. No click, turn or undo changes an open attempt.
- **The log.** Replayed from the train that the attempt began with, it gives the wheels as they stand. The count of changes starts at zero. Reversing the last turn adds one, unless it forgives a slip, which takes one off. Carrying on adds nothing.
- **A slip** counts as a change, and is forgiven just when the safe is still shut and the next click goes the earlier way. Every wheel and pin, the log and the count are then just as they were before the slip.
- **Slips can't beat par.** Forgiving slips never lets a safe be opened in fewer changes than it would take without forgiving them. That par is that fewest number is only tested.
- **Undo** never opens a safe, or adds a turn to the log. Undo turn takes back exactly the last turn, in the log and on the wheels. Undo click takes just the last click out of the log, and puts every wheel and pin where the shorter log leaves them. That neither changes the plan is only tested.
- **Fumbling can be wiped out.** After any attempt, a long enough clockwise turn leaves the wheels as if nothing had come before it. Both its length and how far it ends past the dial's start must be more than all the slack together. That a safe can be opened from there is only tested.
- **The forecast.** A wheel stays still for just the turns in its band, and every turn on the chart that would set it is found, and no other. Each wheel has its own row, with the most slack first. The forecast doesn't allow for the bar ending a turn early. How wide the chart is, and which turn a pointer means, are only tested.
- **Stars** follow the rule above, given the changes, par and whether there was a hint. Finding par and remembering the hint are only tested.
- **A recorded best** keeps the fewest changes and the most stars that the safe has been opened with. No other safe's best is touched. The first unopened safe is the earliest that has no best.
- **A hint counts down** by the clicks that follow it, and goes once it's been finished, overshot or ignored. That it's good advice is only tested.
- **A plan** has at most 20 lines, each of 1 to 99 clicks. A new line goes after the selected one, and is refused just when the plan is full, which changes nothing. Changing or deleting a line leaves the others alone. Reading a typed number is only tested.
- **A line's reading** gives the wheels and the count of changes that its turn leads to, from the end of the line before. If the turn would open the safe, it names the first click that does, and later lines are never reached. Putting that into words, and marking it over par, are only tested.
- **A run does what the plan read.** Each line ends with the wheels and the count that it read, wherever the run is stopped on the way. That the page makes each click that it takes off the plan is only tested.
- **Revise** puts the log's turns in front of the lines, in order, and leaves the wheels as they began. It's refused just when the safe is open or the turns wouldn't fit, and then changes nothing. That a hint still counts is only tested.

The compiler also checks that only the dial, its keys, a long turn and a run can sound a note or save a best. That writing a plan starts none of those, and moves no wheel, is only tested.

## What's only tested
For all twelve safes and all 5,000 of the workshop's:

- **They're the safes that were first published,** by a digest of every wheel. The gate checks that in native code, and that the page's own JavaScript puts the notches in the same places for five of them.
- **Par.** The solver's solution is played and opens the safe, and a plain search of every click finds none with fewer changes.
- **None can be jammed.** Each is opened from the state that a long turn leads to, which the proof above shows that any attempt can reach.

By examples and random inputs:

- **Hints.** From the middle of an attempt, following them opens the safe in the changes promised. The solver is also compared with the plain search on random trains.
- **Slips.** A second plain search, which makes slips and forgives them, gives the same par for the twelve safes and a sample of the workshop's, and the same total as a hint just after a slip. Page tests slip by the keys and the buttons, with Undo, the forecast and a plan.
- **The plan.** Its readings are compared with a plain model on random trains, and runs are stopped at every click. Page tests write, change, run and revise plans by mouse, finger and keyboard, and use every control in the middle of a run. They measure what's in sight at 1280 by 800, and on phones either way up, and that an upright phone's pinned safe hides neither the focus nor the stars.
- **Everything on the screen.** Page tests read back the wheels, pins, belts, chart and score, and play through the cabinet. They measure the picture to see that the bar's fingers rest on the rims until the last click and then fall into the notches, that notches and pins are seen at their angles, that the door swings clear, and that the safe holds still as it opens in windows of six sizes.
- **Input:** drags, touches, second fingers, lost presses, double clicks, every button and key in the middle of a long turn, and quick presses on each control that then goes.
- **Holding still.** A finger or a mouse that goes to fixed places drags the dial, taps Undo twice and opens the safe on a scrolled page. In eight windows, with and without a plan, random turns, Undos and hints must leave the safe and the controls just where they were.
- **Glides.** A test's finger can't flick, so the tests scroll in small steps and then touch. Real flicks were only tried by hand, with emulated touch, and so was a scroll bar that comes or goes.
- **Addresses and saving:** Back and Forward, reloads, two tabs, what a hint costs, and saves that are old, damaged or refused.
- **Sound:** the choice of notes, that none is queued while it's off, and that the page lets go of its audio when it's turned off, here or in another tab.

Nothing checks the colors, the timing of animations, or how the notes sound. Lamps, gold bands and the weight of a crossed belt are only checked by their classes.

As it runs, the page checks that a best that it reads back has one to three stars, and that the solver has a solution for a safe before the workshop hands it over.

## The code
It's all in site/src.

| Files | What they have |
|-|-|
| train, laws, gathering, attempt, fairness | The clockwork, its laws and their proofs, and one try at a safe |
| forecast, chart, solver, hints | What a turn will do, and the best turns to make |
| plan, readings, promise | The player's plan, what it would do, and the proof that a run does that |
| safe, showpieces, workshop, choice, progress | The safes, and what's been won |
| layout, outlines, grip, words, music | Geometry, dragging, wording and notes, as plain functions |
| address, navigation, bests, game, planning, aiming, winding, keys, picking, double_click, strays, scrolling, sound | The page's state |
| app, case, clockwork, dial, bench, forecast_panel, plan_panel, victory, cabinet, treasures, help | The views, each with its own style sheet |

It uses Stet's look, icons, dialogs, toasts and shortcuts. It leaves out extra/undo, because the log of turns already is the history, and its claims cover undoing. It leaves out extra/gestures and extra/zoomable, because they pan and zoom, and a dial has to be turned. The plan is a plain list: extra/data_table sorts and filters, where a plan's order is its meaning, and extra/sortable moves rows, where lines are only put in and deleted.
