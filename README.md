# The Glass Clockwork Safe

This is a puzzle in a web page. One dial drives a branching train of glass wheels, and each wheel's pin has to cross its slack before it picks up the next. You open the safe by lining up every notch under the golden bar, with as few changes of direction as you can.

## Run it, and open a safe
The page is written in Stet, whose pages are experimental, and has only been tried in Chromium. To serve it, you need Node 22.15 or later.

    stet run --watch

Go to http://127.0.0.1:8080/?safe=tea_caddy, and press → five times and then ← twice. The bar drops with three stars, and the page says "1 change of direction. It can’t be done in fewer."

You can also drag the dial, or pick a long turn on the forecast. There, a dot is a turn that would set a wheel, and a band covers the turns that would leave it still. Switch on Planning to write turns down and read what they'd do before you run them. The cabinet has twelve safes, and its workshop makes 5,000 more, such as `?safe=6042`.

## The rules
### What must always hold
The first three come from SPEC.md.

1. Positions and slack are whole numbers of clicks, and a wheel moves only when a pin pushes it.
2. One long turn gives exactly the same result as its clicks made singly.
3. The bar drops only when every notch is aligned.
4. No safe can be opened in fewer changes than its par.
5. Once a slip is forgiven, every wheel and pin is just where it was before the slip.
6. Undo only rewinds, and never adds a turn to the log. Like turning by hand and Start over, it leaves the plan's lines as written.
7. What the plan says is what happens. Running it, in one go or with stops, gives the wheels, the count of changes and the opening click that it showed.
8. Writing or editing a plan never moves a wheel or a pin, drops the bar, sounds a note or earns a star. It's free, and isn't a hint.
9. A drag makes just the clicks that the hand made. It goes round the dial as it stood when the hand landed, even if the page is then scrolled.
10. A touch that only stops the page gliding turns nothing and writes nothing.
11. Turning the dial, undoing and the second and a half that a safe takes to open never move the safe, or the control that's in use, wherever the page is scrolled.
12. A safe's name or number gives the same safe in every release, since links and saved bests go by it.

### Turns and stars
- Wheels have 8, 12 or 16 clicks to a lap. One click of a driver is one click of its pin.
- The bar drops on the very click that aligns the last notch, even in the middle of a long turn, and then holds the dial.
- The first turn isn't a change of direction, and nor is carrying on after a pause.
- Par is the fewest changes that open the safe. Opening it earns one star, coming within two changes of par earns two, and par without a hint earns three.
- A hint gives the next turn of a best solution for the real safe. Starting over forgets it, so hints can be read and then copied for three stars.

### Slips
- A slip is a turn of exactly one click that goes back on the turn before it. It goes in the log and counts as a change, even if it opens the safe.
- If the next click goes the earlier way again, both clicks are forgiven. They leave the log, the earlier turn carries on, and the count goes back to what it was. Neither Undo nor Revise brings them back.
- Slips go by the log as it stands, however long the pause and however the clicks were made, so a turn that Undo cuts down to one click is a slip too. Any number can be forgiven.
- A plan's readings allow for slips, and after one, a hint includes the click that would forgive it.

### The plan
- A plan has up to 20 lines, each a direction and 1 to 99 clicks. Lines are never merged. A bad number or a 21st line is refused with the reason, and changes nothing.
- Clicks are typed as digits, with no sign, and keys in that field fire no shortcut. A line follows its field at each key. While the text is bad, the line is as it was before the typing began, and Enter or leaving the field refuses it.
- The plan starts from the wheels as they stand. Each line reads which wheels it would leave set, and the changes so far, which include those already made and are marked when over par. A line that opens the safe says on which click, and later ones are never reached.
- While Planning is on, the forecast and the ghost notches look from the end of the selected line, or from the real wheels if there's none. The forecast only marks a hint while it looks from the real wheels. From where the safe would be open, there's nothing to pick.
- A turn that's picked or typed goes in after the selected line, or else first, and is selected. Editing a line doesn't select it. When the selected line is deleted or has been run, the one before it is selected, if there is one.
- Run plan makes ordinary turns at a long turn's pace. Each click comes off the plan as it's made, so if the run is stopped, the rest stays to be run.
- Revise moves all the log's turns to the front of the plan, as if they'd been undone, so a hint still counts. If they wouldn't fit, it's refused with the reason, and changes nothing.
- Opening the safe or going to another empties the plan, and an open safe can't be planned or revised.
- Planning is off whenever the page loads, and only its switch changes that. Switching it off keeps the lines.

### Presses
- Any other control stops a long turn or a run where it is, and so does editing or selecting a line or going into a field. A press on the forecast only stops it, and picks nothing.
- The first finger on the dial holds it, and the last one on the forecast aims it. A press that the browser takes away makes no further turn.
- Two presses at the same spot within a quarter of a second are a double click. On the forecast, where a spot is a whole column, they count as one press. A slower pair counts as two, so it may stop its own long turn or write two lines.
- If a press removes or disables its control, the rest of that tap or double click does nothing to whatever it lands on.
- The page can't tell a glide from any other scroll. So a finger or a pen that lands on the forecast within a quarter of a second of a scroll picks nothing, even if it was meant to. A mouse never has to wait.

### The layout
- At 1280 by 800, the safe, its forecast and six lines of a plan are in sight together, and a longer plan scrolls.
- An upright phone is an upright window under 544 pixels wide. Nothing scrolls sideways there, and the plan goes below the forecast. While Planning is on, the safe takes at most half the window's height, and stays at the top as the rest scrolls under it.
- On a phone on its side, the whole safe fits, with the forecast beside it.
- If something goes from a scrolled page, it leaves blank room at the foot, until that's scrolled out of sight.
- Once a safe has opened, the page scrolls to the stars if they're out of sight. On a phone their panel may then grow, and push the empty plan down.
- A crossed belt is drawn heavier than an open one, and every belt runs in front of the bar's fingers.

### Addresses and saving
- An address that names no safe shows the first one that hasn't been opened.
- After a move by the page's own links and buttons, Back leads to the safe before, locked again, whatever its address was. Going to the safe that's already on the bench changes nothing, even by Back.
- The browser saves the best result for each safe, and whether the sound is on. It doesn't save an attempt or a plan. A reload or another safe loses the attempt, and so does R or Start over, which can't be undone.
- If any saved best can't be read, the page starts with none, and keeps the old text under `progress.unread`.

## Limits
- A bookmark of the bare address moves on with the player. If you win there, paste in another link and go Back, a page that's loaded afresh shows the next safe.
- A pinch on the forecast picks a turn, and doesn't zoom.
- A quick swipe across the dial can spin it.
- A light high-contrast theme is hard to read.
- The workshop's bests are saved, but never shown. An order is drawn at random, so it may be a safe that's been opened, or the one on the bench.

## What's proved
`stet prove` proves these for every train of wheels, unless a number overflows or a call never ends. They cover the game's rules, and not the page that uses them.

- **The wheels.** Every click of a pin either takes up slack or moves its wheel. A wheel only moves the way that its pin is going, with the pin against that end of the slot.
- **A long turn** ends just where its single clicks would, and only stops early at the first click that lines up every notch.
- **The bar** is down exactly when every notch is aligned, and then no click, turn or undo changes anything.
- **The log,** replayed from the start, gives the wheels as they stand. Reversing the last turn adds a change, unless it forgives a slip, which takes one off. Carrying on adds none.
- **A slip** is forgiven just when the safe is still shut and the next click goes the earlier way, and then leaves no trace. Slips never open a safe in fewer changes than it takes without them.
- **Undo** takes back exactly the last turn or click, in the log and on the wheels, and never opens a safe.
- **Any fumbling can be wiped out** by a long enough clockwise turn.
- **The forecast** has a row for each wheel, with the most slack first. A wheel stays still for just the turns in its band, and just the turns that would set it are found. It doesn't allow for the bar ending a turn early.
- **Stars** follow their rule, given the changes, par and whether there was a hint. A best keeps the fewest changes and the most stars, and touches no other safe's. The first unopened safe is the earliest with no best.
- **A hint counts down** as it's followed, and goes once it's finished, overshot or ignored.
- **A plan** keeps to its limits. A new line goes after the selected one, and is refused just when the plan is full. Changing or deleting a line leaves the others alone.
- **A line's reading** gives the wheels, the count and any opening click that its turn leads to. A run ends each line as it read, wherever it's stopped on the way.
- **Revise** puts the log's turns in front of the lines, and leaves the wheels as they began. It's refused just when the safe is open or the turns wouldn't fit, and then changes nothing.

The compiler also checks that only the dial, its keys, a long turn and a run can sound a note or save a best.

## What's only tested
`stet test` checks the rest. It takes several minutes, and needs Chromium.

- **The safes.** All 5,012 match a digest of what was first published, and the page's own JavaScript is checked against five of them. Each opens at par, a plain search finds no better way, and none can be jammed.
- **Hints** open the safe in the changes that they promise. The solver, slips and the plan's readings are compared with plain models on random inputs.
- **All that the page does is only tested.** That includes which turn a press, a drag or a typed number means, what's drawn and said, that a run makes its clicks, that a hint is remembered, that Undo leaves the plan alone, and that writing a plan moves nothing. It also includes the layouts, holding still, addresses, saving and turning the sound off.

A test's finger can't flick, so real glides were only tried by hand, with emulated touch, and so was a scroll bar that comes or goes. Nothing checks the colors, the timing of animations, or how the notes sound. As it runs, the page checks that each saved best has one to three stars, and that a workshop safe has a solution.

## The code
The code is in site/src, and `stet release` writes the site to site/dist.

| Files | What they have |
|-|-|
| train, laws, gathering, attempt, fairness | The clockwork, one try at a safe, and their proofs |
| forecast, chart, solver, hints | What a turn will do, and the best turns to make |
| plan, readings, promise | The player's plan, what it would do, and the proof that a run does that |
| safe, showpieces, workshop, choice, progress | The safes, and what's been won |
| layout, outlines, grip, words, music | Geometry, dragging, wording and notes |
| game, planning, aiming, winding | The state of the attempt, the plan, the forecast's aim and a long turn |
| address, navigation, bests, sound, scrolling | What the page keeps in step with the browser |
| keys, picking, double_click, strays | What a key or a press means |
| app, case, clockwork, dial, bench, forecast_panel, plan_panel, victory, cabinet, treasures, help | The views, each with its own style sheet. Both phone layouts are in site/phones.css |
| page_tests/ | The tests of the page, with a file for each subject. A .tests file beside a module tests its plain functions |
| testing/ | The tests' helpers, samples and models |

The page uses Stet's look, icons, dialogs, toasts and shortcuts. It leaves out extra/undo, because the log already is the history, and extra/gestures and extra/zoomable, because they pan and zoom, where a dial has to be turned. The plan is a plain list, since extra/data_table sorts rows and extra/sortable moves them, and a plan's lines keep their order.
