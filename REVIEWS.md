# Reviews

## 2027-01-09, at 0c0b848
Two bugs, both seen in the built page in Chromium, with emulated touch for a phone. Here +7 is seven clicks clockwise.

### 1. A drag that follows a hint makes clicks that the hand didn't, and can cost a change of direction
**Input.** Open `?safe=writing_case` at 390 by 844, with Planning off. Tap Hint, and scroll to the foot of the page, where the hint and the dial are both in sight. It says to turn 7 clicks clockwise. Put a finger near the top of the dial, slide it steadily clockwise through 113 degrees, which is seven and a half clicks, and lift it.

**Right answer.** A log of +7, with 0 changes. The finger never went back, and changes of direction are what the game scores. The same drag gives just that if the page isn't scrolled again after the hint appears.

**What it did.** On the seventh click the hint went, the safe jumped 48 pixels down under the finger, and the dial spun back. The log was **+7, -3, with 1 change**. The wrong clicks depend on where the finger is:

| Window | Safe | The drag, and where it began | The log |
|-|-|-|-|
| 390 by 844 | Writing Case | +7, from the dial's right | +13 |
| 390 by 844 | Queen's Vault | -25, from its left | -25, +5 |
| 390 by 844, or 390 by 664 | Tea Caddy | +5, from its top | +5, -2, which opens the safe and can't be undone |
| 1280 by 600, with a mouse | Queen's Vault | -25, from its left | -25, +2 |

### 2. The safe jumps as it opens, if the page has been scrolled
**Input.** Open `?safe=queens_vault` at 390 by 844, with Planning off. Scroll down 175 pixels, so that the whole safe and the whole forecast are in sight. Make -25, +13, -10, +8, -4, and then +2, on the forecast or by the dial's button.

**Right answer.** The safe stays where it is while the bar drops. README.md says "The page holds still while a safe opens", and it does if it hasn't been scrolled.

**What it did.** The safe jumped **117 pixels** down in the frame that it opened. From the foot of the page it jumped 216. From there it also jumped 109 on the Lantern, and on the Queen's Vault 228 at 768 by 1024 (227 with Planning on) and 44 at 1280 by 600.

### For the owner to decide
README.md gives each of these as a rule or a limit. I saw each happen.
- **R wipes an attempt at one key,** with no question and no undo. So does a reload.
- **One damaged best hides them all.** With one best's stars edited to 4, the cabinet showed 0 of 36 and gave no notice. The old text is kept, but a player can't get it back.
- **A hint can be kept for three stars.** Follow hints to just short of the opening, then press Revise, Start over and Run plan. The plan does the copying.
- **A slow double click on the forecast cuts a turn short.** With 350 ms between the presses, -25 became -6.

### A claim that says too little
Since slips were forgiven, the claim on `Attempt.undo_click` also allows turning the dial back a click. In a scratch copy where it took +9 to +9, -1 in place of +8, `stet prove` passed, and tests caught it. The committed code is right.

### What I tried, and found nothing in
- The ticket's turns on the Tea Caddy, Orrery, Writing Case and Lantern, and its phone layout.
- 1,859 random steps on the page, on safes of up to five wheels, against a model of my own: turns, slips, Undo, writing, deleting, running and Revise. The wheels, pins, log, readings and stars all agreed, and so did 290 hints, by a plain search.
- The wheels and par of about 1,190 workshop safes in the page, against native code.
- Odd addresses and typed numbers, such as `__proto__`, broken escapes, 30 digits and other scripts' digits. Keys with modifiers, Back, two tabs, and full storage, which gives a notice.
- A 300-turn log with a 20-line plan of 99s, and the safe with the most slack, 7045, in eight windows from 320 pixels wide.

I didn't try another browser, a real phone, an on-screen keyboard or the sound.

## 2027-01-09, a second review, at 2e65680
Three bugs, all seen in the built page in Chromium, with emulated touch. The first two are close to the first review's bug 1, since the page shifts under a finger at its foot. But both also happen with no hint, so check a fix for that bug against them.

### 1. Tapping Undo twice deletes a line of the plan, or turns it round
**Input.** Open `?safe=queens_vault` at 390 by 844, switch on Planning, and write -25, +13, -10, +8, -4, +2. Turn the dial -3, +2. Tap Hint, and scroll to the foot of the page. The hint says to undo or start over. Tap Undo turn near its right end, and a second later tap the same spot again.

**Right answer.** An empty log, and the same six lines. README.md says "Turning by hand, Undo and Start over leave the lines as written". The same taps give just that if Hint isn't tapped.

**What it did.** After the first tap the buttons jumped 70 pixels down, and the second tap **deleted line 6**. The log was left at -3. There's no notice, and no undo for a deleted line.
- Two taps on the middle of Undo click **changed line 6 from +2 to -2**, and undid one click.
- Both happen with 0.6 seconds between the taps, and at 844 by 390. With 0.3 seconds, the plan is safe, but the second tap undoes nothing.
- With no hint, add a seventh line of -5 and make the log -3, +2, -3, +2, -3, +2, -3, which takes two rows. The buttons jumped 32 pixels, and a second tap on the upper right of Undo turn deleted line 7.

### 2. A drag that forgives a slip can add two changes of direction
**Input.** Open `?safe=queens_vault` at 390 by 844, with Planning off and no hint. Make -3, +2, -3, +2, -3, +2, and then slip by -1, which starts a second row of the log. Scroll to the foot of the page, where the dial and the log are both in sight. Put a finger on the dial's right, and slide it steadily clockwise through 112 degrees, which is seven clicks.

**Right answer.** The slip is forgiven, and the log ends in +8, with 5 changes. The same drag gives just that if the page isn't scrolled.

**What it did.** The log was **-3, +2, -3, +2, -3, +2, -3, +9, with 7 changes**, though the finger never went back. Begun at the dial's top, the drag ended the log in +4, and from its left in +7. Both of those times, the safe had jumped 32 pixels.

### 3. A touch that only stops the page scrolling makes a turn
**Input.** Open `?safe=queens_vault` at 390 by 844 or 390 by 664. Flick the page up, by 80 pixels in 80 ms. While it's still gliding, touch the forecast to stop it, and lift the finger.

**Right answer.** The page stops, and that's all. The browser sends no click for such a touch, and on the button beside the dial it turns nothing. The forecast is sliding past, so the touch can't have been aimed at a turn.

**What it did.** The page stopped, and **the dial turned +12**, the turn that was under the finger. With Planning on, a line of +12 went into the plan. It happened in all 15 tries, as +10 in two of them.

### For the owner to decide
- **A pinch on the forecast turns the dial, and doesn't zoom.** Spreading two fingers on the Queen's Vault at 390 by 844 made +18. README.md does say that the last finger aims.
- **A quick swipe straight across the dial can spin it.** At 390 by 844, a swipe up through its middle made -11 in 7 of 24 tries at 20 to 30 pixels a step, and nothing at 12. A player who swipes there to scroll will meet it.
- **Choosing the safe that's on the bench does nothing.** If it's open, it stays open. From `?safe=tea_caddy&x=1`, Back then left it open too, where README.md says "locked again".
- **In a light high-contrast theme,** the page goes white, and the notches' outlines and the forecast's line at 0 are white too.

### What I tried, and found nothing in
- Hints from the middle of 120 attempts on safes of six and seven wheels, followed to the opening, against a plain search of my own. The twelve pars agreed too, and the Sleeping Cat opens at par without waking its two wheels.
- The time to show each workshop safe of six or seven wheels. None was slow.
- Wins in two pages of one tab, with Back between them, from the browser's cache. Both bests were kept. Storage that's blocked gives a notice, and the page works from a subfolder.
- Keys while a dialog is open, a held Enter, where the keys go after a run, Stop, Revise and Delete, and double clicks on Cabinet and How to play.
- The notes that are started by a click, by Undo, by an opening and with the sound off.
- 2,700 random presses and keys with Planning on, mixed with runs, Back and turning the phone. Nothing threw, and nothing scrolled sideways.

I didn't try another browser, a real phone, an on-screen keyboard or a screen reader, and I didn't listen to the sound.
