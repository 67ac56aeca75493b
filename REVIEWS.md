# Reviews

## 2027-01-09, at 0c0b848
Two bugs, both seen in the built page in Chromium, with emulated touch for a phone. Here +7 is seven clicks clockwise.

### 1. A drag that follows a hint makes clicks that the hand didn't, and can cost a change of direction
**Input.** Open `?safe=writing_case` at 390 by 844, with Planning off. Tap Hint, and scroll to the foot of the page, where the hint and the dial are both in sight. It says to turn 7 clicks clockwise. Put a finger near the top of the dial, slide it steadily clockwise through 113 degrees, which is seven and a half clicks, and lift it.

**Right answer.** A log of +7, with 0 changes. The finger never went back, and changes of direction are what the game scores. The same drag gives just that if the page isn't scrolled again after the hint appears.

**What it did.** On the seventh click the hint went, the safe jumped 48 pixels down under the finger, and the dial spun back. The log was **+7, -3, with 1 change**. The wrong clicks depend on where the finger is:

| Window | Safe | The drag, and where it began | The log |
|-|-|-|-|
| 390 by 844 | Writing Case | +7, from the dial's right | +13 |
| 390 by 844 | Queen's Vault | -25, from its left | -25, +5 |
| 390 by 844, or 390 by 664 | Tea Caddy | +5, from its top | +5, -2, which opens the safe and can't be undone |
| 1280 by 600, with a mouse | Queen's Vault | -25, from its left | -25, +2 |

### 2. The safe jumps as it opens, if the page has been scrolled
**Input.** Open `?safe=queens_vault` at 390 by 844, with Planning off. Scroll down 175 pixels, so that the whole safe and the whole forecast are in sight. Make -25, +13, -10, +8, -4, and then +2, on the forecast or by the dial's button.

**Right answer.** The safe stays where it is while the bar drops. README.md says "The page holds still while a safe opens", and it does if it hasn't been scrolled.

**What it did.** The safe jumped **117 pixels** down in the frame that it opened. From the foot of the page it jumped 216. From there it also jumped 109 on the Lantern, and on the Queen's Vault 228 at 768 by 1024 (227 with Planning on) and 44 at 1280 by 600.

### For the owner to decide
README.md gives each of these as a rule or a limit. I saw each happen.
- **R wipes an attempt at one key,** with no question and no undo. So does a reload.
- **One damaged best hides them all.** With one best's stars edited to 4, the cabinet showed 0 of 36 and gave no notice. The old text is kept, but a player can't get it back.
- **A hint can be kept for three stars.** Follow hints to just short of the opening, then press Revise, Start over and Run plan. The plan does the copying.
- **A slow double click on the forecast cuts a turn short.** With 350 ms between the presses, -25 became -6.

### A claim that says too little
Since slips were forgiven, the claim on `Attempt.undo_click` also allows turning the dial back a click. In a scratch copy where it took +9 to +9, -1 in place of +8, `stet prove` passed, and tests caught it. The committed code is right.

### What I tried, and found nothing in
- The ticket's turns on the Tea Caddy, Orrery, Writing Case and Lantern, and its phone layout.
- 1,859 random steps on the page, on safes of up to five wheels, against a model of my own: turns, slips, Undo, writing, deleting, running and Revise. The wheels, pins, log, readings and stars all agreed, and so did 290 hints, by a plain search.
- The wheels and par of about 1,190 workshop safes in the page, against native code.
- Odd addresses and typed numbers, such as `__proto__`, broken escapes, 30 digits and other scripts' digits. Keys with modifiers, Back, two tabs, and full storage, which gives a notice.
- A 300-turn log with a 20-line plan of 99s, and the safe with the most slack, 7045, in eight windows from 320 pixels wide.

I didn't try another browser, a real phone, an on-screen keyboard or the sound.
