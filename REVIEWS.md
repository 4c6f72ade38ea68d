# Reviews

## 2027-01-08, of 72efcbf

I read the rules, the game and the page, and tried these:
- 360 random games on all five banks, half of them with Scoop and Pour, each finished by Watch. The loads always added up at rest, she never stopped without a reason, and she always got home.
- 600 random games that heeded her warnings, with about 1,500 hints. Each hint came true, and nothing was overloaded without a warning.
- In Chromium: 500 random keys, drags and waits, with the ledger adding up in either unit after each. Also double clicks on Set it and Go on, Undo through them, Help in mid-press, pinches, Watch pressed twice, and four sizes of window.

### Bugs

Each was seen on the page, in Chromium at 950 by 520, on a fresh Gravel Pit. Points are the world's, in grains. Each starts from **the first warning**: click (37.7, 29.8) with Dig, and wait until she stops.

**1. Watch can bring the roof down with every prop in hand, if it was interrupted earlier.**
- Input: at the first warning, press Watch. She sets a prop. Press Undo 1.5 seconds after Watch, which brings back the warning and all 5 props. Press Watch again.
- Right: what the first Watch does from that same dig, if it's left to run. She sets a prop, and comes home with "100% of the tunnel standing. Full marks!"
- Seen: she sets no prop, and takes the grain. Four seconds later the tunnel is 43% standing, with 5 props in hand. The verdict is 85%, "Some of the roof came down."
- It needs no Undo, and can come much later. Leave the page alone for 13.5 seconds, so that she has just started by herself, and only then click (37.7, 29.8). Press Watch 20 seconds after that, at the warning, and the figures are the same.

**2. Watch brings the roof down if she has walked far from her warning.**
- Input: at the first warning, click the tent, at (13.5, 30.4), with Dig. Once she's there the advice is "Set a prop before you send her back." Press Watch.
- Right: she props the roof before she takes that grain, as the advice says. She has 5 props, and one is enough. Sent only as far as (21.5, 30.4), she does so, and earns full marks.
- Seen: she walks back and takes the grain, with no stop and no prop. The tunnel is 43% standing, with 5 props in hand, and the verdict is 85%.

**3. A pinch at a warning can change her errand, and rub out the hint.**
- Input: on a touch screen, at the first warning, tap Hint: "She'd dig 15 more grains and get there." With Dig in hand, put one finger on pixel (550, 270), and 0.25 seconds later another on (650, 270). Lift both.
- Right: only the view changes. README.md says that a pinch undoes the press that its first finger began less than 0.3 seconds before. It does with a gap of 0.1 seconds, or with the fingers at (550, 330) and (650, 330).
- Seen: the chalk is gone, and her errand is now where the first finger was, so a new hint reads "She'd dig 54 more grains and stop again." Undo has gained a step too.

### For the owner to decide

These are as README.md or an earlier note says, but could hurt a player.
- **Once she has every fossil, the advice can hide a warning that's still up.** On The Gravel Pit, press Watch, and at "That's every fossil" click (86, 31). She warns. Click (60, 29.5), and once she's there the advice is only "That's every fossil. Now bring her back to camp." Click (86, 31) again, and she takes the grain without stopping. The tunnel goes from 100% to 75% standing, with 2 props in hand. Should the advice to set a prop come first here too?
- **Every click with Dig is one of Undo's 40 steps,** even one that digs nothing. After Next bank and 40 clicks on open ground, the dig before can't be got back.
- **The advice says "ask for a hint" while she's walking away from a warning,** though Hint is disabled until she stops, and stays so when she arrives.

She also gives no warning of running sand: one click at (58, 8) on a fresh Running Sands leaves 83% standing. The owner has already chosen to keep that, and to save nothing over a reload.

## 2027-01-08, of efcb3a0

This one looked where the review above didn't. The code is the same, so that review's three bugs still stand. I tried these:
- 260 games of five sends each, mostly to the walls, the floor, the top and beyond them, with Go on until she got there. She never hung, went round in circles or stopped without a reason.
- 1,500 sends to near a bank's first fossil, after which Watch always reached it. About 60,000 points of open air, on every bank, fresh and finished: a send to any of them digs nothing.
- 862 forecasts for setting or taking back a prop, in digs that Watch had begun. Each trip and each fall was as forecast, and a second click always took back the prop that the first had set.
- The built site in Chromium, on the real clock: a worker that won't load, Sound on, Enter held on a button, keys in Help and after a button is disabled, a drag that ends on the toolbar, and four sizes of phone. With drawing off, digging through running sand slowed it to 12 frames a second at worst. The slowest of five hints for far errands took 2.4 seconds.

### Bugs

**1. The + and − keys don't zoom on a fresh page, or after a click on a button.**
- Input: load the page, open Help and close it, put the mouse over the bank, and press +. It's the same without opening Help. Or zoom in, click Prop, and press −.
- Right: the view zooms. README.md and Help both say that "+ and − zoom", with no condition, and the arrows and the letter keys do work at those times.
- Seen: nothing happens. They only work after an arrow key or a click on the bank, which uses the tool in hand, and they stop again at the next click on a button.

### For the owner to decide

Each was seen on the page.
- **Reading Help, or pointing with the arrow keys, counts as leaving her alone.** Open Help as the page loads, and she starts by herself behind it. Close it a minute and a half later: The Gravel Pit is gone, she has a fossil from Ironstone Ledge, and Undo is disabled. It takes four presses of Next bank to get back to the first bank. Should those put off her start?
- **On a phone that's turned sideways, the notice for a misplaced prop covers the tunnel, and takes the next tap.** At 667 by 375, on The Gravel Pit, follow the first hint, and send her to (52.7, 27.8). At her warning, tap (46, 20) and (46, 21) with Prop, which both miss. Two copies of the notice hide the right half of the tunnel for five seconds. A tap at (45, 29) then does nothing, though it sets a prop once they've gone.
- **Being buried hides a warning.** At 950 by 520, on Running Sands, click pixel (465, 304), and press Go on each of the first four times that she stops. She then stops at a warning while buried, and Hint is offered, but the advice is still "She's buried! Dig her out, or undo." Doing as it says overrules a warning that was never put in words. README.md says both that being buried comes first, and that the page says why she has stopped "at any stage of the dig".
