# Reviews

## 2027-01-09, at 9623c6d

I drove the built page in Chromium, by mouse, keyboard and emulated touch. It wasn't a real GPU or phone.

These held:

- Twelve random plates of all seven sauces, mirrored and undone, and compared cell for cell with a separate model. Two were rightly refused.
- Holding M, or Enter on Mirror, and pressing keys while a dialog or the menu of specials is open.
- Rides with a whole spoon of one sauce, and with all seven. The ledger's rows came to 75 ml.
- About 1,400 random actions in two tabs, with reloads. Nothing panicked, each stored sauce came to 75 ml, and no entry got worse.
- A browser that allows no storage, and double clicks on the slip's buttons.
- The layout with a mouse, at tables 6 and 9, in some 260 windows from 568 by 320 up.

### Bugs

**1. A double click on a button in the guest book or the ledger puts sauce on the plate, and that design is kept.**

- Input: in a window of 1920 by 1080, take a fresh plate and table 3's order. Tap one dot of beet (28,224 units), send it out, and reload once it's entered. Open the book, and double-click "Plate it again" for table 3.
- Right answer: the entry's dish and nothing else, as a single click gives. README.md says that this button leaves just the entry's dish, and that "Take the order" leaves the plate alone. The player never touched the plate.
- What it did: the plate also had 10 ml of carrot (1,251,153 units), at a table that wishes for no purée, and that was stored as the design. At 1440 by 900 it was 2.8 ml.
- "Take the order" does the same, at all nine tables at 1920 by 1080. Table 3's put 8.7 ml on a bare plate, and after a reload it was still there, with nothing to undo. So does a double tap on table 1's at 390 by 760.
- The ledger's "Close" does it too, at 1920 by 1080 and 1440 by 900. A stroke that had been undone was then lost for good, since Redo was no longer offered.
- None of these happened at 1280 by 800. In a page test at 1920 by 1080, press F, 1 and W, open the book, and `double_click("Take the order at table 7")`. The slip reads "Carrot purée, 4.2 of 15 ml".

**2. On a touch screen about 880 to 975 pixels wide and over 600 tall, the utensils run off the bottom.**

- Input: open the page with a touch screen at 962 by 601, as on a small tablet held sideways, or at 900 by 700. In a page test, call `add_touch_screen()` before `visit`.
- Right answer: every control is in view, as it is with a mouse. README.md covers every window from 568 by 320 up, with nothing cut off.
- What it did: all six utensils' buttons lose 16 of their 38 pixels, through their labels, and the hint is wholly off the screen. That includes "Touch the plate to take over". The page doesn't scroll. At 900 by 700, "Scoop" ends at 716.
- Smaller, and also only with touch: at 962 by 601 the menu of lines reads "Meadow Local (ge…", and table 9's bill is 10 to 20 pixels too wide for the slip in each of eight sideways windows.

**3. On a touch screen of 320 by 568, "Send it out" is cut off at tables 1 and 6.**

- Input: open the page at that size with a touch screen, and take the order at table 1 or 6.
- Right answer: all of the button is in view. README.md says that it stays in view wherever the slip is too tall, and it does with a mouse.
- What it did: the slip's edge hides 12 of its 44 pixels at table 1, and 14 at table 6. What's left can be tapped.

### For the owner to decide

I saw each of these. README.md allows the first two, and is silent on the rest.

- **A bare plate can be the chef's, and nothing says so until the bill.** Ask for "Crater lake", interrupt it, scoop the plate bare and reload. The page opens on an empty plate at table 7, with no chef and no notice. A dish that's made on it is wholly the player's, and isn't entered.
- **M can change the table in place of mirroring.** At table 9, while the menu of lines has the focus, M goes to table 1, and C to table 4. That's kept, and undo never changes the table.
- **A book that's erased under an open tab isn't stored again.** Earn an entry, clear the site's storage from another tab, and send the same dish again. The bill says "The guest book keeps this table's earlier entry", with no notice, though storage has the design and no entry.
- **On an upright phone, the ledger's last two columns need a sideways scroll.** At 320 by 568, "Tablecloth" and "In all" are out of sight, with little to show that they're there.
- **The fullest plate rides slowly.** With nearly all 75 ml of each of the seven sauces mixed on it, the Alpine Spiral's 28 seconds took 72 to work out here, with nothing drawn. A whole spoon of oil took 22.

## 2027-01-09, a second look, at bc01d46

The code is the same as above, so bugs 1 to 3 still stand. I looked at what that review left: the picture, the utensils, undo, the chef, the dialogs and the browser's settings. I drove the built page in Chromium, with a software GPU and emulated touch. It wasn't a real GPU or phone.

These held:

- 520 random strokes, undos, redos, mirrors, rides that were cut short, and reloads, against a separate model of undo. With the clock stopped, so that no sauce could slump, every kept design matched cell for cell. Undo and redo also went exactly thirty steps.
- The first three specials earned three stars when sent at once, and 2 or 10 seconds later. Nearly six minutes of the unasked chef stored nothing.
- The picture on a ride, with a large spill, in the book, after the GPU's process was killed, and on a screen 8,600 pixels wide.
- Coming back by the Back button after another tab's entry, a cancelled touch, turning a phone in the middle of a stroke, and moving the mouse all through a ride.
- The keys with nothing in focus, and a click outside a dialog or the menu of specials, which put no sauce on the plate.

### Bugs

Places are in cells from the middle of the plate.

**4. The scoop leaves a trace that can't be seen, and it costs a star.**

- Input: at table 3, on a fresh, cold plate, tap a dot of butter in the middle. Hold the scoop 3 to the right for five seconds. The plate looks bare, and the butter's spoon reads 75.0 ml. Pick Warm, spoon a whole ring of beet of radius 22, pour 6 ml of gravy in the middle, and send it out two seconds later.
- Right answer: three stars at about 87%, as the same dish earns without the dot. The player took the mistake off the plate, and neither the picture, the spoon nor the slip shows any of it.
- What it did: two stars, with "62% in place, under 75%" and "Butter 12%". Beet and gravy scored 96% and 79% both times. The scoop had left 16 of the dot's 74,234 units, about a ten-thousandth of a milliliter, and they counted as much as all the gravy.
- Good aim doesn't prevent it. A dot that's held for a second, and scooped dead center, leaves 20 units, and the dish scored 61%. A scoop at another spot can clear a trace, but only the ledger's "a drop" says that there is one, and nothing says where.
- With carrot in place of butter, "No purée" stays unmet on a plate that looks bare. Sent out alone at table 1, that plate earned two stars at 100%, was called "Exquisite", and was entered in the book. README.md says that a bare plate earns no star for a clean cloth.

**5. "How to play" opens at its very end, so a phone shows only the list of keys.**

- Input: tap the question mark in a window of 390 by 664, 320 by 568 or 844 by 390.
- Right answer: it opens at its heading and the rules. It's the one place that explains the stars and the dams, and a phone has no keys.
- What it did: it opened scrolled to the bottom, by 720 pixels at 390 by 664. The heading and all five paragraphs were out of sight, and the first line in view was "Gravy 5". The player has to think of scrolling up.
- It does the same with a mouse, wherever the help is taller than the window. At 1366 by 650 it opened 62 pixels down.

**6. In high contrast, every dish shows three stars.**

- Input: turn on forced colors, as Windows does for a contrast theme. I emulated `forced-colors: active`. Tap one dot of beet on a fresh plate, and send it out.
- Right answer: two stars that look earned, and one that doesn't.
- What it did: the bill and the guest book each showed three solid stars of one color. So did the bill for a bare plate, which earns none. Only the label for screen readers had the true count.

**7. An arrow key takes away the notice of a refused mirror.** This one is small.

- Input: spoon 50 ml of carrot onto the left half, and press M. With the focus on the plate, tap the left arrow.
- Right answer: the notice stays. README.md says that it does "until the player next does more than move or lift the hand", and it does when the mouse moves the hand.
- What it did: "There isn't enough carrot purée left to mirror the plate" went at once.

### For the owner to decide

- **A thumb that rests on the tablecloth stops all plating.** At 1024 by 768, touch the screen's left edge, far from the plate, and keep it there. Another finger's stroke on the plate does nothing, with no sign of why. That's an easy way to hold a tablet.
- **Opening the menu of specials doesn't stop the chef.** README.md says that the chef goes on "until you touch something". On a first visit, the open menu vanished after about ten seconds, as the chef sent the dish out.
- **On a phone held sideways, the bill's buttons are out of sight.** At 568 by 320 and 667 by 375, none of "Next plate" shows until the slip is scrolled. The last ticket mended that for "Send it out" alone.
- **The spoon pours on after the left button is let go, if the right one is down.** It gave 8 ml more gravy in two seconds, and stopped when both were up. This browser had no context menu, which may change that.
