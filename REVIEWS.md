# Reviews

## 2027-01-09, at 9623c6d

I drove the built page in Chromium, by mouse, keyboard and emulated touch. It wasn't a real GPU or phone.

These held:

- Twelve random plates of all seven sauces, mirrored and undone, and compared cell for cell with a separate model. Two were rightly refused.
- Holding M, or Enter on Mirror, and pressing keys while a dialog or the menu of specials is open.
- Rides with a whole spoon of one sauce, and with all seven. The ledger's rows came to 75 ml.
- About 1,400 random actions in two tabs, with reloads. Nothing panicked, each stored sauce came to 75 ml, and no entry got worse.
- A browser that allows no storage, and double clicks on the slip's buttons.
- The layout with a mouse, at tables 6 and 9, in some 260 windows from 568 by 320 up.

### Bugs

**1. A double click on a button in the guest book or the ledger puts sauce on the plate, and that design is kept.**

- Input: in a window of 1920 by 1080, take a fresh plate and table 3's order. Tap one dot of beet (28,224 units), send it out, and reload once it's entered. Open the book, and double-click "Plate it again" for table 3.
- Right answer: the entry's dish and nothing else, as a single click gives. README.md says that this button leaves just the entry's dish, and that "Take the order" leaves the plate alone. The player never touched the plate.
- What it did: the plate also had 10 ml of carrot (1,251,153 units), at a table that wishes for no purée, and that was stored as the design. At 1440 by 900 it was 2.8 ml.
- "Take the order" does the same, at all nine tables at 1920 by 1080. Table 3's put 8.7 ml on a bare plate, and after a reload it was still there, with nothing to undo. So does a double tap on table 1's at 390 by 760.
- The ledger's "Close" does it too, at 1920 by 1080 and 1440 by 900. A stroke that had been undone was then lost for good, since Redo was no longer offered.
- None of these happened at 1280 by 800. In a page test at 1920 by 1080, press F, 1 and W, open the book, and `double_click("Take the order at table 7")`. The slip reads "Carrot purée, 4.2 of 15 ml".

**2. On a touch screen about 880 to 975 pixels wide and over 600 tall, the utensils run off the bottom.**

- Input: open the page with a touch screen at 962 by 601, as on a small tablet held sideways, or at 900 by 700. In a page test, call `add_touch_screen()` before `visit`.
- Right answer: every control is in view, as it is with a mouse. README.md covers every window from 568 by 320 up, with nothing cut off.
- What it did: all six utensils' buttons lose 16 of their 38 pixels, through their labels, and the hint is wholly off the screen. That includes "Touch the plate to take over". The page doesn't scroll. At 900 by 700, "Scoop" ends at 716.
- Smaller, and also only with touch: at 962 by 601 the menu of lines reads "Meadow Local (ge…", and table 9's bill is 10 to 20 pixels too wide for the slip in each of eight sideways windows.

**3. On a touch screen of 320 by 568, "Send it out" is cut off at tables 1 and 6.**

- Input: open the page at that size with a touch screen, and take the order at table 1 or 6.
- Right answer: all of the button is in view. README.md says that it stays in view wherever the slip is too tall, and it does with a mouse.
- What it did: the slip's edge hides 12 of its 44 pixels at table 1, and 14 at table 6. What's left can be tapped.

### For the owner to decide

I saw each of these. README.md allows the first two, and is silent on the rest.

- **A bare plate can be the chef's, and nothing says so until the bill.** Ask for "Crater lake", interrupt it, scoop the plate bare and reload. The page opens on an empty plate at table 7, with no chef and no notice. A dish that's made on it is wholly the player's, and isn't entered.
- **M can change the table in place of mirroring.** At table 9, while the menu of lines has the focus, M goes to table 1, and C to table 4. That's kept, and undo never changes the table.
- **A book that's erased under an open tab isn't stored again.** Earn an entry, clear the site's storage from another tab, and send the same dish again. The bill says "The guest book keeps this table's earlier entry", with no notice, though storage has the design and no entry.
- **On an upright phone, the ledger's last two columns need a sideways scroll.** At 320 by 568, "Tablecloth" and "In all" are out of sight, with little to show that they're there.
- **The fullest plate rides slowly.** With nearly all 75 ml of each of the seven sauces mixed on it, the Alpine Spiral's 28 seconds took 72 to work out here, with nothing drawn. A whole spoon of oil took 22.
