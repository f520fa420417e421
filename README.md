# Sauce in the Dining Car

Plate a design in purées and sauces, send it out, and see what's left of it once the train has leaned through its bends. It's a page in Stet, drawn by WebGPU.

    stet run     # serves it at http://127.0.0.1:8080
    stet test

- **Plate** with seven sauces, from a stiff carrot purée to a runny herb oil. Spoon, swoosh, dot, skewer and scoop them, or tip the plate to try a design. Purée dams gravy but soaks it up and slumps, and a warm plate melts butter.
- **Mirror** the plate, and its right half is done to match the left.
- **Send it out** to one of nine tables, on three lines. The delivered plate appears beside the one that left the kitchen, and the passenger gives a star each for a filled order, for 75% of the sauce in place, and for a clean tablecloth.
- **Fill the guest book,** which keeps your best plate for each table. There are 27 stars to earn.
- **Or watch.** The chef plates and serves six specials until you touch the plate or use a control that changes something, and will plate any of them again on request. Opening a sheet or the menu of specials doesn't stop the chef.

On the window sill, the scales show where all the sauce is, the book opens the guest book, and the question mark lists the keys. To plate by keyboard, Tab to the plate: the arrows move the utensil, and Space holds it down. Tip has no utensil, so a gold ring marks the hand's place.

## Sheets and menus

The *sheets* are the ledger, the guest book and the help. The menus are those of lines and of specials.

- A sheet opens at its heading every time. Escape closes it, as does its "Close", and the focus goes back to where it was.
- **Closing a sheet or a menu never uses a utensil,** whether that's by one of its buttons or by a press outside it.
- A double click or tap that closes one does just what a single one does. Its second half is any press within 0.9 seconds and 48 pixels of the first, and reaches nothing that lay beneath. Any other press works as usual.
- The menu of lines is the browser's own, which doesn't say where a line was picked. So for those 0.9 seconds a tap anywhere counts as a second half, and so does a click until the mouse has moved away. This needs a browser that knows CSS's `:open`.

## The mirror

**Mirroring never changes the plate's left half, its middle column or the tablecloth, and one undo brings back exactly the design that it replaced.**

- The button beside Undo and Redo, or M, gives each cell of the plate that's right of the middle just what the cell as far to the left has: the same amount of each sauce, with its butter as melted. What was there goes back to the spoons, and the new half comes from them.
- **A mirror never makes sauce.** If the mirrored plate and the cloth would together hold more than a sauce's 75 ml, none of it is done. A notice names the first such sauce, in place of any other notice, until the player next does more than move the pointer or lift the hand. An arrow key on the plate does clear it. The ticket doesn't cover this, and every unit has to stay on the plate, the spoon or the cloth.
- A mirror that makes a difference is one undo step, and is kept. One that makes none, or is refused, is no step and keeps nothing. A cell that has no butter isn't melted or unmelted, so that's no difference. Holding M down mirrors once.
- Either way it ends a stroke and sends the chef away, as picking another utensil does, and that stroke or special is kept as usual. It does nothing to a dish that has left the kitchen. The utensil, the sauce, the warmth, the table and any chef's mark stay.

## The nine tables

|Table|Line|Passenger|Order (ml)|Wishes|
|-|-|-|-|-|
|1|Meadow|Miss Aldous|carrot 8, pea 5, beet 1||
|2|Meadow|Canon Whitlock|cream 3, oil 2|apart|
|3|Meadow|Mrs. Okafor|beet 5, gravy 6|warmed, no purée|
|4|Coast|Captain Reyes|pea 12, butter 3|warmed|
|5|Coast|Madame Lenoir|pea 8, cream 6|light|
|6|Coast|Doctor Banerjee|carrot 10, oil 12|hot, clean rim|
|7|Alpine|The Countess|carrot 15, gravy 8||
|8|Alpine|Professor Lindqvist|butter 10, gravy 6|no purée|
|9|Alpine|Maestro Bellini|carrot 20, cream 3, gravy 3, oil 3|warmed, apart, clean rim|

- The order's star takes every helping and every wish. *Warmed* is warm or hot. *Apart*: no two of cream, gravy and oil each have more than a trace in the cells that those two share. *Light*: at most 20 ml in all. *Clean rim*: no sauce has more than a trace over 44 cells from the middle. *No purée*: at most a trace of carrot, and of pea. Wishes look only at the plate, as helpings do, since the cloth has a star of its own.
- **The passenger overlooks a *trace*, which is under 1,250 units of one sauce, or a hundredth of a milliliter.** A sauce that's sent with only a trace on the plate counts as not plated. It's in neither average, the bill doesn't list it, and a plate with nothing more earns what a bare one does.
- A trace is still sauce: the ledger, helpings, *Light* and the tablecloth count every unit. An entry that's already in the book keeps its score, even if a trace earned it.
- The slip shows each helping's amount so far, rounded down to a tenth, and ticks each wish while it's met. The bill names whatever was short or unmet on arrival.
- An earned star is solid and an unearned one is hollow, on the bill and in the book. In the browser's forced colors, whatever is earned, met or picked shows by more than its color.
- Where the slip is too tall for the window, it scrolls, and "Send it out" stays in view. It never scrolls sideways.
- "In place" is the lower of two averages: that over all the sauces that were plated, and that over just the ordered ones, if any of those were. The bill says so when the second is a lower whole percentage.
- Changing the line picks its first table, and a special is for its own line's first table.
- After three stars for the player's own dish, "Next plate" moves to the next table that lacks three in the book, if any, going round from 9 to 1. "Fresh plate" and its key never change the table.

## The guest book

**A table's entry never gets worse, and is always the player's own dish, with what it really earned at that table.**

- A dish is entered when it arrives with at least one star and beats any entry there: more stars, or as many and a higher whole percentage. The bill says whether it was.
- A dish that the chef began is never entered, however it's touched up, and even if it's scooped bare. That stays with the dish through undo, redo and reloads, until a fresh plate. The chef has begun once a utensil is down, so a plate that the chef only cleared is the player's.
- The pictures are drawn by the GPU, so a browser that has none shows an entry's stars and percentage alone.
- "Take the order" picks a table and its line, and leaves the plate alone. "Plate it again" also brings back the entry's dish and warmth, as one undo step if that makes a difference. Both first take back a dish that has left the kitchen, and close the book. Undo changes neither the table nor the book.
- The book outlasts a reload. Each tab takes in the others' entries as they're made, and neither loses nor worsens them.
- A damaged entry is left out, with a notice, and costs no other entry, nor the design. The notice goes at the player's next change. The table's row says so, and the damaged text stays, until the table has a new entry.
- If the browser won't store an entry, the page says so, and the entry lasts until a reload. What was stored before stays. The page tries again when the player next earns a star, and the notice stays until that works.

## Keeping the design

The browser keeps one design: every unit of each sauce, in its cell or on its spoon, how far the butter has melted, the plate's warmth, the table, and whether the chef began it. It comes back exactly as it was kept, or not at all, and nothing but the player's own doing replaces it.

- It's kept as it stands when the player ends a stroke that changed it, undoes, redoes, changes it by a mirror, takes a fresh plate, changes the warmth or the line, or sends it out, and when either of the book's buttons changes something. A special that the player asked for is kept once the chef finishes it or is interrupted. A reload in the middle of a stroke or a special brings back what was kept before.
- Time alone keeps nothing, and nor do the plates that the chef makes unasked. Nor does an undo or a redo with no step to take, or picking the warmth or the line that's already picked. With two tabs open, the later change is the one that's kept, and neither tab's plate changes because of the other.
- The page opens on the kept design, in the kitchen, with the chef standing aside and nothing to undo or redo. No time has passed for the sauce. A dish that was riding or delivered comes back as it left the kitchen. The utensil and the sauce that were picked aren't kept.
- A design that was stored before there were tables opens as the player's, at its line's first table.
- If nothing is kept, or the kept design is at table 1 and has no sauce on the plate or the cloth, the page opens on the chef, at table 1. A bare design at any other table opens as it was kept.
- If what's kept can't be read, fails its checksum, or has a sauce that doesn't come to exactly 75 ml, none of it is used. The page opens on the chef, and says that the last design couldn't be brought back.
- If the browser won't store a design, play goes on, and the page says that it won't outlast a reload. What was kept before stays.
- Either notice lies over the scenery, clear of the plate and the controls, and goes once a design is kept. Where the guest book has the same trouble, one notice tells of both.

## Choices where the brief is silent

- Each sauce has its own spoon, which starts with 75 ml. A fresh plate refills the spoons and changes the cloth.
- No utensil serves sauce onto the cloth or takes any off it, but a swoosh or a skewer can push sauce over the rim. A spill may wick or run back over the rim, since it follows the same rules as any sauce: purée at the rim draws some of its liquid back up, and a spill that's heaped higher than the rim can run back. A stain always remains.
- A cell gives way when depth × slope is more than the square of its firmness, plus 300,000 on the cloth, which grips. The slope is the steepest way down its surface. A mixture's firmness is the average of its sauces', in which a liquid counts five times.
- Butter melts on a warm or hot plate, in the kitchen and on the ride. It sets again on a cold plate or the cloth.
- Soaking isn't flowing: purée draws in the liquid beside it even on a level plate. So a design is *at rest* only if no cell gives way, no liquid is next to purée, and no butter is melting or setting.
- A puddle stops spreading once its moves round down to nothing, which is just before its cells hold. So it's never at rest, but it has *settled*: a step of flow, of soaking or of warming changes nothing. Where liquid touches purée, a unit or two may go on soaking in and running out for good.
- "In place" is the share of a sauce that's still in the cells where it was plated, averaged as above. An average is taken before any rounding to a percent, and exactly 75% earns the star. Each sauce's own figure is rounded down, so the bill's total may be a point above the average of the figures under it.
- The order and the cloth are judged as they arrive. A bare plate earns no star for a clean cloth.
- Undo reaches back thirty steps, and brings back the sauce and the plate's warmth, but not the table. A special is a step, and so is a stroke, a mirror, a fresh plate or a change of warmth, if it makes a difference.
- Picking another sauce or utensil in the middle of a stroke ends the stroke.
- While the menu of lines has the focus, a letter picks a line, as in any such menu. So there M is the Meadow Local, and not the mirror.
- In a window under 420 pixels wide, the menu of lines leaves out the word in brackets, so that each name is clear of its arrow.
- The ledger rounds the plate's figure down to a tenth of a milliliter, and the cloth's and the spoon's take up the difference.

## Known limits

- A plate that the chef began stays the chef's when it's scooped bare, and nothing says so until the bill.
- While the menu of lines has the focus, M and C change the table, which undo doesn't bring back.
- If the browser's storage is erased under an open tab, that tab doesn't store its book again, and gives no notice.
- On an upright phone, the ledger's last two columns need a sideways scroll.
- On a phone that's held sideways, the bill's buttons are out of sight until the slip is scrolled.
- With touch at 320 by 568, "Send it out" can lie over the order's last line until the slip is scrolled.
- A very full plate rides slowly. With nearly all of every sauce, a ride of 28 seconds took 72.
- A thumb that rests on the tablecloth stops any other finger from plating.
- The chef works on while the menu of specials is open, and the menu vanishes as the dish is sent out.
- An arrow key clears the notice of a refused mirror, though moving the pointer doesn't.
- The spoon pours on after the left button is let go, for as long as the right one is down.
- In forced colors, the browser's own arrow can cut off the end of a line's name, as in a window of 1000 by 640.

## What's proved

The proofs are about the game's rules. An *action* is one thing that the player tells the game to do, such as to press a utensil down, to mirror or to undo. **That a click, a touch or a key sets off the right action, and no other, is only tested.** So is what the page shows.

Sauce is counted in whole units on a grid of 160 by 160 cells, on the CPU. A tick is a sixtieth of a second. It has four steps of flow, and every sixth tick also has a step of soaking and one of warming. For every dish and every tilt:

- **Every unit of each sauce is on the plate, the spoon or the tablecloth,** whatever the utensils, the chef or the train do. Each unit is counted in the right one of the three (layer.stet).
- **A cell flows only when its depth and slope overcome its stiffness,** by the rule and the figures above. In a step of flow, a cell that holds loses none of any sauce, and a cell only gains from a higher neighbor that gives way (flow.stet).
- **Sauce that holds isn't disturbed by sauce that runs elsewhere.** If nothing within eight cells of a cell gives way, it keeps exactly its sauce for that tick, apart from liquid that soaks in or out. Even beside running sauce, a cell that holds all through a tick loses only liquid, and only if there's purée beside it (physics.stet).
- **A design that's at rest or has settled stays exactly as it is,** on a level plate that neither the player nor the chef is touching (physics.stet, service.stet, game.stet).

And of the sauces:

- A mixture's firmness is the average that's given above, so it's no thinner than its thinnest sauce, and no firmer than its firmest. When part of a mixture is moved, each sauce goes in proportion, to within a unit (dish.stet). That flow always moves sauce in that way is only tested.
- Soaking moves only liquids, and only into the purée beside them (soak.stet).
- Each step of warming melts more of the butter on a warm or hot plate, until it has all melted. On a cold plate or the cloth it sets more, until it has all set (heat.stet).
- Flowing, soaking and melting never change what's on a spoon (physics.stet).
- No utensil takes sauce off the cloth, and only a swoosh or a skewer can put any there (stroke.stet).
- A stroke serves no sauce but the one that's picked, and ends when the utensil is let go (stroke.stet, service.stet).

And of the game:

- Sauce follows the same rules on the ride as in the kitchen, at the warmth that was picked and the line's tilt, with no utensil. A ride that's left alone goes through every tick of its line (service.stet).
- The plate that's kept for comparison is the dish as it was sent out. No action changes a dish on its ride, other than by ending the ride. Taking it back or taking an order gives the dish that was sent, and a fresh plate gives full spoons and a clean cloth (service.stet, game.stet).
- An action that changes the design saves it first, as an undo step, and asking for a special always does. Any other plating or serving action leaves undo and redo alone (game.stet). If a stroke makes its first difference only as it's dragged or held, its undo step is only tested.
- A sauce's three figures in the ledger add up to 75 ml, and each is less than a tenth from the truth. The plate's figure reaches a whole number of milliliters only when the sauce does (status.stet).
- The verdict compares the dish that was sent with the one that arrived, for the table that was picked. Its stars, its wishes and its percentage go by the rules above, with each sauce's share rounded up to a billionth before an average is taken. It lists exactly what was short or unmet (service.stet, verdict.stet, orders.stet).
- **A sauce that has only a trace on the plate is never scored, and never breaks "No purée", "Clean rim" or "Apart".** A plate that's sent with nothing more earns no star for being in place or for a clean cloth (verdict.stet, orders.stet).
- A sauce that was plated scores 100% exactly when none of the plate's cells has less of it than it was sent with (verdict.stet).
- Taking an order picks its table, and changing the line picks that line's first. Plating, mirroring, warming, sending out, taking back, a fresh plate, undo and redo never change the table (service.stet, game.stet, orders.stet). "Plate it again" and "Next plate" can, as below. So can a special, and which table it picks is only tested.
- No action and no tick makes the game's rules panic, wherever the pointer goes, short of the count of ticks overflowing (game.stet).

And of the mirror:

- **Only the plate's right half changes.** The left half, the middle column and the cloth keep every unit and their melt. Unless the mirror is refused, each cell on the right ends up with just what its opposite has (mirror.stet, game.stet).
- It's refused exactly when the mirrored plate and the cloth would hold more than 75 ml of some sauce. It changes nothing if it's refused, if the plate is already symmetrical, or if the dish has left the kitchen (mirror.stet, game.stet).
- **If it changed the design, an undo that comes next brings back exactly the one that it replaced** (game.stet). That this still works after time has passed is only tested.
- It ends a stroke and sends the chef away, and leaves the utensil, the sauce, the warmth and the table as they were (game.stet).

And of the guest book:

- **While the page is open, a table's entry never gets worse.** An entry goes in exactly when it beats the one that's there, if any, and changes no other table's (book.stet).
- **An entry is the player's own dish, with what it really earned.** A dish can be entered exactly when it has arrived with a star and isn't marked as the chef's. The entry has the dish as it was sent, the warmth and the table, and the verdict's stars and percentage (book.stet). A stored entry's score is trusted if its checksum is right.
- Once the chef has done anything, the dish is marked as the chef's, unless it's bare with no utensil down. No action takes the mark off but a fresh plate, "Plate it again", undo or redo (chef.stet, service.stet, game.stet). That undo and redo bring back each design's own mark is only tested.
- "Plate it again" leaves just the entry's dish, warmth and table in the kitchen. If that replaces a different design, it's one undo step (game.stet).
- An entry that's turned into text reads back exactly. Any other text, however damaged, is read without a panic. It gives either no entry or one for that table, with exactly 75 ml of each sauce and no chef's mark (book.stet, layer.stet).
- The page replaces what's stored for a table only when it has an entry that beats the one that it has just read there, or can't read one (guest_book.stet). **That the book outlasts a reload is only tested:** that each dish is offered as it arrives, that the entry is what gets stored, that it's read back, and that two tabs end up with the better one.
- The table for "Next plate" is the one that the rule above gives (book.stet).

And of keeping the design:

- Any design that's turned into text reads back exactly, to the unit, with its melt, warmth, table and any chef's mark. Any other text is read without a panic, and gives either no design or one with exactly 75 ml of each sauce (kept.stet, layer.stet). That the checksum catches other damage is only tested.
- A game that opens on a kept design has just that dish, warmth, table and mark, in the kitchen and with no chef. With no design, or a bare one at table 1, it opens on the chef. Opening keeps nothing (game.stet).
- The game asks for the design to be kept, as it then stands, at each of these (game.stet):
  - a fresh plate, sending it out, or the player's change of warmth or table
  - an undo, a redo, a mirror or a "Plate it again" that changes it
  - taking a dish back by either of the book's buttons
  - the end of a stroke that counts as a change. Which strokes count is only tested.
- It also asks when a special that the player asked for is finished or interrupted, though just what's kept then is only tested. It never asks because time has passed, or because the player only looks or picks up a utensil between strokes and specials (game.stet).
- Nothing writes to the browser's storage but the code that keeps the design and the code that keeps the book, and the book's never writes over the design (app.stet, session.stet, guest_book.stet). **That the design outlasts a reload is only tested:** that the page stores what the game asks it to, and opens on that.

## What's only tested

The proofs say when sauce may not move, and would still hold if it never flowed or soaked. That it does is tested: each sauce starts to flow at its own depth, a puddle settles at the size that theory gives, each liquid soaks into each purée, a dam holds and later fails, butter pools, gravy spills, and purée draws some of a spill back over the rim, but never all.

The proofs take these as given, so they're only tested too: the plate's shape, each sauce's firmness and texture, how firm half-melted butter is, how fast it melts and sets, each line's tilts, and each table's line, helpings and wishes. So are what a utensil does on the plate, what undo brings back other than after a mirror, the chef, the passenger's remarks, and the fact that every table, and each of the first three specials, can earn three stars.

The page's own code isn't proved, and an index or a range there is checked at run time. Its tests read back the order, the bill, the guest book and the ledger, use every utensil, the mirror and both of the book's buttons from the keyboard, and reload after each kind of change, with two tabs, with damaged text and with full storage. They check that nothing is covered or cut off in windows from 568 by 320 up, either way round, where the slip and the book scroll if they're too tall, and test/line_names.mjs checks in Chromium that each line's name fits its menu in those. That "Send it out" stays in view is checked at every table in eight windows. Each of these checks of the layout runs with a mouse and with an emulated touch screen, on which the controls are taller.

That closing a sheet or a menu uses no utensil is only tested, by mouse and by finger, for each of them and over each kind of control. No test can pick a line inside the browser's own menu, so one closes it by moving the focus instead. Tests also open each sheet in five windows, and test/forced_colors.mjs compares pictures of the stars, the ticks and the picked buttons in forced colors. `stet test --scripts` runs both scripts.

Nothing about the picture is proved. site/src/page_tests/picture.tests opens the page on a software GPU, and looks for each sauce, the spoons, each utensil, a stain, the scenery, the tunnel, the wine and olives, both plates, and the book's pictures. It hasn't been run on a real GPU or a real phone.

## The code

It's all in site/src, and reads best in this order.

| | |
|-|-|
| The sauce | sauces, grid, layer, dish |
| What it does by itself | flow, soak, heat, physics |
| What a hand does to it | brush, stroke, mirror |
| The game | railway, orders, verdict, service, game, and the chef's script, recipes and chef |
| What outlasts a reload | kept. The game says when to keep it, and session stores it |
| The guest book | book has its rules, and guest_book keeps it in step with storage |
| The page | app, hand, closing, session, status and views/. CSS lays it out, and measure finds where the GPU should draw |
| The picture | scene/, starting with scene.stet. Shaders draw everything, with no images |

The page uses Stet's look, icons, dialogs, menus, tooltips, shortcuts, data table and undo. It has no toasts: they float over the corner where the slip's buttons are, and go by time or by a click, where a notice has to stay until a design is kept. A refused mirror uses the same notice, since toasts would pile up with each try. It uses `Storage` and not `storage.slot`, which would read every other tab's save and keep spare copies of damaged text. Nor does the book use `storage.records`, in which the later of two tabs' saves wins even if it's the worse.
