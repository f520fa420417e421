# Sauce in the Dining Car

This is a small game about plating food on a moving train. You swoosh purées and dot sauces on a plate, send it out, and see what's left of your design once the train has leaned through its bends. Stiff purée can dam a thin gravy, but it soaks the gravy up and slumps, and a warm plate melts butter. Nine passengers each have an order, and each can give you three stars.

It's a web page that's written in Stet and drawn by WebGPU.

## Running it

Run `stet run` in this folder, and open http://127.0.0.1:8080 in a browser that has WebGPU. The page opens on a chef at work, whom you can watch for as long as you like.

This first plate earns three stars:

1. Click the book on the window sill, and then "Take the order" for table 1, Miss Aldous. Her order is on the slip of paper beside the plate.
2. Click "Fresh plate" on the slip, and then "Spoon" under the plate.
3. Click "Carrot purée". Press on the plate halfway between its middle and its left edge, and hold still until the slip ticks off the carrot. That takes a second or two.
4. Do the same with "Pea purée", in the middle of the plate.
5. Do the same with "Beet gel", halfway between the middle and the right edge.
6. Click "Send it out". The ride takes twenty seconds, and then the slip shows your stars.

To check the program, run `stet prove`, which takes about a minute, and `stet test --scripts`, which needs Chromium and takes about ten.

## What's proved, and what's only tested

**The game's rules are proved,** for every dish, every tilt and every *action*. An action is one thing that the player tells the game to do, such as to press a utensil down, to mirror or to undo. The proofs show that sauce is never made or lost, that it flows only when it's pushed hard enough, and that a stable design stays put. They also cover how a dish is scored, what a mirror changes, when a design is kept, and that an entry in the guest book never gets worse while the page is open. No action and no tick makes the rules panic, wherever the pointer goes, short of the count of ticks overflowing.

**That sauce moves at all is only tested.** The proofs say when it may not move, and would still hold if it never flowed or soaked. They also take the game's figures as given, so these are only tested too: the plate's shape, each sauce's firmness and texture, how firm half-melted butter is, how fast it melts and sets, each line's tilts, and each table's line, helpings and wishes.

**The page is only tested.** That covers what it shows, where its parts lie, that a click, a touch or a key sets off the right action and no other, and that the design and the book outlast a reload. An index or a range in its code is checked at run time. Its tests play it by mouse, by keyboard and on an emulated touch screen, with two tabs, with damaged text and with full storage. Nothing about the picture is proved, and its tests look at pixels that a software GPU draws. It hasn't been run on a real GPU or a real phone.

Each subject below says which of its rules are proved, and in which files of site/src.

## The rules

### Sauce

There are seven sauces, from a stiff carrot purée to a runny herb oil. Each has its own spoon, which starts with 75 ml. Sauce is counted in whole units, 125,000 to the milliliter, on a grid of 160 by 160 cells, on the CPU. A tick is a sixtieth of a second. It has four steps of flow, and every sixth tick also has a step of soaking and one of warming.

These are proved (layer, dish, flow, soak, heat, physics, service and game). The first three are the rules that the brief, SPEC.md, gives.

- **Every unit of each sauce is on the plate, the spoon or the tablecloth,** whatever the utensils, the chef or the train do. Each unit is counted in the right one of the three.
- **A cell flows only when its depth and slope overcome the stiffness of its mixture.** It gives way when depth × slope is more than the square of its firmness, plus 300,000 on the cloth, which grips. The slope is the steepest way down its surface. In a step of flow, a cell that holds loses none of any sauce, and a cell only gains from a higher neighbor that gives way.
- **A stable design stays exactly as it is,** on a level plate that neither the player nor the chef is touching. A design is stable if it's at rest or has settled. It's *at rest* if no cell gives way, no liquid is next to purée, and no butter is melting or setting. It has *settled* if a step of flow, of soaking or of warming changes nothing.
- Sauce that holds isn't disturbed by sauce that runs elsewhere. If nothing within eight cells of a cell gives way, it keeps exactly its sauce for that tick, apart from liquid that soaks in or out. Even beside running sauce, a cell that holds all through a tick loses only liquid, and only if there's purée beside it.
- A mixture's firmness is the average of its sauces', in which a liquid counts five times. So it's no thinner than its thinnest sauce, and no firmer than its firmest.
- Soaking moves only liquids, and only into the purée beside them.
- Each step of warming melts more of the butter on a warm or hot plate, until it has all melted. On a cold plate or the cloth it sets more, until it has all set.
- Flowing, soaking and melting never change what's on a spoon.
- When part of a mixture is moved, each sauce goes in proportion, to within a unit. That flow always moves sauce in that way is only tested.

These are only tested:

- Each sauce starts to flow at its own depth. A puddle stops spreading once its moves round down to nothing, which is just before its cells hold. So it settles, at the size that theory gives, but is never at rest.
- Purée draws in any liquid beside it, even on a level plate, so a dam holds at first and later fails. Where the two touch, a unit or two may go on soaking in and running out for good.
- A spill follows the same rules as any sauce. So purée at the rim draws some of its liquid back up, and a spill that's heaped higher than the rim can run back. A stain always remains.

### The utensils

You can spoon, swoosh, dot, skewer and scoop the sauces, or tip the plate to try a design. A *stroke* is one use of a utensil. These are proved (stroke and service):

- No utensil takes sauce off the cloth, and only a swoosh or a skewer can put any there.
- A stroke serves no sauce but the one that's picked, and ends when the utensil is let go.
- A fresh plate refills the spoons and changes the cloth.

These are only tested, as is what each utensil does on the plate:

- No utensil serves sauce onto the cloth, so a swoosh or a skewer can only push it over the rim.
- Picking another sauce or utensil in the middle of a stroke ends the stroke.
- To plate by keyboard, Tab to the plate. The arrows move the utensil and Space holds it down. Tip has no utensil, so a gold ring marks the hand's place.

### The ride

A dish is sent out to one of nine tables, on three lines. The delivered plate appears beside the one that left the kitchen. These are proved (service, game and orders):

- Sauce follows the same rules on the ride as in the kitchen, at the warmth that was picked and the line's tilt, with no utensil. A ride that's left alone goes through every tick of its line.
- The plate that's kept for comparison is the dish as it was sent out. No action changes a dish on its ride, other than by ending the ride. Taking it back or taking an order gives the dish that was sent.
- Taking an order picks its table and so its line, and leaves a plate in the kitchen alone. Changing the line picks that line's first table.
- Plating, mirroring, warming, sending out, taking back, a fresh plate, undo and redo never change the table.

### The orders and the stars

|Table|Line|Passenger|Order (ml)|Wishes|
|-|-|-|-|-|
|1|Meadow|Miss Aldous|carrot 8, pea 5, beet 1||
|2|Meadow|Canon Whitlock|cream 3, oil 2|apart|
|3|Meadow|Mrs. Okafor|beet 5, gravy 6|warmed, no purée|
|4|Coast|Captain Reyes|pea 12, butter 3|warmed|
|5|Coast|Madame Lenoir|pea 8, cream 6|light|
|6|Coast|Doctor Banerjee|carrot 10, oil 12|hot, clean rim|
|7|Alpine|The Countess|carrot 15, gravy 8||
|8|Alpine|Professor Lindqvist|butter 10, gravy 6|no purée|
|9|Alpine|Maestro Bellini|carrot 20, cream 3, gravy 3, oil 3|warmed, apart, clean rim|

These are proved (verdict, orders and service):

- The passenger compares the dish that was sent with the one that arrived, at the table that was picked. There's a star each for a filled order, for 75% of the sauce in place, and for a clean tablecloth. The order and the cloth are judged as they arrive, and the verdict lists exactly what was short or unmet.
- The order's star takes every helping and every wish. Both look only at the plate, since the cloth has a star of its own.
  - *Warmed* is warm or hot.
  - *Apart* goes pair by pair: no two of cream, gravy and oil each have more than a trace in the cells that those two share.
  - *Light* is at most 20 ml in all.
  - *Clean rim* means that no sauce has more than a trace over 44 cells from the middle.
  - *No purée* is at most a trace of carrot, and of pea.
- **A *trace* is under 1,250 units of one sauce, or a hundredth of a milliliter. It's never scored, and never breaks "No purée", "Clean rim" or "Apart".** A sauce that's sent with only a trace on the plate counts as not plated, so it's in neither average below, and the verdict doesn't list it. But a trace is still sauce, and helpings, *Light*, the tablecloth and the ledger count every unit.
- A plate that's sent bare, or with only traces, earns no star for being in place or for a clean cloth.
- A sauce's share *in place* is how much of it is still in the cells where it was plated. That's 100% exactly when none of the plate's cells has less of it than it was sent with.
- The dish's figure is the lower of two averages of those shares: that over all the sauces that were plated, and that over just the ordered ones, if any of those were. Each share is rounded up to a billionth, an average is taken before any rounding to a percent, and exactly 75% earns the star. Each sauce's own figure is rounded down, so the total may be a point above the average of the figures under it.

The passenger's remarks are only tested, and so is the fact that every table can earn three stars.

### Undo

It's proved that a plating action which changes the sauce, the warmth or the chef's mark first saves them as one undo step, and that asking for a special always does (game). Any other plating or serving action leaves undo and redo alone. So a stroke, a mirror, a fresh plate, a change of warmth and "Plate it again" are each a step if they make a difference. If a stroke makes its first difference only as it's dragged or held, its step is only tested.

Undo reaches back thirty steps, and brings back the sauce, the warmth and the chef's mark. It never changes the guest book. What undo and redo bring back is only tested, other than just after a mirror.

### The mirror

The button beside Undo and Redo, or M, does the plate's right half to match its left. These are proved (mirror and game):

- **Only the plate's right half changes.** Each cell there gets just what the cell as far to the left has: the same amount of each sauce, with its butter as melted. What was there goes back to the spoons, and the new half comes from them. The left half, the middle column and the cloth keep every unit and their melt.
- **A mirror never makes sauce.** It's refused exactly when the mirrored plate and the cloth would together hold more than 75 ml of some sauce, and then names such a sauce.
- It changes nothing if it's refused, if the plate is already symmetrical, or if the dish has left the kitchen. A cell that has no butter isn't melted or unmelted, so that's no difference.
- **If it changed the design, an undo that comes next brings back exactly the one that it replaced.** That this still works after time has passed is only tested.
- Whether or not it changes anything, it ends a stroke and sends the chef away, as picking another utensil does. The utensil, the sauce and the warmth stay.

It's only tested that holding M down mirrors once.

### The chef

The chef plates and serves six specials until you touch the plate or use a control that changes something. Opening a sheet or the menu of specials doesn't stop the chef, who will plate any special again on request. A special is for its own line's first table, and each of the first three can earn three stars. All of that is only tested.

It's proved that once the chef has done anything, the dish is marked as the chef's, unless it's bare with no utensil down (chef, service and game). However the dish is touched up, and even if it's scooped bare, no action takes the mark off but a fresh plate, "Plate it again", undo or redo. It's only tested that a plate which the chef has only cleared is the player's.

### The guest book

The book keeps your best dish for each table, so there are 27 stars to earn. These are proved (book, guest_book and game):

- **An entry is the player's own dish, with what it really earned at that table.** A dish can be entered exactly when it has arrived with a star and isn't marked as the chef's. The entry has the dish as it was sent, the warmth and the table, and the verdict's stars and percentage. A stored entry's score is trusted if its checksum is right, even if a trace earned it.
- **While the page is open, a table's entry never gets worse.** An entry goes in exactly when it beats the one that's there, if any, and changes no other table's. To beat it takes more stars, or as many and a higher whole percentage.
- "Plate it again" leaves just the entry's dish, warmth and table in the kitchen, even if another dish had left it.
- After three stars for the player's own dish, the table for "Next plate" is the next that lacks three in the book, if any, going round from 9 to 1. Otherwise it's the same table.
- An entry that's turned into text reads back exactly. Any other text, however damaged, is read without a panic. It gives either no entry or one for that table, with exactly 75 ml of each sauce and no chef's mark.
- The page replaces what's stored for a table only when it has an entry that beats the one that it has just read there, or can't read one.

These are only tested:

- Each dish is offered to the book as it arrives, and **the book outlasts a reload.** Each tab takes in the others' entries as they're made, and neither loses nor worsens them.
- "Take the order" and "Plate it again" both close the book.
- The pictures are drawn by the GPU, so a browser that has none shows an entry's stars and percentage alone.
- A damaged entry is left out, with a notice, and costs no other entry, nor the design. The table's row says so, and the damaged text stays, until the table has a new entry.
- If the browser won't store an entry, a notice says so, and the entry lasts until a reload. What was stored before stays. The page tries again when the player next earns a star.

### Keeping the design

The browser keeps one *design*: every unit of each sauce, in its cell or on its spoon, how far the butter has melted, the plate's warmth, the table, and the chef's mark. It comes back exactly as it was kept, or not at all, and nothing but the player's own doing replaces it. A dish that's riding or delivered counts as it left the kitchen. The utensil and the sauce that were picked aren't kept.

These are proved (kept, layer, game, app, kept_design and guest_book):

- The game asks for the design to be kept, as it then stands, at each of these:
  - a fresh plate, sending it out, or the player's change of warmth or table
  - an undo, a redo, a mirror or a "Plate it again" that changes it
  - taking a dish back by either of the book's buttons
  - the end of a stroke that changed it. Which strokes count is only tested.
- It also asks when a special that the player asked for is finished or interrupted, though just what's kept then is only tested.
- It never asks because time has passed, or for the plates that the chef makes unasked. Nor does it when, between strokes and specials, the player only looks or picks up a utensil, undoes or redoes with no step to take, picks the warmth or the line that's already picked, or mirrors to no effect.
- Any design that's turned into text reads back exactly. Any other text is read without a panic, and gives either no design or one with exactly 75 ml of each sauce.
- A game that opens on a kept design has just that design, in the kitchen and with no chef. But if nothing is kept, or the design is at table 1 and has no sauce on the plate or the cloth, it opens on the chef. Opening keeps nothing.
- Nothing writes to the browser's storage but the code that keeps the design and the code that keeps the book, and the book's never writes over the design.

These are only tested:

- **The design outlasts a reload:** the page stores what the game asks it to, and opens on that. No time has passed for the sauce, and there's nothing to undo or redo. A reload in the middle of a stroke or a special brings back what was kept before.
- A page that opens on the chef is at table 1.
- With two tabs open, the later change is the one that's kept, and neither tab's plate changes because of the other.
- A stored design that has a line but no table opens as the player's, at that line's first table.
- If what's kept can't be read, fails its checksum, or has a sauce that doesn't come to exactly 75 ml, none of it is used. The page opens on the chef, and a notice says that the last design couldn't be brought back.
- If the browser won't store a design, play goes on, and a notice says that it won't outlast a reload. What was kept before stays.

### The slip, the ledger and the notices

The slip shows the order, then the journey, and then the bill. The ledger shows where all the sauce is.

It's proved that a sauce's three figures in the ledger add up to 75 ml, and that each is less than a tenth from the truth (status). The plate's figure reaches a whole number of milliliters only when the sauce does.

These are only tested:

- The ledger rounds the plate's figure down to a tenth of a milliliter, and the cloth's and the spoon's take up the difference.
- The slip shows each helping's amount so far, rounded down to a tenth, and ticks each wish while it's met.
- The bill shows the verdict, and says whether the dish was entered in the book. It also says when the ordered sauces' average is a lower whole percentage, and so sets the figure.
- An earned star is solid and an unearned one is hollow, on the bill and in the book. In the browser's forced colors, whatever is earned, met or picked shows by more than its color.
- One notice shows at a time. It lies over the scenery, clear of the plate and the controls. Where the design and the guest book have the same trouble, one notice tells of both.
- A refused mirror's notice names the first sauce that there's too little of. It takes the place of any other, until the player next does more than move the pointer or lift the hand.
- The notice of a damaged design or entry goes at the player's next change. That of a design or an entry that wasn't stored stays until storing works.

### Sheets and menus

The *sheets* open from the window sill: the scales are the ledger, the book is the guest book, and the question mark is the help, which lists the keys. The menus are those of lines and of specials. These rules are only tested:

- A sheet opens at its heading every time. Escape closes it, as does its "Close", and the focus goes back to where it was.
- **Closing a sheet or a menu never uses a utensil,** whether that's by one of its buttons or by a press outside it.
- A double click or tap that closes one does just what a single one does. Its second half is any press within 0.9 seconds and 48 pixels of the first, and reaches nothing that lay beneath. Any other press works as usual.
- The menu of lines is the browser's own, which doesn't say where a line was picked. So for those 0.9 seconds a tap anywhere counts as a second half, and so does a click until the mouse has moved away. This needs a browser that knows CSS's `:open`. No test can pick a line inside that menu, so one closes it by moving the focus instead.
- While the menu of lines has the focus, a letter picks a line, as in any such menu. So there M is the Meadow Local, and not the mirror.

### The layout

These are only tested, with a mouse and with an emulated touch screen, on which the controls are taller:

- Nothing is covered or cut off in windows from 568 by 320 up, either way round. The slip and the book scroll if they're too tall.
- The slip never scrolls sideways, and "Send it out" stays in view. The latter is checked at every table in eight windows.
- In a window under 420 pixels wide, the menu of lines leaves out the word in brackets, so that each name is clear of its arrow.

## Known limits

- A plate that the chef began stays the chef's when it's scooped bare, and nothing says so until the bill.
- While the menu of lines has the focus, M and C change the table, which undo doesn't bring back.
- If the browser's storage is erased under an open tab, that tab doesn't store its book again, and gives no notice.
- On an upright phone, the ledger's last two columns need a sideways scroll.
- On a phone that's held sideways, the bill's buttons are out of sight until the slip is scrolled.
- With touch at 320 by 568, "Send it out" can lie over the order's last line until the slip is scrolled.
- A very full plate rides slowly. With nearly all of every sauce, a ride of 28 seconds took 72.
- A thumb that rests on the tablecloth stops any other finger from plating.
- The chef works on while the menu of specials is open, and the menu vanishes as the dish is sent out.
- An arrow key clears the notice of a refused mirror, though moving the pointer doesn't.
- The spoon pours on after the left button is let go, for as long as the right one is down.
- In forced colors, the browser's own arrow can cut off the end of a line's name, as in a window of 1000 by 640.

## The code

It's all in site/src, and reads best in this order.

| | |
|-|-|
| The sauce | sauces, grid, layer, dish |
| What it does by itself | flow, soak, heat, physics |
| What a hand does to it | brush, stroke, mirror |
| The game | railway, orders, verdict, design, service, game, and the chef's script, recipes and chef |
| What outlasts a reload | game says when to keep a design, kept turns it into text, and kept_design stores that |
| The guest book | book has its rules, and guest_book keeps it in step with storage |
| The page | app, session, which runs the frames, hand, closing, notices, status and views/. CSS lays it out |
| The picture | screen finds the GPU, and measure where it should draw. scene/ draws, starting with scene.stet, all by shaders and with no images |

A rule's tests are beside its file, and share helpers.tests. The page's are in page_tests/, with a file for each subject. The two scripts in test/ ask Chromium what a page test can't: whether each line's name fits its menu, and how things look in forced colors.

The page uses Stet's look, icons, dialogs, menus, tooltips, shortcuts, data table and undo. It has no toasts: they float over the corner where the slip's buttons are, and go by time or by a click, where a notice has to stay until a design is kept. A refused mirror uses the same notice, since toasts would pile up with each try. It uses `Storage` and not `storage.slot`, which would read every other tab's save and keep spare copies of damaged text. Nor does the book use `storage.records`, in which the later of two tabs' saves wins even if it's the worse.
