# Sauce in the Dining Car

Plate a design in purées and sauces, send it out, and see what's left of it once the train has leaned through its bends. It's a page in Stet, drawn by WebGPU.

    stet run     # serves it at http://127.0.0.1:8080
    stet test

- **Plate** with seven sauces, from a stiff carrot purée to a runny herb oil. Spoon, swoosh, dot, skewer and scoop them, or tip the plate to try a design. Purée dams gravy but soaks it up and slumps, and a warm plate melts butter.
- **Send it out** on one of three lines. The delivered plate appears beside the one that left the kitchen, and the passenger gives a star each for a filled order, for 75% of the sauce in place, and for a clean tablecloth.
- **Or watch.** The chef plates and serves six specials until you touch something, and will plate any of them again on request.

The scales on the window sill show where all the sauce is, and the question mark lists the keys.

## Choices where the brief is silent

- Each sauce has its own spoon, which starts with 75 ml. A fresh plate refills the spoons and changes the cloth.
- No utensil serves sauce onto the cloth or takes any off it, but a swoosh or a skewer can push sauce over the rim. A spill follows the same rules as any sauce, so purée at the rim draws some of its liquid back up, and a spill that's heaped higher than the rim can run back.
- A cell gives way when depth × slope is more than the square of its firmness. A mixture's firmness is the average of its sauces', in which a liquid counts five times. The cloth adds some grip.
- Soaking isn't flowing: purée draws in the liquid beside it even on a level plate. So a design is *at rest* only if no cell gives way, no liquid is next to purée, and no butter is melting or setting.
- "In place" is the share of a sauce that's still in the cells where it was plated, averaged over the sauces that were used.

## What's proved

Sauce is counted in whole units on a grid of 160 by 160 cells, on the CPU. For every dish and every tilt:

- **Every unit of each sauce is on the plate, the spoon or the tablecloth,** whatever the utensils, the chef or the train do (layer.stet).
- **A cell flows only when its depth and slope overcome its stiffness.** In a step of flow, a cell that holds loses none of any sauce, and each move is planned downhill to a neighbor (flow.stet).
- **A design that's at rest stays exactly as it is,** on a level plate that nobody is touching (physics.stet, service.stet).
- A mixture is no thinner than its thinnest sauce, and no firmer than its firmest (dish.stet).
- Soaking moves only liquids, and only into cells that have purée (soak.stet).
- Each step of warming melts more of the butter on a warm or hot plate, until it has all melted. It melts none on a cold plate or the cloth (heat.stet).
- Flowing, soaking and melting never panic, and never change what's on a spoon (physics.stet).
- The plate that's kept for comparison is the dish as it was sent out, and no command changes a dish on its ride, other than by ending the ride (service.stet).
- A sauce that was plated scores 100% exactly when none of the plate's cells has less of it than it was sent with (verdict.stet).

## What's only tested

The proofs say when sauce may not move. That it does move is tested: each sauce starts to flow at its own depth, a puddle comes to rest at the size that theory gives, a dam holds and later fails, butter pools, and gravy spills. The utensils, the lines, the stars, undo and the chef are only tested too, and so is the fact that each order can earn three stars.

Nothing about the picture is proved. site/src/app.tests opens the page on a software GPU, and looks for each sauce, the spoons, a stain, the scenery, the tunnel, the wine and olives, and both plates. It hasn't been run on a real GPU or a real phone.

## The code

It's all in site/src, and reads best in this order.

| | |
|-|-|
| The sauce | sauces, grid, layer, dish |
| What it does by itself | flow, soak, heat, physics |
| What a hand does to it | brush, stroke |
| The game | railway, verdict, service, game, and the chef's script, recipes and chef |
| The page | app, session, status and views/. CSS lays it out, and measure finds where the GPU should draw |
| The picture | scene/, starting with scene.stet. Shaders draw everything, with no images |

The page uses Stet's look, icons, dialogs, menus, tooltips, shortcuts, data table and undo. It has no toasts, since the slip beside the plate already carries every message.
