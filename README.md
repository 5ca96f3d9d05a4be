# Who Takes the Lookout

Six hundred and forty cockatoos work across a red field. Nobody keeps a roster: a bird with a full crop may fly up to a dead tree, most of all when it can see nobody on duty, and it comes down when it's hungry. The ground that the sentries can see is washed in gold, and birds there keep their heads down. In the red shadows behind the bushes they keep looking up. A day lasts five minutes, and sentries don't see as far at night.

- **Fox.** Tap or drag to lead it, or use the arrow keys. It pounces on any feeder that it reaches, and only ever gets a tail feather. Its ring fills while a bird can see it, and when the ring closes the whole flock goes up, even in the middle of a pounce. The beads around a sentry show how soon it will come down. Left alone, the fox hunts by itself.
- **Tree** and **Bush.** Tap to plant a lookout or a shadow, and tap it again to remove it. A new tree calls a lookout.
- **Rain.** A shower brings flowers and seed, and the flock comes for them.

A row of stones shows where the field ends.

A press that isn't dragged acts on the place that was under it as it went down, however long it lasts and however the view moves. A wobble of up to 4 pixels, or 10 for a finger, isn't a drag. A dragged press leads the fox to the ground under the pointer, and with any other tool it moves the view. Once the viewer has paused or changed tools during a press, letting go of it does nothing, and only something new that they do can end a pause. A mouse whose release is never reported goes on leading.

The page opens with the fox and its whole ring in view, and a sentry and part of the flock. A narrow window shows only part of the field's width, so it follows the flock as far as it can without losing the fox. If the fox is too far from the flock or the sentries to show them together, it stays with the fox. The viewer can still drag, zoom or aim away from the fox, and the view drifts back for it when it next starts to follow.

Scroll or pinch to zoom. Fingers that end as far apart as they began leave the zoom as it was. **A view that's zoomed in by a tenth or less follows as a zoomed-out one does.** Any closer, and it keeps its zoom and doesn't drift after the flock or back for the fox, though it still follows a fox that's being led.

Zoomed all the way out, the hint and the buttons lie below the field, and cover none of it or of the fox, in any window from 320 by 568 or 844 by 390 upward. Those sizes assume the browser's usual text size. A refused tap says why, in the hint's place, for three seconds. Only the newest refusal shows, a screen reader is told of it, and it never takes a tap. A raid's card covers it.

With a keyboard, Shift and the arrows aim the tool and `E` uses it, and `?` lists the other keys. It needs a browser with WebGPU, and starts paused if the device asks for reduced motion.

    stet run      # serves it at http://127.0.0.1:8080
    stet prove    # proves the rules
    stet test     # runs the tests, some of them in Chromium

## A new tree calls a lookout

When a tree that the viewer planted reaches its full height, 0.7 seconds after planting, it calls the nearest feeder, which flies up at once. It's the same in a raid.

- **A feeder that's below its safety margin is never called.** The tree passes over such a bird for the nearest feeder that's at or above its own margin, and if there's none it calls nobody.
- **Who goes.** A feeder is a bird that's feeding on the ground, head up or down. Nearest is measured along the ground to the tree's foot, however far and whatever bushes are between. Luck plays no part, and the bird goes even if it can see a sentry or its crop isn't full.
- **Once.** No other bird can take the tree before its call, and afterward it gets its lookouts as any tree does. If nobody can go, nobody is called later. Trees that are grown together call in the order that they were planted. One that's felled before it's grown calls nobody, and nor do the opening's seven.
- **The turn** is like any other, and counts in the tallies once the bird lands. So a bird with next to nothing to spare may get hungry on the way and turn back, and the tree doesn't call another.

## Raids

A raid is a short game on a fresh field: carry three feathers home to the den before the third alarm, and within five minutes. **Raid** or `R` starts one, and **Leave** or `L` goes back to the viewer's own field, which has waited as it was.

- **Starting.** The field has the opening's trees, bushes and hour, a sentry posted, and the fox unseen at its den. Each raid's flock has different luck.
- **Stealing.** A bitten bird cries out only if it has a clear line to the fox and a sentry sees the fox too. If it doesn't, it flies off, the rest feed on, the ring empties, and the fox stays there with the feather. It never hunts by itself, and after a missed pounce it only runs.
- **Carrying.** A fox with a feather doesn't pounce. The feather is home within two paces of the den, and a sign points the way while the den is out of view. Any alarm loses the feather that's carried or just bitten, for good.
- **Feeders' sight.** Each feeder that has its head up, within 15 paces of the fox, faintly marks the ground that it sees.
- **Tools.** There are three uses in all, of Tree, Bush and Rain. Nothing can be felled or cleared. A refused tap says why, and costs nothing.
- **Ending.** Within one step an alarm comes first, then a feather's arrival, then the clock. Pausing or opening the help stops the raid. At the end the field stands still, and a card offers another raid or the viewer's own field.

## The rules

The world moves in steps, sixty to the second. These rules are proved of every step, in a raid too, whatever the viewer plants, fells or clears, and wherever the fox is led. The claims are in site/src/rules, site/src/life and site/src/world.stet.

- **A bird never volunteers below its safety margin.** It also needs a full crop, unless a new tree calls it. It's on duty from the moment that it sets off until it drops below its margin or its tree is felled, and no longer. No two birds share a perch.
- **A tree calls once at most, and one bird at most.** A tree that has yet to call does so as it reaches its full height, and until then no bird has it. The nearest feeder that's at or above its margin goes, unless an earlier tree has just taken it, and then the next nearest does. If there's no such feeder, nobody goes. A call changes no other bird, and no seed or crop. The opening's trees never call. That every planted tree starts with a call to make is only tested.
- **A bird can't eat on watch.** It takes no seed while it's on duty. Only a bird that's feeding eats, and it takes at most one seed in a step.
- **Every seed eaten leaves the field exactly once.** A meal moves one seed from the patch that the bird stands in to its crop, and changes no other patch or bird. Nothing but a meal takes a seed or counts one as eaten, and nothing but ripening adds one. The seeds lying in the field and the seeds eaten always add up to the seeds that have ripened.
- **An alarm needs a clear line of sight.** The flock takes fright only when a bird cries out. The fox is then near enough for that bird to see, and no bush is on the line between them. A growing bush counts at the size that it has then.
- **Only three kinds of bird can cry out:** a sentry on its perch, which looks from the foot of its own tree; a feeder that's close by with its head up; and a feeder that has just been bitten. A sentry that has left sees nothing.
- **No bird that's looking misses the fox,** unless it's running away. Every such sentry or feeder sees it, if it's near enough and the line is clear. A bitten bird cries out exactly when it has a clear line and, in a raid, a sentry sees the fox too.
- **A closed ring stops a pounce.** The fox can't bite while its ring is closed, and the ring never stays closed while a bird can see it. That the flock then goes up is only tested.
- **A fox with no bush to hide in never makes for watched ground, if there's any other that it can stand on.** Here, ground is watched if it's within daytime sight of a tree whose bird is on duty as the fox sets off. The fox picks an unwatched spot that's more than ten paces off. If there's none, it picks the spot that's farthest from the nearest of those trees. That it then stops there is only tested.

These are proved of raids, in site/src/life/hunt.stet, raid.stet and game.stet.

- **Every feather that's taken is in exactly one place:** the fox's mouth, the den, or lost. The fox takes one only at the end of a pounce, with an empty mouth. It's home exactly when the fox has it within two paces of the den in a step with no alarm, and it's lost exactly when there's an alarm. Nothing that the viewer does between steps changes the score.
- **The fox never hunts by itself.** It's proved that it pounces only while it's being led, and never with a feather. That it goes where it's led, and otherwise lies still unless it's running away, is only tested.
- **A bite that raises no alarm empties the fox's ring.**
- **A raid ends once, and then nothing about it changes.** It's won just when three feathers are home, and lost to alarms just when there have been three, and never both. Otherwise it ends after 18,000 steps, which is five minutes.
- **A raid never alters the viewer's own field,** from its start until it's left.
- **A raid allows no more than three uses.** Each buys one tree, bush or shower, a refusal costs none, and nothing is felled or cleared. That the three can be spent is only tested.
- **A raid opens with a sentry posted, and with no bird seeing the fox.** That's checked on every start, and a flock that fails is dropped for another, about one time in six. That one is ever found is only tested. It holds for the first moment alone: a fox that's left at its den can be spotted within seconds.

### Where the proofs stop

- They mostly say what may happen, and a flock that never ate or volunteered would keep most of them.
- They take their numbers from the code, and would hold as well with others. A crop holds 12 seeds and is full at 11, and each bird's margin is from 3 to 6. They don't say how fast a crop empties or seeds ripen.
- They go by what a bird is recorded as doing, such as feeding or perching, and not by where its body is.
- For sight and for the fox's choice of spot, places and sizes are rounded to a sixteenth of a pace.
- Some indexes and sums are checked as the page runs, and the proofs say nothing of a step that such a check stops.

These are only tested too:

- That birds do eat and volunteer, that the guard rotates, that most volunteers could see nobody on duty, and that a starving flock recovers and posts a guard.
- That a tree takes 0.7 seconds to grow, and that the bird it calls flies there and lands. Who goes is also checked against a plain model, while a made-up viewer plants among a hungry flock.
- That a field with no planted tree plays as it did before trees called. Five minutes of the opening are compared, step by step, with a fingerprint that was taken then.
- That a feeder relaxes just where it could see a sentry when it last looked.
- That a sentry's body is at the top of its tree, and that a feeder's is on the ground and inside the field.
- That a fox which runs away prefers a short dash away from the flock, and runs to a bush while any stands.
- How far a sentry sees by day, by night and as it settles, how fast the fox's ring fills, and which bird the fox goes for.
- That a raid has the opening's plants and hour and luck of its own, that a feather can be won at all, that a missed pounce only sends the fox running, and that a pause or the help stops the clock. Over eight raids, a made-up player that reads the shadows brings home more than twice the feathers of one that charges.
- That the view keeps the fox, and that the controls and a raid's card are clear of the field, which is tried in thirty sizes of window.
- That a press which isn't dragged acts where it went down, with each tool, while the view is zoomed, resized or following the fox. Random presses in a raid are checked against a plain model of when they end a pause or spend a use.
- That fingers which end as they began leave the zoom alone, and that a barely zoomed view comes back for the fox and keeps it.
- That only the newest refusal shows, for three seconds, and that it's clear of the field and takes no tap in those thirty windows. It's in a live region, but hasn't been heard through a real screen reader.
- The picture and the controls, including pinching, aiming by keys, and that a tap removes the plant that's drawn there. Tests open the page on a software GPU, and look for the birds, sentries, beads, seeds, trees, bushes, fox, alarm, feathers, rain, night, den, signpost and the field's edge. One checks the gold against the rule for sight on a grid of open spots, and another does that for the feeders' marks. Whole raids are played in the page, to each of the three endings. It hasn't been run on a real GPU, a real touch screen or a Mac.

Sight is also checked a second way, by walking each line in floats in every step, while a made-up viewer leads the fox, plants, clears and fells.

### Where the fox runs

After an alarm or a pounce, other than a raid's quiet bite, it runs to a bush. If there's none, it runs to open ground that's at least ten paces off, and more than 28 from every bird on duty, which is as far as they see by day. Either way it prefers a short dash, away from the flock. It chooses as it sets off, and doesn't turn aside if a bush is cleared or another bird goes up.

**There may be no such spot,** since eight sentries that are evenly spaced can see the whole of a bare field. The fox then runs as far from the birds on duty as the field allows, even if that's less than ten paces off. It always gets 14 paces from the nearest, but if that's still on the gold, it's seen there as usual. Alarm can then follow alarm, until a sentry comes down or the viewer plants a bush or fells a tree.

## Choices that the brief left open

- Sight is traced along the ground, and only bushes block it. So a sentry looks from the foot of its tree, and can't see over a bush. The fox can hide inside one.
- A feeder with its head up can also spot the fox from close by, and so can one that's bitten. Both need a clear line too.
- A finger leads the fox after a fifth of a second, in case it's the first of a pinch. If the second finger comes later than that, it stops the fox, but a pause has already ended.
- A press that's leading the fox goes on leading if the viewer pauses and plays again without letting go. Choosing the tool that's already chosen doesn't count as changing tools.
- Hungry birds peck harder. Otherwise a flock that lost its guard would stay too nervous ever to post another.
- A reload starts the field afresh. Nothing that was planted is saved.
- A feeder learns at its next look that its sentry has gone, up to a second and a half later, and may go by the sentries of the step before. Alarms always go by the present sentries.
- A departed sentry's gold shrinks away in under a second, and sees nothing.
- No bird sees a fox while it's running away, even on the gold. Once it has stopped, it can be led and seen as usual.

In a raid:

- It starts running, with the Fox tool and the view zoomed out, even if the viewer's field was paused. Leaving gives back their tool, view and pause. `R` does nothing while a raid is under way, since it's next to `E`.
- A refused tap doesn't end a pause, since that would cost time. Outside a raid it still does, and the help doesn't stop the viewer's own field.
- The card takes the tools' place, so the whole field can be seen as it ended. Its time is the time played.
- The den is drawn only in a raid. It hides nothing from the birds, and a bush that's planted on it can be seen through.
- The feeders' views are joined into one mauve shape with one outline, so a crowd is no brighter than one bird.
- Showers still come by themselves, and cost no use.

## The code

It's all in site/src. Start with world.stet, which steps everything and knows nothing of the page. raid.stet puts a clock, an ending and three uses around a world, and game.stet holds the viewer's own field and any raid.

- rules/ has the ledger, the lines of sight and the search for unwatched ground, in whole numbers.
- life/ has the birds, the fox, the plants and the weather, which run on the CPU, and the claims that tie them to the rules.
- art/ has the shaders, and scene.stet draws a frame. There are no images: each shape is cut out of a quad.
- page/ has the camera, the input and the controls.

The page uses Stet's look, icons, dialog, tooltips, shortcuts, gestures and zoom buttons. It leaves out extra/zoomable's frame, which scales markup and takes every drag, since here the GPU redraws at each zoom and a drag may be leading the fox. A refusal isn't one of widgets/toasts, since those stack, can't be replaced by a newer warning, and take the pointer. A raid's card isn't a dialog, since that would cover the field and keep the page's keys from working.
