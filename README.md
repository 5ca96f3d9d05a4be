# Who Takes the Lookout

This is a world to watch and play with in a browser. It shows how a flock can keep a guard without any schedule. Six hundred and forty cockatoos feed on a red field. A bird with a full crop may fly up to a dead tree, most of all when it can see nobody on duty, and it comes down when it's hungry. The ground that the sentries see is washed in gold. You plant trees and bushes, call rain, and sneak a fox through the shadows.

## Running it

You need Stet, and a browser with WebGPU.

    stet run      # serves the page at http://127.0.0.1:8080
    stet prove    # proves the rules, in a minute or two
    stet test     # runs the tests, many of them in Chromium, in about half an hour

**Try this first.** Open the page, and within twenty seconds press `2` and then `E`. That plants a dead tree beside the fox. A cockatoo flies up to it, its gold spreads over the fox, and the fox's ring fills with red. About four seconds after you planted, the whole flock goes up.

Then press `R` for a raid, or `?` for the help and the other keys.

## What is proved, and what is only tested

It's proved that a bird never volunteers below its safety margin, that it can't eat on watch, that an alarm needs a clear line of sight, and that every seed eaten leaves the field exactly once. So is much of a new tree's call, the fox's escape and a raid's score. **Each list below that is marked "Proved" holds in every step, whatever the viewer does.** The picture, the controls and the rest of the animals' behavior are only tested.

The proofs have these limits:

- They mostly say what may happen, and a flock that never ate or volunteered would keep most of them.
- They take their numbers from the code, and would hold as well with others. They don't say how fast a crop empties or seeds ripen.
- They go by what a bird is recorded as doing, such as feeding or perching. It's only tested that a sentry's body is at the top of its tree, and that a feeder's is on the ground and inside the field.
- They round places and sizes to a sixteenth of a pace, for sight and for the fox's choice of spot.
- They say nothing of a step that's stopped by one of the checks that some indexes and sums get as the page runs.

The tests check sight, a tree's call and random presses against plain models of their own, and they read the picture on a software GPU. The page hasn't been tried on a real GPU, a real touch screen, a Mac or a screen reader.

## The rules

The world moves in steps, sixty to the second, and its rules hold in a raid too unless they say otherwise. Distances are in paces, and a row of stones shows where the field ends. A *feeder* is a bird that's feeding on the ground, with its head up or down. A bird is *on duty* from the moment that it sets off for a tree, and it's a *sentry*, or on watch, once it has landed there.

### Feeding and keeping watch

A crop holds 12 seeds and is full at 11, and each bird's safety margin is from 3 to 6.

Proved:

- A bird never volunteers below its margin, and it needs a full crop unless a new tree calls it. It stays on duty until it drops below its margin or its tree is felled, and no longer. No two birds share a perch.
- A bird takes no seed while it's on duty. Only a feeder eats, and it takes at most one seed in a step.
- A meal moves one seed from the patch that the bird stands in to its crop, and changes no other patch or bird. Nothing but a meal takes a seed or counts one as eaten, and nothing but ripening adds one. The seeds in the field and the seeds eaten always add up to those that have ripened.

Only tested:

- Birds do eat and volunteer, the guard rotates, and most volunteers could see nobody on duty. The beads around a sentry show how soon it will come down.
- A feeder keeps its head down if it could see a sentry when it last looked, and otherwise keeps looking up. So it may learn up to a second and a half late that its sentry has gone, and may go by the sentries of the step before.
- Hungry birds peck harder, so a starving flock recovers and posts a guard.
- A shower brings flowers and seed, and the flock comes for them. Showers also come by themselves.

### A new tree's call

Proved:

- A tree calls once at most, and one bird at most. One that has yet to call does so as it reaches its full height, and until then no bird has it. The opening's seven trees never call.
- The nearest feeder that's at or above its margin goes at once, even if it isn't full or can see a sentry. Nearest is measured along the ground to the tree's foot, however far and whatever bushes are between, and luck plays no part. If there's no such feeder, the tree calls nobody, then or later.
- Trees that are grown together call in the order that they were planted, so a later one gets the nearest bird that's left. A call changes no other bird, and no seed or crop.

Only tested:

- Every planted tree has a call to make, 0.7 seconds after planting, unless it's felled first. Afterward it gets its lookouts as any tree does.
- The called bird flies there, and its turn is like any other, which counts in the tallies once it lands. One with next to nothing to spare may get hungry on the way and turn back.

### Sight and alarms

Sight is traced along the ground, and only bushes block it. So a sentry can't see over a bush, and the fox can hide inside one.

Proved:

- The flock takes fright only when a bird cries out. The fox is then near enough for that bird to see, and no bush is on the line between them. A growing bush counts at the size that it has then.
- Only three kinds of bird can cry out: a sentry, which looks from the foot of its own tree; a feeder that's close by with its head up; and a feeder that has just been bitten. Alarms go by the present sentries, and one that has left sees nothing.
- Every such sentry or feeder sees the fox if it's near enough and the line is clear, unless the fox is running away. A bitten bird cries out exactly when it has a clear line and, in a raid, a sentry sees the fox too.
- The fox can't bite while its ring is closed, and the ring never stays closed while a bird can see it.

Only tested:

- The ring fills while a bird sees the fox. When it closes the whole flock goes up, even in the middle of a pounce.
- A sentry's view widens as it settles, to 28 paces by day and less at night. A day lasts five minutes. A departed sentry's gold shrinks away in under a second.

### The fox

Proved:

- A fox that runs away when there's no bush never makes for watched ground, if there's any other that it can stand on. Here, ground is watched if it's within 28 paces of a tree whose bird is on duty as the fox sets off. The fox picks an unwatched spot that's more than ten paces off. If there's none, it picks the spot that's farthest from the nearest of those trees, however close that is.

Only tested:

- The fox pounces on the nearest feeder that it reaches, and only ever gets a tail feather. If it's left alone outside a raid, it hunts by itself.
- It runs away after an alarm or a pounce, other than a raid's quiet bite, and it runs to a bush while any stands. It prefers a short dash, away from the flock. It chooses as it sets off, and stops there even if a bush is cleared or another bird goes up.
- No bird sees it while it runs, even on the gold. Once it has stopped, it can be led and seen as usual.

Eight evenly spaced sentries can see the whole of a bare field. The fox then gets at least 14 paces from the nearest, but it's still seen. Alarm can follow alarm, until a sentry comes down or the viewer plants a bush or fells a tree.

### Raids

A raid is a short game on a fresh field. The fox has to carry three feathers home to its den before the third alarm, and within five minutes.

Proved:

- A raid never alters the viewer's own field, from its start until it's left.
- Every feather that's taken is in exactly one place: the fox's mouth, the den, or lost. The fox takes one only at the end of a pounce, with an empty mouth. It's home exactly when the fox has it within two paces of the den in a step with no alarm. It's lost, for good, exactly when there's an alarm. Nothing that the viewer does between steps changes the score.
- The fox pounces only while it's being led, and never with a feather. A bite that raises no alarm empties its ring.
- There are no more than three uses. Each buys one tree, bush or shower, a refusal costs none, and nothing is felled or cleared.
- A raid is won just when three feathers are home, and lost to alarms just when there have been three, and never both. Otherwise it ends after 18,000 steps, which is five minutes. Once it has ended, nothing about it changes.

Every start is checked for a posted sentry, and for no bird seeing the fox. About one flock in six fails and is dropped for another, and it's only tested that one is ever found. The check covers the first moment alone, so a fox that's left at its den can be spotted within seconds.

Only tested:

- The field has the opening's trees, bushes and hour, with the fox at its den, and each raid's flock has different luck.
- The fox never hunts by itself. It goes where it's led, and otherwise lies still unless it's running away. After a missed pounce it only runs. After a quiet bite the bird flies off, the rest feed on, and the fox stays there with the feather.
- Within one step an alarm comes first, then a feather's arrival, then the clock.
- The three uses can be spent, and a shower that comes by itself costs none.
- A raid can be won. Over eight raids, a made-up player that reads the shadows brings home more than twice the feathers of one that charges.
- Each feeder that has its head up, within 15 paces of the fox, faintly marks the ground that it sees. The marks join into one mauve shape with one outline, so a crowd is no brighter than one bird.
- The den is drawn only in a raid. It hides nothing from the birds, and a bush that's planted on it can be seen through. A sign points to it while the fox has a feather and the den is out of view.

## The controls

None of this is proved.

**Tools.** With Fox, a tap, a drag or the arrow keys lead the fox. With Tree or Bush, a tap plants one, or removes the one that's drawn there. With Rain, a tap calls a shower. Shift and the arrows aim the tool, and `E` uses it. The letter keys need a Latin layout. The page starts paused if the device asks for reduced motion. Nothing is saved, so a reload starts the field afresh.

**Presses.**

- A press that isn't dragged acts on the place that was under it as it went down, however long it lasts and however the view moves. A wobble of up to 4 pixels, or 10 for a finger, isn't a drag.
- A dragged press leads the fox to the ground under the pointer, and with any other tool it moves the view. A mouse whose release is never reported goes on leading.
- Once the viewer has paused or changed tools during a press, letting go does nothing, and only something new can end the pause. A press that's leading goes on leading if they play again. Choosing the tool that's already chosen isn't a change.
- A finger leads the fox only after a fifth of a second, in case it's the first of a pinch. A second finger that comes later stops the fox, but a pause has already ended.

**Refusals.** A refused tap says why, in the hint's place, for three seconds. Only the newest refusal shows, a screen reader is told of it, and it never takes a tap. A raid's card covers it. A refused tap ends a pause, except in a raid, where that would cost time.

**Starting and leaving a raid.**

- Raid or `R` starts one, running, with the Fox tool and the view zoomed out. `R` does nothing while one is under way, since it's next to `E`.
- A pause or the help stops a raid, though the help doesn't stop the viewer's own field.
- At the end the field stands still, and a card takes the tools' place, so the whole field can be seen. It gives the time played, and offers another raid or the viewer's own field.
- Leave or `L` gives back the viewer's own field, with their tool, view and pause.

**The view.**

- The page opens with the fox and its whole ring in view, and a sentry and part of the flock. A narrow window follows the flock as far as it can without losing the fox, and stays with the fox if it can't show both. The viewer can drag, zoom or aim away, and the view drifts back for the fox when it next starts to follow.
- Scrolling or pinching zooms. Fingers that end as far apart as they began leave the zoom as it was.
- A view that's zoomed in by a tenth or less follows as a zoomed-out one does. A closer one keeps its zoom and doesn't drift after the flock or back for the fox, though it still follows a fox that's being led.
- Zoomed all the way out, the hint, a refusal, the buttons and the card cover none of the field or the fox, in any window from 320 by 568 or 844 by 390 upward. That's tested in thirty windows, and assumes the browser's usual text size.

## The code

It's all in site/src. Start with world.stet, which steps everything and knows nothing of the page. raid.stet puts a clock, an ending and three uses around a world, and game.stet holds the viewer's own field and any raid. Each claim is beside the code that it's about.

- rules/ has the ledger of seeds and turns, the lines of sight and the search for unwatched ground, in whole numbers.
- life/ has the birds, the fox, the plants and the weather, which run on the CPU. hunt.stet says who sees the fox and what comes of a bite, and refuge.stet says where the fox runs.
- art/ has the shaders, and scene.stet draws a frame. There are no images, since each shape is cut out of a quad.
- page/ has the controls. stage.stet holds the game, the tool and the pause, frames.stet runs the loop, and steering.stet moves the camera. press.stet has all the rules of a press, and pointer.stet carries them out. The keys are in arrows.stet and commands.stet, and the refusals' words are in notices.stet.

A rule's tests are in a file that's named for it, such as life/calling.tests, art/gold.tests or page/pressing.tests, and `stet test FILE` runs just those. Their shared helpers are in testing/, apart from those in world.tests, which write a world's private fields. life/fingerprints.tests fails if five minutes of the opening play at all differently.

The page uses Stet's look, icons, dialog, tooltips, shortcuts, gestures and zoom buttons. It leaves out extra/zoomable's frame, which scales markup and takes every drag, since here the GPU redraws at each zoom and a drag may be leading the fox. A refusal isn't one of widgets/toasts, since those stack, can't be replaced by a newer warning, and take the pointer. A raid's card isn't a dialog, since that would cover the field and keep the page's keys from working.
