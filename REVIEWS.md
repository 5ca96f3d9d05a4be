# Reviews

## 2027-01-09, at 32fd7d2

Places are in paces from the left edge and the far edge. A raid's seed is the one that `open_with_seed` takes, in site/src/page/looking.tests.

### Bugs

Both are small, and both were seen in Chromium at 1024 by 717, in a raid with seed 1000.

**1. Letting go of the mouse undoes a pause.**

- Input: press `R`. Hold the mouse still at (22, 68) to lead the fox. After two seconds press `P`, and then let go.
- Right answer: the raid stays paused at 4:58, since pausing stops it and the viewer has pressed nothing since. It does stay paused if the mouse was dragged, or if an arrow key was leading.
- What it did: it paused, and ran on as soon as the button came up. Left for five minutes, it showed "Raid lost: out of time".

**2. Choosing a tool while leading the fox spends a use.**

- Input: press `R`. Hold the mouse still at (22, 68) to lead the fox. After two seconds press `2` for Tree, and a second later let go.
- Right answer: three uses are left and nothing is planted, since that press was leading the fox, and the viewer hasn't tapped with Tree. That's what happens if the mouse was dragged.
- What it did: it planted a tree where the fox stood, and left two uses. The tree can't be felled in a raid, and its lookout raised an alarm within six seconds. `3` and `4` each spend a use in the same way.

### For the owner to decide

These may be deliberate, but each can cost a viewer something.

1. **Should a tree that got no lookout call again?** I planted 180 trees at random moments of ordinary play, each in its own copy of the field, and 27 got no lookout from their call. In a raid that still costs a use, and nothing says why.
   - 21 were grown while no bird was feeding, as the ticket allows.
   - 3 were grown while the only feeder was below its safety margin. That's README.md's open question. It matters more after a long chase: lead the fox at the flock for 90 seconds, and a tree can call nobody while 39 birds are feeding.
   - 3 called a bird that was exactly at its margin, which got hungry on the way and turned back. The help says that the bird has "a seed to spare".
2. **Should a raid's first seconds be safe?** The fox is unseen only at the very start. With no input at all, 9 raids of 200 had an alarm within 20 seconds. With seed 5525 it came at 3.7 seconds.
3. **Should refusals pile up over the field?** Each refused tap adds a three-second notice, even if it says the same as the last. At 320 by 568, the second one lies on the field and takes the taps meant for it. Four hide the fox, there and at 844 by 390, while the raid's clock runs.
4. **Should a fox on a fully watched field be left in peace for a while?** README.md names this limit. Clear every bush, fell the seven trees, and plant eight at 16, 48, 80 and 112 across, and 20 and 60 deep. Each now calls a sentry at once, and the idle fox set off 15 alarms in 16 seconds, most of them 0.7 seconds apart.

### What else I tried, and found right

- Four hours of random planting, felling, clearing, rain, leading and raids, with many orders in the corners. In every step I checked the seed count, margins, meals on watch, shared perches, who answered each call, each alarm's line of sight and the feather count. After each raid I checked the viewer's own field. No check failed, and nothing panicked.
- Two hours left alone. The guard kept rotating, and there was a sentry 96% of the time.
- Showers in ten places. They drew the flock, except in three of the corners.
- In Chromium: a double click on Raid, keys and a held mouse under the help, a hidden tab, losing the GPU during a raid, and random clicks and keys. I looked at pictures in three sizes of window.
- Four slips in a scratch copy, with which all 177 claims were still proved: a planted tree never calls, the fox walks at the flock without being led, a raid refuses every tool, and one seed counts as a full crop. README.md now says that those parts are only tested.

I had no real GPU or touch screen.
