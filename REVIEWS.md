# Reviews

## 2027-01-09, at 32fd7d2

Places are in paces from the left edge and the far edge. A raid's seed is the one that `open_with_seed` takes, in site/src/page/looking.tests.

### Bugs

Both are small, and both were seen in Chromium at 1024 by 717, in a raid with seed 1000.

**1. Letting go of the mouse undoes a pause.**

- Input: press `R`. Hold the mouse still at (22, 68) to lead the fox. After two seconds press `P`, and then let go.
- Right answer: the raid stays paused at 4:58, since pausing stops it and the viewer has pressed nothing since. It does stay paused if the mouse was dragged, or if an arrow key was leading.
- What it did: it paused, and ran on as soon as the button came up. Left for five minutes, it showed "Raid lost: out of time".

**2. Choosing a tool while leading the fox spends a use.**

- Input: press `R`. Hold the mouse still at (22, 68) to lead the fox. After two seconds press `2` for Tree, and a second later let go.
- Right answer: three uses are left and nothing is planted, since that press was leading the fox, and the viewer hasn't tapped with Tree. That's what happens if the mouse was dragged.
- What it did: it planted a tree where the fox stood, and left two uses. The tree can't be felled in a raid, and its lookout raised an alarm within six seconds. `3` and `4` each spend a use in the same way.

### For the owner to decide

These may be deliberate, but each can cost a viewer something.

1. **Should a tree that got no lookout call again?** I planted 180 trees at random moments of ordinary play, each in its own copy of the field, and 27 got no lookout from their call. In a raid that still costs a use, and nothing says why.
   - 21 were grown while no bird was feeding, as the ticket allows.
   - 3 were grown while the only feeder was below its safety margin. That's README.md's open question. It matters more after a long chase: lead the fox at the flock for 90 seconds, and a tree can call nobody while 39 birds are feeding.
   - 3 called a bird that was exactly at its margin, which got hungry on the way and turned back. The help says that the bird has "a seed to spare".
2. **Should a raid's first seconds be safe?** The fox is unseen only at the very start. With no input at all, 9 raids of 200 had an alarm within 20 seconds. With seed 5525 it came at 3.7 seconds.
3. **Should refusals pile up over the field?** Each refused tap adds a three-second notice, even if it says the same as the last. At 320 by 568, the second one lies on the field and takes the taps meant for it. Four hide the fox, there and at 844 by 390, while the raid's clock runs.
4. **Should a fox on a fully watched field be left in peace for a while?** README.md names this limit. Clear every bush, fell the seven trees, and plant eight at 16, 48, 80 and 112 across, and 20 and 60 deep. Each now calls a sentry at once, and the idle fox set off 15 alarms in 16 seconds, most of them 0.7 seconds apart.

### What else I tried, and found right

- Four hours of random planting, felling, clearing, rain, leading and raids, with many orders in the corners. In every step I checked the seed count, margins, meals on watch, shared perches, who answered each call, each alarm's line of sight and the feather count. After each raid I checked the viewer's own field. No check failed, and nothing panicked.
- Two hours left alone. The guard kept rotating, and there was a sentry 96% of the time.
- Showers in ten places. They drew the flock, except in three of the corners.
- In Chromium: a double click on Raid, keys and a held mouse under the help, a hidden tab, losing the GPU during a raid, and random clicks and keys. I looked at pictures in three sizes of window.
- Four slips in a scratch copy, with which all 177 claims were still proved: a planted tree never calls, the fox walks at the flock without being led, a raid refuses every tool, and one seed counts as a full crop. README.md now says that those parts are only tested.

I had no real GPU or touch screen.

## 2027-01-09, a second review, at 590626b

The code is the same as above, so those two bugs stand. This one looks at what the first didn't: presses that last as long as a real hand's, a view that's moving, and the built site in Chromium.

### Bugs

**1. In a narrow or zoomed view, an ordinary click sends the fox several paces from where it was clicked.**

- Input: open the page at 700 by 900, or start a raid there. Click the bush at (35, 53), which is at pixel (146, 564). Keep the mouse still, with its button down for 120 ms.
- Right answer: the fox goes into that bush, since a tap leads it to the place that was tapped. It does if the button comes up in the same frame, or at 1280 by 780 when zoomed out.
- What it did: the view slid sideways during the click, and the fox was sent to (31.1, 53). That's outside the bush, at the edge of the gold. Over the same 20 raids in a row, from seed 1000, this click had brought an alarm within seven seconds in 17, and an instant click in 8.

The same bush, in other views:

| Window | Press | The fox was sent to | Paces off |
|-|-|-|-|
| 700 by 900 | mouse, 80 ms | (32.3, 53) | 2.7 |
| 960 by 1000 | mouse, 120 ms | (30, 53) | 5 |
| 1280 by 780, after one `+` | mouse, 120 ms | (29.6, 57.6) | 7.1 |
| 390 by 844 | finger, 100 ms | (35, 53) | 0 |
| 390 by 844 | finger, 350 ms | (30.7, 53) | 4.3 |
| 390 by 844 | finger, 1 s | (20.8, 53) | 14.2 |

**2. On a phone, a drag with two fingers zooms in, and the view then doesn't come back for the fox.**

- Input: open the page at 390 by 844, with a touch screen. Put fingers down at pixels (260, 400) and (340, 400), in that order. Slide both 200 pixels left, 8 in each frame, so that they're always 80 apart. Lift them, and wait. With the Fox tool, two fingers are the only way to look around.
- Right answer: the zoom is unchanged, since nothing was pinched, and the view drifts back for the fox as README.md says. After the same drag with one finger and the Tree tool, it was back within 20 seconds.
- What it did: it zoomed in by about a tenth, and the title's bar went dark. Two minutes later the view hadn't moved, and the fox had taken a feather and been foiled, both off the screen. This window has no zoom buttons to show why.
- A drag of 2 pixels a frame also left it zoomed in, and a drag to the right didn't. At 700 by 900, five wheel steps of 4 pixels in and five back out stopped the view from following too, though the picture looked fully zoomed out.

### For the owner to decide

1. **Should the controls fit a phone with larger text?** With the browser's text at 20 pixels in place of 16, at 320 by 568, a raid's "Uses left", its hint and the help button run off the right side. They do at 390 by 844 with 24 pixels.
2. **Should the fox stop following a mouse whose release was never reported?** I held the left button, pressed the right, and sent no release, as a context menu may cause. The fox then followed the bare pointer to the field's edge. I only simulated the menu, so I don't count this as a bug.

### What else I tried, and found right

- Half an hour on each of six extreme fields, all with 64 bushes. Plants were packed under the flock, along the edges, in one corner or scattered, with from no trees to 16. The seeds always added up, no bird or fox got stuck, no feeder stood outside the field, and nothing panicked.
- A double click or tap on each of the card's buttons, in four windows. The second never worked the tool button that had come back under it.
- Keys after the focused button had gone or been disabled, Caps Lock, the number pad, French digits and the German `?`. The letter keys need a Latin layout.
- Letting go of a lead over the toolbar, a window of 3440 by 1000, and trees on the field's very edges.
- Thirty raids started and left, with memory steady at 18 MB. A raid took 0.1 to 0.2 seconds to start.

I had no real GPU or touch screen, so the fingers were Chromium's simulated ones. The exact places in bug 1 were read from a scratch copy that prints them, and the miss was seen in pictures of the unchanged build.
