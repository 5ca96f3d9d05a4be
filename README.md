# Who Takes the Lookout

Six hundred and forty cockatoos work across a red field. Nobody keeps a roster: a bird with a full crop may fly up to a dead tree, most of all when it can see nobody on duty, and it comes down when it's hungry. The ground that the sentries can see is washed in gold, and birds there keep their heads down. In the red shadows behind the bushes they keep looking up. A day lasts five minutes, and sentries don't see as far at night.

- **Fox.** Tap or drag to lead it, or use the arrow keys. It pounces on any feeder that it reaches, and only ever gets a tail feather. Its ring fills while a bird can see it, and when the ring closes the whole flock goes up. The beads around a sentry show how soon it will come down. Left alone, the fox hunts by itself.
- **Tree** and **Bush.** Tap to plant a lookout or a shadow, and tap it again to remove it.
- **Rain.** A shower brings flowers and seed, and the flock comes for them.

Scroll or pinch to zoom, and press `?` for the keys. It needs a browser with WebGPU, and starts paused if the device asks for reduced motion.

    stet run      # serves it at http://127.0.0.1:8080
    stet prove    # proves the rules
    stet test     # runs the tests, some of them in Chromium

## The rules

These are proved, in site/src/rules. Other code can only change the flock's ledger, or get an alarm, through the functions there.

- **A bird never volunteers below its safety margin.** The ledger accepts a volunteer exactly when it's off duty, its crop is full and at or above its own margin, and the perch is free. No bird stays on duty below its margin, and no two share a perch.
- **A bird can't eat on watch.** From volunteering until standing down, it takes no seed.
- **Every seed eaten leaves the field exactly once.** A meal takes one seed from one patch, adds one to one crop, and changes no other patch or bird. The seeds lying in the field and the seeds eaten always add up to the seeds that have ripened.
- **An alarm needs a clear line of sight.** Given an eye, the fox's place and the bushes, there's an alarm exactly when the fox is within the eye's reach and no point on the line between them is inside a bush.

The rest is only tested:

- That the birds on the field do what the ledger says: that those in the trees are the ones on duty, and that a bird eats from the patch it stands in.
- That the alarm is given the true places of the bird, the fox and the bushes. They're rounded to a sixteenth of a pace.
- That the guard rotates, that most volunteers could see nobody on duty, that feeders relax in sight of a sentry, and that a starving flock recovers and posts a guard.
- The picture and the controls. Tests open the page on a software GPU, and look for the birds, sentries, beads, seeds, trees, bushes, fox, alarm, feathers, rain and night. One checks the gold against the rule for sight on a grid of open spots. It hasn't been run on a real GPU.

## Choices that the brief left open

- Sight is traced along the ground, from the foot of a sentry's tree, and only bushes block it. The fox can hide inside one.
- A feeder with its head up can also spot the fox from close by, and so can one that's bitten. Both need a clear line too.
- A sentry's gold shrinks away for under a second after it leaves. That gold sees nothing.
- Hungry birds peck harder. Otherwise a flock that lost its guard would stay too nervous ever to post another.

## The code

It's all in site/src. Start with world.stet, which steps everything and knows nothing of the page.

- rules/ has the ledger and the lines of sight, in whole numbers.
- life/ has the birds, the fox, the plants and the weather, which run on the CPU.
- art/ has the shaders, and scene.stet draws a frame. There are no images: each shape is cut out of a quad.
- page/ has the camera, the input and the controls.

The page uses Stet's look, icons, dialog, toasts, tooltips, shortcuts, gestures and zoom buttons. It leaves out extra/zoomable's frame, which scales markup and takes every drag, since here the GPU redraws at each zoom and a drag may be leading the fox.
