// A sheet that explains what the viewer is looking at.
import widgets/dialog
import widgets/shortcuts
import ./commands

pub view Help() {
  <dialog.Dialog class="help" aria-label="How it works" on.close={commands.set_help(false)}>
    // Otherwise the button at the foot takes the focus, and scrolls the rest out of sight.
    <h2 tabindex="-1" autofocus>"How it works"</h2>
    <p>
      "Nobody keeps a roster. A cockatoo with a full crop may fly up to a dead tree, most of all when it can see nobody on duty. It can't eat up there. The beads around it are the seeds that it can spare, and when they're gone it comes down."
    </p>
    <p>
      "A new tree calls a lookout. As soon as it's grown, the nearest feeder with a seed to spare flies up to it, full or not."
    </p>
    <p>
      "Gold ground is in a sentry's sight, and birds there keep their heads down. In the red shadows they keep looking up."
    </p>
    <p>
      "The fox is after a tail feather. Its ring fills while any bird can see it, and the alarm goes up when the ring closes. Hide in the bushes, and wait for a change of guard. Left alone, it hunts by itself."
    </p>
    <h3>"Raids"</h3>
    <p>
      "A raid is a short game on a fresh field, while yours waits. Carry three feathers home to the den, one at a time, before the third alarm and within five minutes. The fox won't hunt by itself."
    </p>
    <p>
      "Bite where no sentry can see the fox, and the bird won't cry out. Any alarm loses the feather that the fox has. Near the fox, faint mauve ground is in sight of a feeder that has its head up."
    </p>
    <p>
      "You have three uses of Tree, Bush and Rain in all, and can't fell or clear anything. The clock stops while you pause or read this."
    </p>
    <h3>"Controls"</h3>
    <p>"The arrow keys lead the fox, and with Shift they aim the tool. Scroll or pinch to zoom."</p>
    <shortcuts.Sheet commands={commands.commands}/>
    <footer>
      <button class="primary" on.click={commands.set_help(false)}>"Back to the field"</button>
    </footer>
  </dialog.Dialog>
}
