// What the controls say during a raid, and the card that ends it.
import icons { Icon }
import ../raid { Ending, Raid, alarms_to_lose, feathers_to_win }
import ./camera { Signpost }
import ./stage
import ./tool { Tool }

pub view Counts(raid: Raid) {
  <dl class="tallies">
    <div><dt>"Feathers home"</dt><dd>"{raid.world.hunt.feathers_home}/{feathers_to_win}"</dd></div>
    <div><dt>"Alarms"</dt><dd>"{raid.world.hunt.alarms}/{alarms_to_lose}"</dd></div>
    <div><dt>"Time left"</dt><dd>{on_clock(raid.seconds_left())}</dd></div>
    <div><dt>"Uses left"</dt><dd>{raid.uses_left}</dd></div>
  </dl>
}

fn on_clock(seconds: Int) -> Text { "{seconds / 60}:{(seconds % 60).zero_pad(2)}" }

pub fn hint(raid: Raid, tool: Tool) -> Str {
  hunt = raid.world.hunt
  match tool {
    :fox if hunt.fox.gait == :bolting =>
      "The fox is running for cover. Lead it again once it stops."
    :fox if hunt.is_carrying() => "Carry the feather home to the den. An alarm would lose it."
    :fox => "Lead the fox through the shadows, to a feeder that's off the gold."
    _ if raid.uses_left == 0 => "No uses are left. Choose Fox, and lead it."
    :tree => "Tap to spend a use on a dead tree. A new tree calls a lookout."
    :bush => "Tap to spend a use on a bush, which casts a shadow."
    :rain => "Tap to spend a use on a shower, which draws the flock."
  }
}

pub view WayHome(signpost: Signpost) {
  <div class="way-home" style.left="{signpost.at.x}px" style.top="{signpost.at.y}px">
    <Icon
      name={icons.arrow_right}
      style.rotate="{signpost.heading.y.atan2(signpost.heading.x)}rad"
    />
    "Den"
  </div>
}

table headline(ending: Ending) -> Str {
  :won             => "Raid won!"
  :too_many_alarms => "Raid lost: the third alarm"
  :out_of_time     => "Raid lost: out of time"
}

pub view Card(raid: Raid, ending: Ending) {
  hunt = raid.world.hunt

  <section class="raid-card" aria-label="How the raid ended">
    <hgroup role="alert">
      <h2>{headline(ending)}</h2>
      <p>
        "{hunt.feathers_home.with_noun("feather", "feathers")} home, {hunt.alarms.with_noun("alarm", "alarms")}, in {on_clock(raid.seconds_played())}"
      </p>
    </hgroup>
    <footer>
      <button class="primary" autofocus on.click={stage.start_raid()}>"Raid again"</button>
      <button on.click={stage.leave_raid()}>"My field"</button>
    </footer>
  </section>
}
