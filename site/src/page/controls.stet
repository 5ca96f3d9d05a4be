// The title, the tallies and the toolbar, which lie over the picture.
import icons { Drawing, Icon }
import extra/zoomable/buttons
import ./commands
import ./notices
import ./raiding { Card, Counts }
import ./stage
import ./steering
import ./tool { Tool }

pub view Masthead() {
  <header class="masthead" class.over-ground={steering.camera.is_zoomed_in()}>
    <hgroup>
      <h1>"Who Takes the Lookout"</h1>
      <p>"Full birds keep watch. Hungry birds come down. Gold ground is watched."</p>
    </hgroup>
    if stage.game.raid is some(raid) { <Counts raid={raid}/> } else { <Tallies/> }
  </header>
}

// It's rounded down to a multiple of five, so that it doesn't flicker as single birds change.
fn steady_percent(part: Int, whole: Int) -> Int {
  percent = part * 100 / whole
  percent - percent % 5
}

view Tallies() {
  live birds = stage.game.own_field.flock.birds
  live at_ease =
    steady_percent(@birds.count(bird => bird.activity == :feeding and bird.is_relaxed), @birds.size)

  <dl class="tallies">
    <div><dt>"On watch"</dt><dd>{stage.game.own_field.watch.sentries.size}</dd></div>
    <div><dt>"At ease"</dt><dd>"{@at_ease}%"</dd></div>
    <div><dt>"Turns"</dt><dd>{stage.game.own_field.watch.turns}</dd></div>
    <div><dt>"Fox foiled"</dt><dd>{stage.game.own_field.hunt.times_foiled}</dd></div>
    <div><dt>"Feathers"</dt><dd>{stage.game.own_field.hunt.feathers}</dd></div>
  </dl>
}

table icon_of(tool: Tool) -> Drawing {
  :fox  => icons.paw_print
  :tree => icons.tree_pine
  :bush => icons.shrub
  :rain => icons.cloud_rain
}

// A notice lies over the hint, since a small window has no other room that's off the field.
view Caption() {
  <div class="caption">
    <p class="hint">
      if stage.game.raid is some(raid) {
        {raiding.hint(raid, stage.tool)}
      } else {
        {stage.tool.hint}
      }
    </p>
    // The key makes each one a new element, so a screen reader tells of a repeated refusal too.
    <div role="status">
      if notices.notice is some(notice) { <p class="notice" key={notice.number}>{notice.text}</p> }
    </div>
  </div>
}

pub view Toolbar() {
  live pause_label = if stage.is_paused { "Play" } else { "Pause" }

  <footer class="toolbar" class.under-card={stage.game.is_over()}>
    <Caption/>
    <div class="tools">
      for tool in Tool.all {
        <button class="ghost" aria-pressed={stage.tool == tool} on.click={stage.choose(tool)}>
          <Icon name={icon_of(tool)}/>
          {tool.label}
        </button>
      }
      if stage.game.raid is none {
        <button class="ghost" on.click={stage.start_raid()}>
          <Icon name={icons.feather}/>"Raid"
        </button>
      } else {
        <button class="ghost" on.click={stage.leave_raid()}>
          <Icon name={icons.log_out}/>"Leave"
        </button>
      }
      <button
        class="ghost icon"
        aria-label={@pause_label}
        data-tip={@pause_label}
        on.click={stage.toggle_pause()}
      >
        <Icon name={if stage.is_paused { icons.play } else { icons.pause }}/>
      </button>
      <button
        class="ghost icon"
        aria-label="How it works"
        data-tip="How it works"
        on.click={commands.set_help(true)}
      >
        <Icon name={icons.info}/>
      </button>
    </div>
    if stage.game.raid is some(raid) and raid.ending() is some(ending) {
      <Card raid={raid} ending={ending}/>
    }
    <div class="zoom wide-only">
      <buttons.Buttons
        can_zoom_in={steering.camera.can_zoom_in()}
        can_zoom_out={steering.camera.can_zoom_out()}
        on.zoom={steering.zoom_by(F32(value))}
      />
    </div>
  </footer>
}
