// The buttons under the picture, and the one that's on it.
import icons { Icon }
import ./commands { Action }
import ./concert
import ./director
import ./pointer { Tool }
import ./shapes { Kind }
import ./sound
import ./turnout { Turnout }
import ./viewpoint { Viewpoint }

pub view Controls() {
  <footer class="controls">
    <Group title="Toss in">
      for kind in Kind.all { <TossButton kind={kind}/> }
      <IconButton label="Clear the hall" does={:clear}><Icon name={icons.trash_2}/></IconButton>
    </Group>
    <Group title="Crowd">
      <button aria-pressed={concert.is_bouncing} on.click={concert.make(:toggle_bouncing)}>
        <Icon name={icons.chevrons_up}/>"Bounce"
      </button>
      <button aria-pressed={concert.helps_up} on.click={concert.make(:toggle_help_up)}>
        <Icon name={icons.hand_helping}/>"Help up"
      </button>
      <TurnoutPicker/>
    </Group>
    <Group title="Camera">
      <select aria-label="Camera" value={director.viewpoint} on.change={director.watch_from(value)}>
        for choice in Viewpoint.all { <option value={choice.name}>{choice.label}</option> }
      </select>
    </Group>
    <Group title="Pointer"><ToolPicker/></Group>
    <Group title="Show"><Playback/></Group>
  </footer>
}

// This is on the picture, since the row under it has no room left on a laptop or a phone.
pub view WaitButton() {
  <button class="wait" aria-pressed={concert.is_waiting} on.click={concert.make(:toggle_wait)}>
    <Icon name={icons.hand}/>"Wait here"
  </button>
}

view TossButton(kind: Kind) {
  <button class="toss toss-{kind.name}" on.click={concert.make(:toss(kind))}>
    match kind {
      :surfer => <Icon name={icons.person_standing}/>
      :mattress => <Icon name={icons.waves}/>
      :sofa => <Icon name={icons.sofa}/>
    }
    {kind.label}
  </button>
}

view TurnoutPicker() {
  <select
    aria-label="Turnout"
    value={concert.lineup?.name else "own"}
    on.change={if Turnout.from_name(value) is some(chosen) { concert.make(:invite(chosen)) }}
  >
    for choice in Turnout.all { <option value={choice.name}>{choice.label}</option> }
    if concert.lineup is none { <option value="own">"Your own"</option> }
  </select>
}

view ToolPicker() {
  <div class="segmented">
    for tool in Tool.all {
      <button aria-pressed={pointer.tool == tool} on.click={pointer.pick_up(tool)}>
        {tool.label}
      </button>
    }
  </div>
}

view Playback() {
  <IconButton label={if concert.is_paused { "Play" } else { "Pause" }} does={:pause}>
    <Icon name={if concert.is_paused { icons.play } else { icons.pause }}/>
  </IconButton>
  <IconButton label="Slow motion" does={:slow_motion} aria-pressed={concert.is_slow}>
    <Icon name={icons.snail}/>
  </IconButton>
  <IconButton label="Music" does={:music} aria-pressed={sound.is_on}>
    <Icon name={if sound.is_on { icons.volume_2 } else { icons.volume_x }}/>
  </IconButton>
  <IconButton label="How it works" does={:help}>
    <Icon name={icons.circle_question_mark}/>
  </IconButton>
}

view IconButton(label: Str, does: Action, children: view(), ...button) {
  <button class="icon ghost" aria-label={label} data-tip={label} on.click={commands.run(does)} ...>
    children()
  </button>
}

view Group(title: Str, children: view()) {
  <div class="group" role="group" aria-label="{title} controls">
    <span class="group-title" aria-hidden="true">{title}</span>
    <div class="group-row">children()</div>
  </div>
}
