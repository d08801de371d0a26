// The buttons under the picture.
import icons { Icon }
import ./concert
import ./director
import ./pointer { Tool }
import ./shapes { Kind }
import ./turnout { Turnout }
import ./viewpoint { Viewpoint }

pub view Controls() {
  <footer class="controls">
    <Group title="Toss in">
      for kind in Kind.all {
        <button class="toss toss-{kind.name}" on.click={concert.toss(kind)}>
          match kind {
            :surfer => <Icon name={icons.person_standing}/>
            :mattress => <Icon name={icons.waves}/>
            :sofa => <Icon name={icons.sofa}/>
          }
          {kind.label}
        </button>
      }
      <button class="icon ghost" aria-label="Clear the hall" on.click={concert.clear()}>
        <Icon name={icons.trash_2}/>
      </button>
    </Group>
    <Group title="Crowd">
      <button aria-pressed={concert.is_bouncing} on.click={concert.toggle_bouncing()}>
        <Icon name={icons.chevrons_up}/>"Bounce"
      </button>
      <TurnoutPicker/>
    </Group>
    <Group title="Pointer">
      <div class="segmented">
        for tool in Tool.all {
          <button aria-pressed={pointer.tool == tool} on.click={pointer.pick_up(tool)}>
            {tool.label}
          </button>
        }
      </div>
    </Group>
    <Group title="Camera">
      <select aria-label="Camera" value={director.viewpoint} on.change={director.watch_from(value)}>
        for choice in Viewpoint.all { <option value={choice.name}>{choice.label}</option> }
      </select>
    </Group>
  </footer>
}

view TurnoutPicker() {
  <select
    aria-label="Turnout"
    value={concert.lineup?.name else "own"}
    on.change={if Turnout.from_name(value) is some(chosen) { concert.invite(chosen) }}
  >
    for choice in Turnout.all { <option value={choice.name}>{choice.label}</option> }
    if concert.lineup is none { <option value="own">"Your own"</option> }
  </select>
}

view Group(title: Str, children: view()) {
  <div class="group" role="group" aria-label="{title} controls">
    <span class="group-title" aria-hidden="true">{title}</span>
    <div class="group-row">children()</div>
  </div>
}
