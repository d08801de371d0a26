// The buttons under the picture.
import icons { Icon }
import ./concert
import ./director
import ./shapes { Kind }
import ./viewpoint { Viewpoint }

pub view Controls() {
  <footer class="controls">
    <Group title="Toss in">
      for kind in Kind.all {
        <button class="toss toss-{kind.name}" on.click={concert.toss(kind)}>
          match kind {
            :surfer => <Icon name={icons.person_standing}/>
            :mattress => <Icon name={icons.waves}/>
            :sofa => <Icon name={icons.sofa}/>
          }
          {kind.label}
        </button>
      }
      <button class="icon ghost" aria-label="Clear the hall" on.click={concert.clear()}>
        <Icon name={icons.trash_2}/>
      </button>
    </Group>
    <Group title="Crowd">
      <button aria-pressed={concert.is_bouncing} on.click={concert.toggle_bouncing()}>
        <Icon name={icons.chevrons_up}/>"Bounce"
      </button>
    </Group>
    <Group title="Camera">
      <select aria-label="Camera" value={director.viewpoint} on.change={director.watch_from(value)}>
        for choice in Viewpoint.all { <option value={choice.name}>{choice.label}</option> }
      </select>
    </Group>
  </footer>
}

view Group(title: Str, children: view()) {
  <div class="group" role="group" aria-label="{title} controls">
    <span class="group-title" aria-hidden="true">{title}</span>
    <div class="group-row">children()</div>
  </div>
}
