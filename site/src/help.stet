// The dialog that explains the page.
import widgets/dialog
import widgets/shortcuts
import ./commands

pub view Help() {
  <dialog.Dialog class="help" aria-label="How it works" on.close={commands.close_help()}>
    <h2 tabindex="-1" autofocus>"How it works"</h2>
    <p>
      "Nothing here is on rails. Everyone watches what's coming, reaches for a free spot and "
      "nudges it toward the stage, one spot to a hand. Take the hands away, and it falls."
    </p>
    <p>
      "Wristbands glow "
      <b class="fresh">"blue"</b>
      " on a fresh arm, "
      <b class="tiring">"yellow"</b>
      " as it tires and " <b class="tired">"red"</b> " when it needs someone to take over."
    </p>
    <p>
      "With Help up on, the crowd picks up a surfer who has been down for two seconds. It takes 14 "
      "people nearby, and they won't move a mattress or a sofa."
    </p>
    <p>
      "Wait here has the crowd hold the thing that the news is about where it is, until you press "
      "again or grab it. For a surfer on a mattress or a sofa, it holds the ride, but not within "
      "1.1 m of the stage."
    </p>
    <h3>"Things to try"</h3>
    <ul>
      <li>"Toss in a sofa, wait until it's caught, and send a surfer after it."</li>
      <li>"Invite the school trip, and watch the dip."</li>
      <li>"See how far you can thin the crowd before a surfer is let down."</li>
    </ul>
    <h3>"Keys"</h3>
    <p>
      "Hold the arrow keys to drag the thing that the news is about. With Shift, up and down lift "
      "it and lower it. With Thin out or Fill in, the arrows move the brush, and Shift presses it."
    </p>
    <shortcuts.Sheet commands={commands.all}/>
    <footer>
      <button class="primary" on.click={commands.close_help()}>"Back to the show"</button>
    </footer>
  </dialog.Dialog>
}
