// Carried by the Crowd: toss something onto a concert's audience, and watch it be passed along.
import widgets/tooltips
import ./commands
import ./concert
import ./controls { Controls, WaitButton }
import ./help { Help }
import ./pointer
import ./screen { Screen }
import ./steering

task open_the_show {
  concert.open(Window.matches_media("(prefers-reduced-motion: reduce)"))
}

view Page() {
  <main
    class="dark"
    on.keydown={
      commands.press(event)
      steering.press(event)
    }
    on.keyup={steering.release(event)}
  >
    <div class="picture">
      <Screen/>
      <header>
        <hgroup>
          <h1>"Carried by the Crowd"</h1>
          <p role="status">
            if concert.is_paused { "The show is paused." } else { {concert.news} }
          </p>
        </hgroup>
        <Figures/>
      </header>
      <div class="picture-foot">
        <WaitButton/>
        <p class="hint">{pointer.tool.hint}</p>
      </div>
    </div>
    <Controls/>
    if commands.shows_help { <Help/> }
    <tooltips.Tooltips/>
  </main>
}

view Figures() {
  report = concert.latest_report

  <dl class="figures">
    <div><dt>"People"</dt><dd id="people">"{report.people}"</dd></div>
    <div><dt>"Hands on"</dt><dd id="hands">"{report.hands}"</dd></div>
    <div><dt>"Held up"</dt><dd id="weight">"{report.kilograms.to_fixed(0)} kg"</dd></div>
    <div><dt>"Made it"</dt><dd id="arrivals">"{report.arrivals}"</dd></div>
  </dl>
}
