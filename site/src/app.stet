// Carried by the Crowd: toss something onto a concert's audience, and watch it be passed along.
import ./concert
import ./controls { Controls }
import ./pointer
import ./screen { Screen }

task open_the_show { concert.toss(:surfer) }

view Page() {
  <main class="dark">
    <div class="picture">
      <Screen/>
      <header>
        <hgroup>
          <h1>"Carried by the Crowd"</h1>
          <p role="status">{concert.latest_report.news}</p>
        </hgroup>
        <Figures/>
      </header>
      <p class="hint">{pointer.tool.hint}</p>
    </div>
    <Controls/>
  </main>
}

view Figures() {
  report = concert.latest_report

  <dl class="figures">
    <div><dt>"People"</dt><dd id="people">"{report.people}"</dd></div>
    <div><dt>"Hands on"</dt><dd id="hands">"{report.hands}"</dd></div>
    <div><dt>"Held up"</dt><dd id="weight">"{report.kilograms.to_fixed(0)} kg"</dd></div>
    <div><dt>"Made it"</dt><dd id="arrivals">"{report.arrivals}"</dd></div>
  </dl>
}
