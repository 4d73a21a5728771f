import icons { Icon }
import ./planner
import ./views/calendar { Calendar }
import ./views/lanes { Legend }
import ./views/review { Review }
import ./views/timeline { Ruler }

view Page() {
  <div class="app dark">
    <header>
      <h1><Icon name={icons.waves}/>"Simulate Then Render"</h1>
    </header>
    <main>
      <section class="panel board" aria-label="The night">
        <div class="scroller">
          <div class="tracks">
            <div class="track"><span>"Machine"</span><Ruler farm={planner.plan.farm}/></div>
            <Calendar/>
          </div>
        </div>
        <Legend/>
      </section>
      <aside><Review/></aside>
    </main>
  </div>
}
