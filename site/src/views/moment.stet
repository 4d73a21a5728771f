// What the farm is doing at the playhead.
import icons { Icon }
import ../planner
import ../playhead
import ../rules/holders { Holder, awaited_passes, holders_at, paused_at }
import ../rules/pipeline { Activity }
import ../rules/shot { Shot }
import ../rules/words
import ./timeline { across }

pub view PlayheadLine() {
  <div class="overlay" aria-hidden="true">
    <div
      class="future"
      class.veiled={playhead.is_playing}
      style.--at="{across(planner.plan.farm, playhead.minute)}%"
    >
      <span>{words.clock(playhead.minute)}</span>
    </div>
  </div>
}

fn machines_that_are(activity: Activity) -> Int {
  planner.night.shifts.count(shift => shift.activity_at(playhead.minute) == activity)
}

fn names(shots: [Shot]) -> Text { words.list(shots.map(shot => "{shot.name}")) }

pub view Readout() {
  live minute = playhead.minute
  live ready = planner.night.pipelines().sum(pipeline => pipeline.ready_by(@minute))
  live working = machines_that_are(:working) + machines_that_are(:taking_over)
  live paused = paused_at(planner.night, @minute)
  live oversized = @paused.filter(shot => shot.is_too_large_for(planner.plan.farm))
  live crowded_out = @paused.filter(shot => not @oversized.has(shot))
  live holders = holders_at(planner.night, @minute)

  <div class="readout">
    <button
      class="icon play"
      aria-label={if playhead.is_playing { "Pause" } else { "Play the night" }}
      on.click={playhead.toggle()}
    >
      <Icon name={if playhead.is_playing { icons.pause } else { icons.play }}/>
    </button>
    <div>
      <p class="figures">
        <strong>"At {words.clock(@minute)}"</strong>
        <span>"{words.machines(@working)} working"</span>
        <span class.starving={machines_that_are(:starved) > 0}>
          "{machines_that_are(:starved)} starving"
        </span>
        <span>"{words.frames(@ready)} ready"</span>
        <span>"{words.gigabytes(planner.night.used_at(@minute))} on disk"</span>
        if not @crowded_out.is_empty() {
          <b class="paused">"Disk full: {names(@crowded_out)} paused"</b>
        }
        if not @oversized.is_empty() {
          <b class="paused">"Too large for the disk: {names(@oversized)}"</b>
        }
      </p>
      <ul aria-label="Shots holding the disk">
        for holder in @holders key holder.shot.id { <HolderItem holder={holder}/> }
        if @holders.is_empty() { <li>"No shot is holding any disk space."</li> }
      </ul>
    </div>
  </div>
}

view HolderItem(holder: Holder) {
  live passes = awaited_passes(planner.night.pipeline(holder.shot.id), playhead.minute)

  <li class="holder shot-{holder.shot.id}">
    <b>{holder.shot.name}</b>
    " holds {words.gigabytes(holder.gigabytes)} for {words.list(@passes.map(pass => "{pass.name}"))}"
  </li>
}
