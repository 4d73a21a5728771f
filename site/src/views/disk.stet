// The temporary files on the disk through the night, stacked by shot.
import ../planner
import ../playhead
import ../rules/night { Night }
import ../rules/words
import ./timeline { HourLines }

// The outline of what the first `count` shots hold together, in minutes and gigabytes.
fn stacked_area(night: Night, count: Int) -> Text {
  var path = "M{night.farm.opens} 0", level = 0
  for minute in night.farm.opens..night.farm.review {
    held = night.held_at(minute)[..count].sum()
    if held != level { path.add("H{minute}V{held}") }
    level = held
  }

  "{path}H{night.farm.review}V0"
}

fn pause_marks(night: Night) -> Text {
  var path = ""
  for shift in night.shifts {
    for span in shift.spans {
      if span.activity == :paused { path.add("M{span.start} {night.farm.disk}H{span.end}") }
    }
  }

  path
}

pub view DiskChart() {
  live farm = planner.plan.farm

  <div class="track disk">
    <div class="scale">
      <span>{words.gigabytes(@farm.disk)}</span><span>"Disk"</span><span>"0"</span>
    </div>
    <div class="chart">
      <HourLines farm={@farm}/>
      <svg
        viewBox="{@farm.opens} 0 {@farm.review - @farm.opens} {@farm.disk}"
        preserveAspectRatio="none"
        aria-hidden="true"
      >
        // The tallest outline is drawn first, and each of the others covers part of it.
        for position, shot in reverse planner.plan.shots {
          <path class="area shot-{shot.id}" d={stacked_area(planner.night, position + 1)}/>
        }
        <path class="full" d={pause_marks(planner.night)}/>
      </svg>
      // An invisible slider covers the chart, so that pressing the chart moves the playhead.
      <input
        id="time-of-night"
        type="range"
        aria-label="Time of night"
        aria-valuetext={words.clock(playhead.minute)}
        min={@farm.opens}
        max={@farm.review}
        value={playhead.minute}
        on.input={playhead.go_to(value)}
      />
    </div>
  </div>
}
