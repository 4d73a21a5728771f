// The inside of a block: a lane for each machine, with a cell for each frame that it works on.
import ../rules/block { Block }
import ../rules/pipeline { Activity }
import ../rules/shift { Shift }

// The other activities leave their lane empty.
table Mark | activity: Activity | label: Str {
  working  | :working           | "A frame"
  starved  | :starved           | "Starving for frames"
  paused   | :paused            | "Paused by a full disk"
  spare    | :spare             | "No use to a simulation"
}

// One path for all the spans keeps a drag smooth, even when there are thousands of frames.
// Its units are minutes across and machines down.
fn strokes(shifts: [Shift], block: Block, activity: Activity) -> Text {
  var path = ""
  for shift in shifts {
    if shift.job != block.job or not (block.top <= shift.machine < block.bottom) { continue }
    for span in shift.spans {
      drawn_as = if span.activity == :taking_over { Activity.working } else { span.activity }
      (start, end) = (max(span.start, block.start), min(span.end, block.end))
      if drawn_as != activity or start >= end { continue }

      // A render's frame that runs on into the next block has its gap there.
      length = F64(end - start)
      gap = if activity == :working and end == span.end { min(1.25, length / 4.0) } else { 0.0 }
      path.add("M{start} {shift.machine}.5h{(length - gap).to_fixed(2)}")
    }
  }

  path
}

pub view Lanes(block: Block, shifts: [Shift]) {
  <svg
    class="lanes"
    viewBox="{block.start} {block.top} {block.minutes()} {block.machines()}"
    preserveAspectRatio="none"
    aria-hidden="true"
  >
    for mark in Mark.all {
      <path class="mark-{mark.name}" d={strokes(shifts, block, mark.activity)}/>
    }
  </svg>
}

pub view Legend() {
  <ul class="legend" aria-label="Legend">
    for mark in Mark.all {
      <li>
        <svg viewBox="0 0 1 1" preserveAspectRatio="none" aria-hidden="true">
          <path class="mark-{mark.name}" d="M0 0.5h1"/>
        </svg>
        {mark.label}
      </li>
    }
  </ul>
}
