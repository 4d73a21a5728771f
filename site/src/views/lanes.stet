// The inside of a block: a lane for each machine, with a cell for each frame that it works on.
import ../rules/block { Block }
import ../rules/pipeline { Activity }
import ../rules/plan { BlockId }
import ../rules/shift { Shift }

// The other activities leave their lane empty.
table Mark | activity: Activity | label: Str {
  working  | :working           | "A frame"
  starved  | :starved           | "Starving for frames"
  paused   | :paused            | "Paused by a full disk"
  spare    | :spare             | "No use to a simulation"
}

// One path for all the spans keeps a drag smooth, even when there are thousands of frames.
// Its units are minutes across and machines down.
fn strokes(shifts: [Shift], id: BlockId, activity: Activity) -> Text {
  var path = ""
  for shift in shifts {
    if shift.block != id { continue }
    for span in shift.spans {
      drawn_as = if span.activity == :taking_over { Activity.working } else { span.activity }
      if drawn_as != activity { continue }
      length = F64(span.end - span.start)
      gap = if activity == :working { min(1.25, length / 4.0) } else { 0.0 }
      path.add("M{span.start} {shift.machine}.5h{(length - gap).to_fixed(2)}")
    }
  }

  path
}

pub view Lanes(id: BlockId, block: Block, shifts: [Shift]) {
  <svg
    class="lanes"
    viewBox="{block.start} {block.top} {block.minutes()} {block.machines()}"
    preserveAspectRatio="none"
    aria-hidden="true"
  >
    for mark in Mark.all {
      <path class="mark-{mark.name}" d={strokes(shifts, id, mark.activity)}/>
    }
  </svg>
}

pub view Legend() {
  <ul class="legend" aria-label="Legend">
    for mark in Mark.all {
      <li>
        <svg viewBox="0 0 1 1" preserveAspectRatio="none" aria-hidden="true">
          <path class="mark-{mark.name}" d="M0 0.5h1"/>
        </svg>
        {mark.label}
      </li>
    }
  </ul>
}
