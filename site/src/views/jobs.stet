// A table of where each job's machine time goes.
import fields
import icons { Icon }
import extra/data_table { column }
import ../planner
import ../rules/block { Job }
import ../rules/booking { machines_to_keep_up }
import ../rules/plan { jobs_of }
import ../rules/words

// The times are in minutes, added up over the job's machines.
data JobRow {
  number: Int,
  name: Text,
  frame_minutes: Int,
  useful: Int,
  frames: Int,
  booked: Int,
  working: Int,
  starved: Int,
  paused: Int,
}

JobRow is fields.Fields

live jobs = planner.plan.shots.flat_map(shot => jobs_of(shot))

fn row_of(number: Int, job: Job) -> JobRow {
  night = planner.night
  shot = night.pipeline(job.shot).shot
  working = night.minutes_spent(job, :working) + night.minutes_spent(job, :taking_over)
  JobRow {
    number,
    name: planner.plan.job_name(job),
    frame_minutes: job.step.frame_minutes(shot),
    useful: machines_to_keep_up(shot, job.step),
    frames: job.step.done_earlier(shot) + working / job.step.frame_minutes(shot),
    booked: planner.plan.machine_minutes(job),
    working,
    starved: night.minutes_spent(job, :starved),
    paused: night.minutes_spent(job, :paused),
  }
}

pub view Jobs() {
  live rows = List.filled_by(@jobs.size, number => row_of(number, @jobs[number]))
  live columns = [
    column("name", "Job", width: 230),
    column("frame_minutes", "Per frame", numeric: true),
    column("useful", "Keeps up on", numeric: true),
    column("frames", "Frames done", numeric: true),
    column("booked", "Booked", numeric: true),
    column("working", "Working", numeric: true),
    column("starved", "Starving", numeric: true),
    column("paused", "Paused", numeric: true),
    data_table.actions_column("Add a block"),
  ]
  live table = data_table.table(@rows, row => "{row.number}", @columns, is_paged: false)

  <section class="panel jobs">
    <h2><Icon name={icons.timer}/>"Where the machine time goes"</h2>
    <data_table.Table
      table={@table}
      label="Jobs"
      empty="There are no jobs until there's a shot."
      cards={false}
    >
      view cell(row, field) { <Cell row={row} field={field}/> }
    </data_table.Table>
  </section>
}

view Cell(row: JobRow, field: Str) {
  job = @jobs.get(row.number) else return

  match field {
    "name" => <span class="job shot-{job.shot}">{row.name}</span>
    "frame_minutes" => "{words.duration(row.frame_minutes)}"
    "useful" => "{words.machines(row.useful)}"
    "frames" => "{row.frames}"
    "booked" => "{words.duration(row.booked)}"
    "working" => "{words.duration(row.working)}"
    "starved" => <span class="lost" class.starved={row.starved > 0}>
      {words.duration(row.starved)}
    </span>
    "paused" => <span class="lost" class.paused={row.paused > 0}>{words.duration(row.paused)}</span>
    else => <button
      class="ghost icon small"
      aria-label="Add a block for {row.name}"
      data-tip="Add a block"
      on.click={planner.book(job)}
    >
      <Icon name={icons.plus}/>
    </button>
  }
}
