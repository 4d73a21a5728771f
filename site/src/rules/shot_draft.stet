// A shot as it's being typed, and what has to be true of it before it can be saved.
import ./farm { Gigabytes }
import ./plan { Plan }
import ./shot { FrameCount, FrameMinutes, Frames, Name, Pass, Progress, Shot, ShotId }
import ./words

// A number is none while its field is blank or out of range. A new shot has no id yet.
pub data ShotDraft {
  id: ShotId? = none,
  name: Text,
  frames: Frames?,
  sim_minutes: FrameMinutes?,
  frame_size: Gigabytes?,
  simulated: FrameCount? = none,
  // There's one for every pass, so that retyping a render's minutes keeps its tick and its count.
  renders: List<RenderDraft>,
}

// A pass that has no minutes is left out of the shot.
pub data RenderDraft {
  key pass: Pass,
  minutes: FrameMinutes?,
  can_come_later: Bool = false,
  rendered: FrameCount? = none,
}

pub data Refusal { reason: Text }

// `original` is none for a new shot.
pub fn ShotDraft.new(original: Shot?) -> ShotDraft {
  shot = original else return first_draft()
  ShotDraft {
    id: shot.id,
    name: shot.name,
    frames: shot.frames,
    sim_minutes: shot.sim_minutes,
    frame_size: shot.frame_size,
    simulated: blank_if_zero(shot.earlier.simulated),
    renders: Pass.all.map(pass => RenderDraft {
      pass,
      minutes: shot.renders.get(pass),
      can_come_later: shot.later.has(pass),
      rendered: blank_if_zero(shot.earlier.rendered_by(pass)),
    }),
  }
}

fn first_draft() -> ShotDraft {
  renders =
    Pass.all.map(pass => RenderDraft { pass, minutes: if pass == :water { 20 } else { none } })
  ShotDraft { name: "", frames: 48, sim_minutes: 5, frame_size: 8, renders }
}

fn blank_if_zero(count: FrameCount?) -> FrameCount? {
  if count == 0 { none } else { count }
}

// Fails with the first thing that's wrong. Returns none if a number is missing, since that field
// has a refusal of its own.
pub fn ShotDraft.to_shot(self, plan: Plan) -> Shot? fails Refusal {
  renders = @render_minutes()
  later =
    Set.of(@renders.filter(it => renders.has(it.pass) and it.can_come_later).map(it => it.pass))
  if renders.is_empty() {
    fail Refusal { reason: "Give at least one render its minutes." }
  }

  if later.size == renders.size {
    fail Refusal { reason: "The review needs at least one render." }
  }

  id = @id
    else plan.unused_shot_id()
    else fail Refusal { reason: "The night has no room for another shot." }
  if plan.is_name_taken(@name, id) { fail Refusal { reason: "Another shot has that name." } }

  earlier = @earlier_work()
  Shot {
    id,
    name: Name.of(@name.trim()) else fail Refusal { reason: "Give the shot a name." },
    frames: try @frames,
    sim_minutes: try @sim_minutes,
    frame_size: try @frame_size,
    renders,
    earlier,
    later,
  }
}

// The gigabytes that the shot would have on the disk when the night opens. Returns none unless the
// counts will do.
pub fn ShotDraft.held_earlier(self) -> Int? {
  earlier = @earlier_work() catch _ { return none }
  earlier.held(@render_minutes(), try @frame_size)
}

fn ShotDraft.render_minutes(self) -> Map<Pass, FrameMinutes> {
  var minutes = Map<Pass, FrameMinutes>()
  for render in @renders { minutes[render.pass] = render.minutes else continue }
  minutes
}

fn ShotDraft.earlier_work(self) -> Progress fails Refusal {
  simulated = @simulated else 0
  if @frames is some(total) and simulated > total {
    fail Refusal {
      reason: "The simulated count is {simulated}, but the shot has only {words.frames(total)}.",
    }
  }

  var rendered = Map<Pass, FrameCount>()
  for render in @renders.filter(it => it.minutes is not none) {
    count = blank_if_zero(render.rendered) else continue
    if count > simulated {
      fail Refusal {
        reason: "The {render.pass.name} count is {count}, which is more than the {simulated} simulated.",
      }
    }

    rendered[render.pass] = count
  }

  Progress { simulated, rendered }
}
