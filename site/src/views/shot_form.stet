// The dialog that adds a shot or edits one.
import ../planner
import ../rules/farm { Gigabytes }
import ../rules/shot { FrameCount, FrameMinutes, Frames, Name, Pass, Progress, Shot }
import ../rules/words
import ./form_dialog { Alert, FormDialog }
import ./number_field { NumberField }

fn first_minutes(original: Shot?, pass: Pass) -> FrameMinutes? {
  if original is some(shot) { return shot.renders.get(pass) }
  if pass == :water { 20 } else { none }
}

fn blank_if_zero(count: FrameCount?) -> FrameCount? {
  if count == 0 { none } else { count }
}

// `minutes` has a field for each pass.
fn renders_of(minutes: [FrameMinutes?]) -> Map<Pass, FrameMinutes> {
  var renders = Map<Pass, FrameMinutes>()
  for position, pass in Pass.all {
    if minutes[position] is some(needed) { renders[pass] = needed }
  }

  renders
}

type Counts = sound(Progress) | wrong(Text)

// `rendered` has a field for each pass, but only those in `renders` are read.
fn counts_of(
  frames: Frames?,
  simulated: FrameCount,
  rendered: [FrameCount?],
  renders: Map<Pass, FrameMinutes>,
) -> Counts {
  if frames is some(total) and simulated > total {
    return :wrong(
      "The simulated count is {simulated}, but the shot has only {words.frames(total)}."
    )
  }

  var done = Map<Pass, FrameCount>()
  for position, pass in Pass.all {
    count = blank_if_zero(rendered[position]) else continue
    if not renders.has(pass) { continue }
    if count > simulated {
      return :wrong(
        "The {pass.name} count is {count}, which is more than the {simulated} simulated."
      )
    }

    done[pass] = count
  }

  :sound(Progress { simulated, rendered: done })
}

// `original` is none for a new shot.
pub view ShotForm(original: Shot?, on.close) {
  var name: Text = original?.name else ""
  var frames: Frames? = original?.frames else 48
  var sim_minutes: FrameMinutes? = original?.sim_minutes else 5
  var frame_size: Gigabytes? = original?.frame_size else 8
  var render_minutes = Pass.all.map(pass => first_minutes(original, pass))
  var ticks = Pass.all.map(pass => original is some(shot) and shot.later.has(pass))
  var simulated = blank_if_zero(original?.earlier.simulated)
  var rendered = Pass.all.map(pass => blank_if_zero(original?.earlier.rendered_by(pass)))
  var complaint: Alert? = none

  live renders = renders_of(@render_minutes)
  live later = Set.of(@renders.keys().filter(pass => @ticks[Int(pass)]))
  live counts = counts_of(@frames, @simulated else 0, @rendered, @renders)

  // Another tab may have changed the shot, or given its id to a different one.
  live is_stale = original is some(shot) and planner.plan.shot(shot.id) != shot

  fn save() {
    if @renders.is_empty() { return complain("Give at least one render its minutes.") }
    if @later.size == @renders.size { return complain("The review needs at least one render.") }
    id = original?.id
      else planner.plan.unused_shot_id()
      else return complain("The night has no room for another shot.")
    if planner.plan.is_name_taken(@name, id) { return complain("Another shot has that name.") }
    earlier = match @counts {
      :sound(progress) => progress
      :wrong(reason) => return complain(reason)
    }

    shot = Shot {
      id,
      name: Name.of(@name.trim()) else return complain("Give the shot a name."),
      frames: @frames else return,
      sim_minutes: @sim_minutes else return,
      frame_size: @frame_size else return,
      renders: @renders,
      earlier,
      later: @later,
    }

    planner.save_shot(shot) catch refusal { return complain(refusal.message()) }
    on.close()
  }

  fn complain(text: Str) { @complaint = Alert { text } }

  fn remove(shot: Shot) {
    if @is_stale { return }
    planner.remove_shot(shot)
    on.close()
  }

  <FormDialog
    class="long-form"
    title={if original is none { "New shot" } else { "Edit shot" }}
    subject="This shot"
    is_stale={@is_stale}
    alert={@complaint}
    on.input={@complaint = none}
    on.save={save()}
    on.close={on.close()}
  >
    view more_buttons() {
      if original is some(shot) {
        <button type="button" class="ghost danger" on.click={remove(shot)}>"Remove shot"</button>
      }
    }
    <div class="field-grid">
      <label>"Name" <input autofocus required maxlength="40" value={edit @name}/></label>
      <NumberField id="frames" label="Frames" range={:frames} value={edit @frames} required/>
      <NumberField
        id="sim-minutes"
        label="Minutes to simulate a frame"
        range={:frame_minutes}
        value={edit @sim_minutes}
        required
      />
      <NumberField
        id="frame-size"
        label="Gigabytes for a frame"
        range={:gigabytes}
        value={edit @frame_size}
        required
      />
    </div>
    <fieldset>
      <legend>"Minutes to render a frame on one machine"</legend>
      <div class="field-grid">
        for position, pass in Pass.all key pass {
          <NumberField
            id="minutes-{pass.name}"
            label={pass.label}
            range={:frame_minutes}
            value={edit @render_minutes[position]}
            placeholder="Not needed"
          />
        }
      </div>
    </fieldset>
    <div class="field-grid" role="group" aria-label="Renders that can come after the review">
      for position, pass in Pass.all key pass {
        if not @renders.has(pass) { continue }
        <label>
          <input type="checkbox" checked={edit @ticks[position]}/>"{pass.label} can come later"
        </label>
      }
    </div>
    if @frames is some(count) and @sim_minutes is some(minutes) and @frame_size is some(size) {
      <p class="muted estimate">
        "It takes {words.duration(count * minutes)} to simulate, "
        "and writes {words.gigabytes(count * size)} in all."
      </p>
    }
    <fieldset>
      <legend>"Frames done before tonight"</legend>
      <div class="field-grid">
        <NumberField
          id="simulated"
          label="Simulated"
          range={:frame_count}
          value={edit @simulated}
          placeholder="0"
        />
        for position, pass in Pass.all key pass {
          if not @renders.has(pass) { continue }
          <NumberField
            id="rendered-{pass.name}"
            label="{pass.label} rendered"
            range={:frame_count}
            value={edit @rendered[position]}
            placeholder="0"
          />
        }
      </div>
    </fieldset>
    if @counts is :sound(progress) and @frame_size is some(size) {
      <p class="muted left-on-disk">
        "That leaves {words.gigabytes(progress.held(@renders, size))} on the disk when the night opens."
      </p>
    }
  </FormDialog>
}
