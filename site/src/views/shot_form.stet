// The dialog that adds a shot or edits one.
import widgets/dialog { Dialog }
import ../planner
import ../rules/farm { Gigabytes }
import ../rules/shot { FrameMinutes, Frames, Name, Pass, Shot }
import ../rules/words

fn first_minutes(original: Shot?, pass: Pass) -> FrameMinutes? {
  if original is some(shot) { return shot.renders.get(pass) }
  if pass == :water { 20 } else { none }
}

// `original` is none for a new shot.
pub view ShotForm(original: Shot?, on.close) {
  var name: Text = original?.name else ""
  var frames: Frames? = original?.frames else 48
  var sim_minutes: FrameMinutes? = original?.sim_minutes else 5
  var frame_size: Gigabytes? = original?.frame_size else 8
  var render_minutes = Pass.all.map(pass => first_minutes(original, pass))
  var complaint = ""

  // Another tab may have changed the shot, or given its id to a different one.
  live is_stale = original is some(shot) and planner.plan.shot(shot.id) != shot

  fn save() {
    if @is_stale { return }
    var renders = Map<Pass, FrameMinutes>()
    for position, pass in Pass.all {
      if @render_minutes[position] is some(minutes) { renders[pass] = minutes }
    }

    if renders.is_empty() { return complain("Give at least one render its minutes.") }
    id = original?.id
      else planner.plan.unused_shot_id()
      else return complain("The night has no room for another shot.")
    if planner.plan.is_name_taken(@name, id) { return complain("Another shot has that name.") }
    shot = Shot {
      id,
      name: Name.of(@name.trim()) else return complain("Give the shot a name."),
      frames: @frames else return,
      sim_minutes: @sim_minutes else return,
      frame_size: @frame_size else return,
      renders,
    }

    planner.save_shot(shot) catch refusal { return complain(refusal.message()) }
    on.close()
  }

  fn complain(text: Str) { @complaint = text }

  <Dialog aria-labelledby="shot-form-title" on.close={on.close()}>
    <form on.submit={save()} on.input={@complaint = ""}>
      <h2 id="shot-form-title">
        if original is none { "New shot" } else { "Edit shot" }
      </h2>
      <div class="field-grid">
        <label>"Name" <input autofocus required maxlength="40" value={edit @name}/></label>
        <label>"Frames" <input required inputmode="numeric" value={edit @frames}/></label>
        <label>
          "Minutes to simulate a frame"
          <input required inputmode="numeric" value={edit @sim_minutes}/>
        </label>
        <label>
          "Gigabytes for a frame" <input required inputmode="numeric" value={edit @frame_size}/>
        </label>
      </div>
      <fieldset>
        <legend>"Minutes to render a frame on one machine"</legend>
        <div class="field-grid">
          for position, pass in Pass.all key pass {
            <label>
              {pass.label} <input
                inputmode="numeric"
                placeholder="Not needed"
                value={edit @render_minutes[position]}
              />
            </label>
          }
        </div>
      </fieldset>
      if @frames is some(count) and @sim_minutes is some(minutes) and @frame_size is some(size) {
        <p class="muted estimate">
          "It takes {words.duration(count * minutes)} to simulate, "
          "and writes {words.gigabytes(count * size)} in all."
        </p>
      }
      if @is_stale {
        <p class="alert danger" role="alert">
          "This shot has been changed in another tab. Cancel, and open it again."
        </p>
      } else if not @complaint.is_empty() {
        <p class="alert danger" role="alert">{@complaint}</p>
      }
      <footer>
        if original is some(shot) {
          <button
            type="button"
            class="ghost danger"
            on.click={
              if @is_stale { return }
              planner.remove_shot(shot)
              on.close()
            }
          >
            "Remove shot"
          </button>
        }
        <button type="button" on.click={on.close()}>"Cancel"</button>
        <button class="primary">"Save"</button>
      </footer>
    </form>
  </Dialog>
}
