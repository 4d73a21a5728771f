// The dialog that adds a shot or edits one.
import ../planner
import ../rules/shot { Shot }
import ../rules/shot_draft { RenderDraft, ShotDraft }
import ../rules/words
import ./form_dialog { Alert, FormDialog }
import ./number_field { NumberField }

// `original` is none for a new shot.
pub view ShotForm(original: Shot?, on.close) {
  var draft = ShotDraft(original)
  var complaint: Alert? = none

  // Another tab may have changed the shot, or given its id to a different one.
  live is_stale = original is some(shot) and planner.plan.shot(shot.id) != shot

  fn save() {
    shot = @draft.to_shot(planner.plan) catch refusal { return complain(refusal.reason) }
    planner.save_shot(shot else return) catch refusal { return complain(refusal.message()) }
    on.close()
  }

  fn complain(text: Str) { @complaint = Alert { text } }

  fn remove(shot: Shot) {
    if @is_stale { return }
    planner.remove_shot(shot)
    on.close()
  }

  <FormDialog
    class="long-form"
    title={if original is none { "New shot" } else { "Edit shot" }}
    subject="This shot"
    is_stale={@is_stale}
    alert={@complaint}
    on.input={@complaint = none}
    on.save={save()}
    on.close={on.close()}
  >
    view more_buttons() {
      if original is some(shot) {
        <button type="button" class="ghost danger" on.click={remove(shot)}>"Remove shot"</button>
      }
    }
    <SimulationFields draft={edit @draft}/>
    <RenderFields renders={edit @draft.renders}/>
    <Estimate draft={@draft}/>
    <EarlierWorkFields draft={edit @draft}/>
  </FormDialog>
}

view SimulationFields(edit draft: ShotDraft) {
  <div class="field-grid">
    <label>"Name" <input autofocus required maxlength="40" value={edit @draft.name}/></label>
    <NumberField id="frames" label="Frames" range={:frames} value={edit @draft.frames} required/>
    <NumberField
      id="sim-minutes"
      label="Minutes to simulate a frame"
      range={:frame_minutes}
      value={edit @draft.sim_minutes}
      required
    />
    <NumberField
      id="frame-size"
      label="Gigabytes for a frame"
      range={:gigabytes}
      value={edit @draft.frame_size}
      required
    />
  </div>
}

view RenderFields(edit renders: List<RenderDraft>) {
  <fieldset>
    <legend>"Minutes to render a frame on one machine"</legend>
    <div class="field-grid">
      for position, render in @renders {
        <NumberField
          id="minutes-{render.pass.name}"
          label={render.pass.label}
          range={:frame_minutes}
          value={edit @renders[position].minutes}
          placeholder="Not needed"
        />
      }
    </div>
  </fieldset>
  <div class="field-grid" role="group" aria-label="Renders that can come after the review">
    for position, render in @renders {
      if render.minutes is none { continue }
      <label>
        <input type="checkbox" checked={edit @renders[position].can_come_later}/>
        "{render.pass.label} can come later"
      </label>
    }
  </div>
}

view Estimate(draft: ShotDraft) {
  if draft.frames is some(count)
      and draft.sim_minutes is some(minutes)
      and draft.frame_size is some(size) {
    <p class="muted estimate">
      "It takes {words.duration(count * minutes)} to simulate, "
      "and writes {words.gigabytes(count * size)} in all."
    </p>
  }
}

view EarlierWorkFields(edit draft: ShotDraft) {
  <fieldset>
    <legend>"Frames done before tonight"</legend>
    <div class="field-grid">
      <NumberField
        id="simulated"
        label="Simulated"
        range={:frame_count}
        value={edit @draft.simulated}
        placeholder="0"
      />
      for position, render in @draft.renders {
        if render.minutes is none { continue }
        <NumberField
          id="rendered-{render.pass.name}"
          label="{render.pass.label} rendered"
          range={:frame_count}
          value={edit @draft.renders[position].rendered}
          placeholder="0"
        />
      }
    </div>
  </fieldset>
  if @draft.held_earlier() is some(held) {
    <p class="muted left-on-disk">
      "That leaves {words.gigabytes(held)} on the disk when the night opens."
    </p>
  }
}
