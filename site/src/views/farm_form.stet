// The dialog for the farm's size and hours.
import ../planner
import ../rules/farm { Farm, Gigabytes, Machines, Minute, shortest_night }
import ../rules/plan { Plan }
import ../rules/words
import ./form_dialog { Alert, FormDialog }
import ./number_field { NumberField }

type Outcome = incomplete | refused(Text) | accepted(Plan)

fn outcome_of(machines: Machines?, disk: Gigabytes?, opens: Minute, review: Minute) -> Outcome {
  if opens + shortest_night > review {
    return :refused("The review has to be at least an hour after the night starts.")
  }

  (some(count), some(size)) = (machines, disk) else return :incomplete
  farm = Farm { machines: count, disk: size, opens, review }
  plan = planner.plan.with_farm(farm) catch refusal { return :refused(refusal.message()) }
  :accepted(plan)
}

fn alert_for(outcome: Outcome) -> Alert? {
  match outcome {
    :refused(text) => Alert { text }
    :accepted(plan) if plan.blocks != planner.plan.blocks => Alert {
      text: "Blocks that no longer fit will be trimmed or removed.",
      severity: :warning,
    }
    else => none
  }
}

pub view FarmForm(on.close) {
  var original = planner.plan.farm
  var machines: Machines? = planner.plan.farm.machines
  var disk: Gigabytes? = planner.plan.farm.disk
  var opens: Minute = planner.plan.farm.opens
  var review: Minute = planner.plan.farm.review

  live outcome = outcome_of(@machines, @disk, @opens, @review)

  fn save() {
    :accepted(next) = @outcome else return
    planner.commit(next)
    on.close()
  }

  <FormDialog
    title="The farm"
    subject="The farm"
    is_stale={planner.plan.farm != @original}
    alert={alert_for(@outcome)}
    on.save={save()}
    on.close={on.close()}
  >
    <div class="field-grid">
      <NumberField
        id="machines"
        label="Machines"
        range={:machines}
        value={edit @machines}
        required
        autofocus
      />
      <NumberField
        id="disk"
        label="Disk, in gigabytes"
        range={:gigabytes}
        value={edit @disk}
        required
      />
      <label>"The night starts" <TimeSelect minute={edit @opens}/></label>
      <label>"The review starts" <TimeSelect minute={edit @review}/></label>
    </div>
  </FormDialog>
}

view TimeSelect(edit minute: Minute) {
  <select value={edit @minute}>
    for choice in 0..=1440 by 30 { <option value="{choice}">{words.clock(choice)}</option> }
  </select>
}
