// The dialog for the farm's size and hours.
import widgets/dialog { Dialog }
import ../planner
import ../rules/farm { Farm, Gigabytes, Machines, Minute, shortest_night }
import ../rules/plan { DiskTooSmall, Plan }
import ../rules/words
import ./number_field { Misfit, NumberField }

fn farm_of(machines: Machines?, disk: Gigabytes?, opens: Minute, review: Minute) -> Farm? {
  if opens + shortest_night > review { return none }
  Farm { machines: try machines, disk: try disk, opens, review }
}

type Outcome = incomplete | refused(DiskTooSmall) | accepted(Plan)

fn outcome_of(farm: Farm?) -> Outcome {
  plan = planner.plan.with_farm(farm else return :incomplete) catch refusal {
    return :refused(refusal)
  }

  :accepted(plan)
}

pub view FarmForm(on.close) {
  var original = planner.plan.farm
  var machines: Machines? = planner.plan.farm.machines
  var disk: Gigabytes? = planner.plan.farm.disk
  var opens: Minute = planner.plan.farm.opens
  var review: Minute = planner.plan.farm.review
  var misfit: Misfit? = none

  live is_stale = planner.plan.farm != @original
  live outcome = outcome_of(farm_of(@machines, @disk, @opens, @review))

  fn save() {
    if @is_stale { return }
    :accepted(next) = @outcome else return
    planner.commit(next)
    on.close()
  }

  <Dialog aria-labelledby="farm-form-title" on.close={on.close()}>
    <form on.submit={save()} on.input={@misfit = none}>
      <h2 id="farm-form-title">"The farm"</h2>
      <div class="field-grid">
        <label>
          "Machines"
          <NumberField
            id="machines"
            autofocus
            required
            value={edit @machines}
            range={:machines}
            misfit={edit @misfit}
          />
        </label>
        <label>
          "Disk, in gigabytes"
          <NumberField
            id="disk"
            required
            value={edit @disk}
            range={:gigabytes}
            misfit={edit @misfit}
          />
        </label>
        <label>"The night starts" <TimeSelect minute={edit @opens}/></label>
        <label>"The review starts" <TimeSelect minute={edit @review}/></label>
      </div>
      if @is_stale {
        <p class="alert danger" role="alert">
          "The farm has been changed in another tab. Cancel, and open it again."
        </p>
      } else if @misfit is some(misfit) {
        <p class="alert danger" role="alert">{misfit.range.message()}</p>
      } else if @opens + shortest_night > @review {
        <p class="alert danger" role="alert">
          "The review has to be at least an hour after the night starts."
        </p>
      } else if @outcome is :refused(refusal) {
        <p class="alert danger" role="alert">{refusal.message()}</p>
      } else if @outcome is :accepted(plan) and plan.blocks != planner.plan.blocks {
        <p class="alert warning" role="alert">
          "Blocks that no longer fit will be trimmed or removed."
        </p>
      }
      <footer>
        <button type="button" on.click={on.close()}>"Cancel"</button>
        <button class="primary">"Save"</button>
      </footer>
    </form>
  </Dialog>
}

view TimeSelect(edit minute: Minute) {
  <select value={edit @minute}>
    for choice in 0..=1440 by 30 { <option value="{choice}">{words.clock(choice)}</option> }
  </select>
}
