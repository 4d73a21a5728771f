import icons { Icon }
import ../planner
import ./farm_form { FarmForm }
import ./help { Help }
import ./improver { ImproveButton }
import ./plan_menu { OpenButton, PlanMenus }

pub view Toolbar() {
  var is_editing_farm = false
  var is_reading_help = false

  <div class="row toolbar">
    <button
      class="ghost icon"
      aria-label="Undo"
      data-tip="Undo"
      disabled={not planner.can_undo}
      on.click={planner.undo()}
    >
      <Icon name={icons.undo_2}/>
    </button>
    <button
      class="ghost icon"
      aria-label="Redo"
      data-tip="Redo"
      disabled={not planner.can_redo}
      on.click={planner.redo()}
    >
      <Icon name={icons.redo_2}/>
    </button>
    <PlanMenus/>
    <OpenButton/>
    <button class="ghost" on.click={@is_editing_farm = true}>
      <Icon name={icons.server}/>"Farm"
    </button>
    <button
      class="ghost icon"
      aria-label="Help"
      data-tip="How the night works"
      on.click={@is_reading_help = true}
    >
      <Icon name={icons.circle_question_mark}/>
    </button>
    <ImproveButton/>
  </div>
  if @is_reading_help { <Help on.close={@is_reading_help = false}/> }
  if @is_editing_farm { <FarmForm on.close={@is_editing_farm = false}/> }
}
