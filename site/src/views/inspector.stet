// The bar above the calendar. Its buttons resize the selected block without any dragging.
import icons { Icon }
import ../planner
import ../rules/arrange { Pull }
import ../rules/block { Block }
import ../rules/booking { can_split }
import ../rules/plan { BlockId }
import ../rules/words

pub view Inspector() {
  <div
    id="inspector"
    class="inspector"
    role="group"
    aria-label="Selected block"
    tabindex="-1"
    on.keydown.escape={if planner.selected is some(id) { Window.focus("block-{id}") }}
  >
    if planner.selected is some(id) and planner.plan.blocks.get(id) is some(block) {
      <Controls id={id} block={block}/>
    } else {
      <p class="hint">
        <b>"Get every frame ready by morning. "</b>
        "Drag blocks across the night, pull their ends, and make a render taller to give it more machines."
      </p>
    }
  </div>
}

view Controls(id: BlockId, block: Block) {
  <strong class="shot-{block.job.shot}">{planner.plan.job_name(block.job)}</strong>
  <Stepper
    less="Start earlier"
    more="Start later"
    on.step={planner.nudge(id, :left, Pull { slots: value })}
  >
    "From {words.clock(block.start)}"
  </Stepper>
  <Stepper
    less="End earlier"
    more="End later"
    on.step={planner.nudge(id, :right, Pull { slots: value })}
  >
    "To {words.clock(block.end)}"
  </Stepper>
  <Stepper
    less="Fewer machines"
    more="More machines"
    on.step={if value > 0 { planner.add_machine(id) } else { planner.remove_machine(id) }}
  >
    {words.machines(block.machines())}
  </Stepper>
  <button class="ghost small" disabled={not can_split(block)} on.click={planner.split_block(id)}>
    <Icon name={icons.scissors}/>"Split"
  </button>
  <button class="ghost small" on.click={planner.remove_block(id)}>
    <Icon name={icons.trash_2}/>"Remove"
  </button>
}

view Stepper(less: Str, more: Str, on.step: Int, children: view()) {
  <div class="stepper">
    <button class="ghost icon small" aria-label={less} on.click={on.step(-1)}>
      <Icon name={icons.minus}/>
    </button>
    <output>children()</output>
    <button class="ghost icon small" aria-label={more} on.click={on.step(1)}>
      <Icon name={icons.plus}/>
    </button>
  </div>
}
