// The calendar has a row for each machine, and the night runs from left to right.
import ../planner
import ../rules/block { Block }
import ../rules/plan { BlockId }
import ../rules/words
import ./lanes { Lanes }
import ./timeline { HourLines, across, percent }

pub view Calendar() {
  live farm = planner.plan.farm

  <div class="track" style.--machines="{@farm.machines}">
    <div class="machine-numbers" aria-hidden="true">
      for number in 1..=@farm.machines { <span>"{number}"</span> }
    </div>
    <div id="calendar" role="group" aria-label="Farm calendar">
      <HourLines farm={@farm}/>
      for id, block in planner.plan.blocks key id { <BlockOnCalendar id={id} block={block}/> }
    </div>
  </div>
}

view BlockOnCalendar(id: BlockId, block: Block) {
  live farm = planner.plan.farm
  live name = planner.plan.job_name(block.job)
  live hours = "{words.clock(block.start)} to {words.clock(block.end)}"

  <div
    id="block-{id}"
    class="block shot-{block.job.shot}"
    class.simulation={block.job.step == :simulation}
    role="button"
    tabindex="0"
    aria-label="{@name}, {@hours}, {words.machines(block.machines())}"
    style.left="{across(@farm, block.start)}%"
    style.right="{100.0 - across(@farm, block.end)}%"
    style.top="{percent(block.top, @farm.machines)}%"
    style.bottom="{100.0 - percent(block.bottom, @farm.machines)}%"
  >
    <Lanes id={id} block={block} shifts={planner.night.shifts}/>
    <span class="name">
      {@name}
      if block.machines() > 1 { <b>" ×{block.machines()}"</b> }
    </span>
  </div>
}
