import random
import ./block { Block }
import ./farm { at, max_machines }
import ./fixtures {
  block_for, dam_plan, evening_plan, fresh_or_begun, hero_and_wake, patchwork_plan, random_plan,
  reef, reef_plan, small_shot, wave_plan, with_ticks,
}
import ./plan { jobs_of }
import ./shift { Span }

const simulation = Job { shot: 0, step: :simulation }
const water = Job { shot: 0, step: :render(:water) }

test "more render machines help until the simulation can't feed them" {
  // One machine starts at 20:10, and has time for seven frames of 30 minutes.
  expect Night(wave_plan(1)).ready() == 7

  // With three, the last frame is simulated by 22:00 and rendered at once.
  expect Night(wave_plan(3)).pipeline(0).freed_at.last() == at(22, minute: 30)
  expect Night(wave_plan(7)).pipeline(0).freed_at.last() == at(22, minute: 30)
}

test "machines starve until their first frames arrive" {
  expect Night(wave_plan(3)).minutes_spent(water, :starved) == 10 + 20 + 30
}

test "a full disk pauses the simulation until a render frees a frame" {
  night = Night(wave_plan(1, disk: 20))
  expect night.pipeline(0).sim_starts[..4].map(start => start - at(20)) == [0, 10, 40, 70]
  expect night.shifts[0].activity_at(at(20, minute: 20)) == :paused
}

test "a frame that ends as the review begins is ready" {
  blocks: List<Block> = [
    block_for(0, :simulation, 20, 21, 0), block_for(0, :render(:water), 23, 0, 1),
  ]
  expect Night(evening_plan([small_shot(0, "Wave")], blocks: blocks, from: 20)).ready() == 2
}

test "the earlier shot gets the last of the space" {
  blocks: List<Block> = [block_for(0, :simulation, 20, 0, 0), block_for(1, :simulation, 20, 0, 1)]
  night = Night(
    evening_plan([small_shot(1, "Wake"), small_shot(0, "Wave")], blocks: blocks, disk: 30, from: 20)
  )
  expect (night.pipeline(1).held(), night.pipeline(0).held()) == (20, 10)
}

test "no space is saved for a higher shot" {
  var hero = copy hero_and_wake().shots[0], wake = copy hero_and_wake().shots[1]
  hero.frame_size = 80
  wake.renders[:water] = 10
  edited = hero_and_wake().with_shot(hero).with_shot(wake)
  plan = edited.with_block(0, block_for(0, :simulation, 20, 23, 0)) else panic("it's free")
  expect Night(plan).pipelines().map(pipeline => pipeline.ready()) == [0, 23]
}

test "a render's frame runs on into the next block, but only on its own machine and with no gap" {
  (top, machines, start, ready) =
    each((1, 1, at(21), 5), (2, 3, at(21), 8), (1, 3, at(21, minute: 15), 6))

  first = block_for(0, :render(:water), 19, 21, 1, machines: 3)
  second = Block { ..block_for(0, :render(:water), 21, 23, top, machines: machines), start }
  expect Night(dam_plan([first, second])).ready() == ready
}

// The tests below go by the spans that the calendar draws. The parts of a simulation's frame that
// passed from one block to another are joined up.
fn frames_worked(night: Night, job: Job) -> List<Span> {
  spans = night.shifts.filter(shift => shift.job == job).flat_map(shift => shift.spans)
  var frames = List<Span>()
  for span in spans.sorted_by(span => span.start) {
    if span.activity == :working { frames.push(span) }
    if span.activity == :taking_over {
      expect frames.last()?.end == span.start
      frames[frames.size - 1].end = span.end
    }
  }

  frames
}

test "the shifts' spans fill the blocks exactly" (seed: u32) {
  plan = random_plan(seed)
  night = Night(plan)
  for shift in night.shifts {
    var minute: Int = shift.start
    for span in shift.spans {
      expect span.start == minute and span.end > minute
      minute = span.end
    }

    expect minute == shift.end
  }

  blocks = plan.blocks.values()
  expect night.shifts.sum(it => it.end - it.start) == blocks.sum(it => it.machines() * it.minutes())
  for block in blocks {
    for machine in block.top..block.bottom {
      own = night.shifts.filter(it => it.job == block.job and it.machine == machine)
      expect own.count(it => it.start <= block.start and block.end <= it.end) == 1
    }
  }
}

test "the spans keep the rules, and agree with the disk and the report" (seed: u32) {
  plan = random_plan(seed)
  night = Night(plan)
  for position, shot in plan.shots {
    worked = jobs_of(shot).map(job => frames_worked(night, job))
    (simulated, renders) = (worked[0], worked[1..])
    for frame in 1..simulated.size { expect simulated[frame - 1].end <= simulated[frame].start }
    for render in renders {
      for frame, span in render { expect simulated[frame].end <= span.start }
    }

    for minute in plan.farm.opens..=plan.farm.review {
      written = simulated.count(span => span.start <= minute)
      freed = renders.map(render => render.count(span => span.end <= minute)).min() else 0
      expect night.held_at(minute)[position] == (written - freed) * shot.frame_size
    }

    expect renders.map(render => render.size).min() == night.pipeline(shot.id).ready()
  }
}

test "a simulation runs just the same on one machine as on several" (seed: u32) {
  plan = fresh_or_begun(random_plan(seed), seed)
  var thin = plan.blocks
  for _, edit block in thin {
    if block.job.step == :simulation { block.bottom = block.top + 1 }
  }

  thinned = Plan.of(plan.farm, plan.shots, thin) else panic("thinner blocks can't overlap")
  expect Night(thinned).pipelines() == Night(plan).pipelines()
}

test "a simulation runs just the same with another machine in the hours that it has" (seed: u32) {
  drawn = random_plan(seed)
  extra = min(drawn.farm.machines, max_machines - 1)
  plan = drawn
    .with_farm(Farm { ..drawn.farm, machines: extra })
    .with_farm(Farm { ..drawn.farm, machines: extra + 1 })

  night = Night(plan)
  for shot in plan.shots {
    job = Job { shot: shot.id, step: :simulation }

    // The extra machine has one block for each stretch of the night that the job is booked for.
    var stretches = List<Block>()
    for block in plan.blocks_for(job).values().sorted_by(block => block.start) {
      if edit stretches.last() is some(last) and block.start <= last.end {
        last.end = max(last.end, block.end)
      } else {
        stretches.push(Block { ..block, top: extra, bottom: extra + 1 })
      }
    }

    var helped = plan
    for block in stretches {
      helped = helped.with_block(helped.unused_block_id(), block) else panic("the machine is free")
    }

    expect Night(helped).pipelines() == night.pipelines()
  }
}

test "the frames depend on the blocks' hours and sizes, and not on their age, ids or rows" (
  seed: u32,
) {
  plan = random_plan(seed)
  var flipped = Map<Int, Block>()
  for id, block in plan.blocks.values().reversed() {
    (top, bottom) = (plan.farm.machines - block.bottom, plan.farm.machines - block.top)
    flipped[id] = Block { ..block, top, bottom }
  }

  upside_down =
    Plan.of(plan.farm, plan.shots, flipped) else panic("a flip can't make blocks overlap")
  expect Night(upside_down).pipelines() == Night(plan).pipelines()
}

test "the frames don't depend on how a job's machines and minutes are cut into blocks" (seed: u32) {
  set_time_limit(120s)
  var rng = random.new(seed)
  plan = fresh_or_begun(each(random_plan(seed), patchwork_plan(seed)), seed)
  var pieces = List<Block>()
  for _, block in plan.blocks {
    (minute, row) = (rng.between(block.start, block.end), rng.between(block.top, block.bottom))
    pieces.push(Block { ..block, end: minute })
    pieces.push(Block { ..block, start: minute, bottom: row })
    pieces.push(Block { ..block, start: minute, top: row })
  }

  var blocks = Map<Int, Block>()
  for id, piece in pieces.filter(it => it.fits(plan.farm)) { blocks[id] = piece }
  cut_up = Plan.of(plan.farm, plan.shots, blocks) else panic("the pieces can't overlap")
  expect Night(cut_up).pipelines() == Night(plan).pipelines()
}

test "a render that can come later holds back no frame, but still holds its files" {
  night = Night(reef_plan(shot: reef(later: [:mist])))
  expect Night(reef_plan()).ready() == 3 and night.ready() == 12
  expect night.used_at(at(23)) == (12 - 3) * 2

  // With room for four frames, the simulation gets another only as mist finishes one.
  expect Night(reef_plan(shot: reef(later: [:mist]), disk: 8)).ready() == 4 + 3
}

test "a tick changes no machine's work and no file, and never costs a ready frame" (seed: u32) {
  set_time_limit(120s)
  plan = fresh_or_begun(random_plan(seed), seed)
  (night, ticked) = (Night(plan), Night(with_ticks(plan, seed)))
  expect ticked.shifts == night.shifts and ticked.disk.readings == night.disk.readings
  for shot in plan.shots {
    expect ticked.pipeline(shot.id).ready() >= night.pipeline(shot.id).ready()
  }
}
