// Plays each shot as the morning review would see it, holes and all.
import widgets/dialog { Dialog }
import ../planner
import ../rules/pipeline { Pipeline }
import ./water { Pose, Rendered, Unrendered }

const frames_per_second = 24

pub view Screening(on.close) {
  var ticks = 0
  var is_rolling = not Window.matches_media("(prefers-reduced-motion: reduce)")

  task roll {
    run while @is_rolling

    loop {
      await sleep(1s / frames_per_second)
      @ticks += 1
    }
  }

  <Dialog class="screening" aria-labelledby="screening-title" on.close={on.close()}>
    <h2 id="screening-title">"What the review will see"</h2>
    <p class="muted">
      "The pictures are stand-ins, but each shot runs out just where your plan does."
    </p>
    <div class="screens">
      for pipeline in planner.night.pipelines() key pipeline.shot.id {
        <Screen pipeline={pipeline} frame={@ticks % pipeline.shot.frames}/>
      }
    </div>
    <footer class="row">
      <button class="end" on.click={@is_rolling = not @is_rolling}>
        if @is_rolling { "Freeze" } else { "Roll" }
      </button>
      <button autofocus on.click={on.close()}>"Close"</button>
    </footer>
  </Dialog>
}

view Screen(pipeline: Pipeline, frame: Int) {
  live shot = pipeline.shot
  live pose = Pose { time: F64(frame) / F64(@shot.frames), seed: F64(@shot.id) }

  <figure class="shot-{@shot.id}">
    <div class="picture">
      if frame < pipeline.ready() {
        <Rendered pose={@pose}/>
      } else if frame < pipeline.simulated() {
        <Unrendered pose={@pose}/>
        <span class="slate">"Not fully rendered"</span>
      } else {
        <span class="slate">"Not simulated"</span>
      }
    </div>
    <figcaption><b>{@shot.name}</b><span>"Frame {frame + 1} of {@shot.frames}"</span></figcaption>
  </figure>
}
