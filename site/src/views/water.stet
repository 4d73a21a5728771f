// A stand-in picture of a breaking wave, for one frame of a shot.

const width = 160.0
const height = 90.0

// How far through its shot the frame is, from 0 to 1, and a number that makes each shot differ.
pub data Pose { time: F64, seed: F64 }

fn Pose.crest(self) -> F64 { width * (0.1 + 0.8 * @time) }
fn Pose.strength(self) -> F64 { 0.35 + 0.65 * (@time * 3.14).sin() }

// `depth` counts the layers of water, from 0 at the back.
fn Pose.surface(self, x: F64, depth: F64) -> F64 {
  phase = @time * 14.0 + @seed * 2.0 + depth * 1.7
  ripples = 2.2 * (x / 11.0 - phase).sin() + 0.9 * (x / 4.7 + phase * 1.3).sin()
  from_crest = (x - @crest() + depth * 7.0) / if x + depth * 7.0 > @crest() { 13.0 } else { 30.0 }
  swell = 30.0 * @strength() * (-from_crest * from_crest).exp() / (1.0 + depth * 0.5)
  56.0 + depth * 10.0 + ripples - swell
}

fn point(x: F64, y: F64) -> Text { "{x.to_fixed(1)} {y.to_fixed(1)}" }

fn layer(pose: Pose, depth: F64) -> Text {
  var path = "M-4 {height + 4.0}"
  for x in -4..=164 by 2 { path.add("L{point(F64(x), pose.surface(F64(x), depth))}") }
  "{path}V{height + 4.0}"
}

// Each droplet is thrown from the crest again and again, at its own angle and speed.
fn droplets(pose: Pose) -> Text {
  var path = ""
  for index in 0..70 {
    n = F64(index) + pose.seed
    age = (pose.time * 3.0 + n * 0.618) % 1.0
    x = pose.crest() + age * (6.0 + 26.0 * (n * 12.9).sin())
    lift = age * (44.0 + 22.0 * (n * 78.2).sin()) * pose.strength() - 44.0 * age * age
    path.add("M{point(x, pose.surface(pose.crest(), 0.0) - lift)}h0")
  }

  path
}

fn particles(pose: Pose) -> Text {
  var path = droplets(pose)
  for row in 0..8 {
    for x in 0..=160 by 4 {
      path.add("M{point(F64(x), pose.surface(F64(x), F64(row) * 0.45))}h0")
    }
  }

  path
}

pub view Rendered(pose: Pose) {
  <svg class="rendered" viewBox="0 0 {width} {height}" aria-hidden="true">
    <circle class="sun" cx={128.0 - pose.seed * 13.0} cy="38" r="9"/>
    <path class="spray" d={droplets(pose)}/>
    for depth in 0..3 {
      <path class="layer layer-{depth}" d={layer(pose, F64(depth))}/>
    }
  </svg>
}

// A simulation that hasn't been rendered is only a cloud of points.
pub view Unrendered(pose: Pose) {
  <svg viewBox="0 0 {width} {height}" aria-hidden="true">
    <path class="points" d={particles(pose)}/>
  </svg>
}
