// The minute of the night that's being looked at.
import ./planner
import ./rules/holders { tightest_minute }

const minutes_per_second = 50.0

// Until someone chooses a minute, the playhead follows the disk's worst moment.
var chosen: Int? = none

live farm = planner.plan.farm
pub live minute = (@chosen else tightest_minute(planner.night)).clamp(@farm.opens, @farm.review)
pub live is_playing = play.running

pub fn go_to(minute: Int) {
  play.stop()
  @chosen = minute
}

pub fn reset() {
  play.stop()
  @chosen = none
}

pub fn toggle() {
  if @is_playing { play.stop() } else { play() }
}

action play() {
  skip if running

  if @chosen is none or @minute == @farm.review { @chosen = @farm.opens }
  var position = F64(@minute)
  var last_frame = await Window.next_frame()
  while @minute < @farm.review {
    now = await Window.next_frame()

    // A hidden tab gets no frames, so the gap is limited.
    position += min(now - last_frame, 250.0) / 1000.0 * minutes_per_second
    last_frame = now
    @chosen = position.to_int_clamped(@farm.opens, @farm.review)
  }
}
