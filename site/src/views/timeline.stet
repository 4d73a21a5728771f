// The time axis that the calendar and the disk chart share.
import ../rules/farm { Farm }
import ../rules/words

pub fn percent(part: Int, whole: Int) -> F64 { 100.0 * F64(part) / F64(whole) }

// How far through the night this minute is, as a percentage.
pub fn across(farm: Farm, minute: Int) -> F64 {
  percent(minute - farm.opens, farm.review - farm.opens)
}

fn hours(farm: Farm) -> List<Int> {
  List.filled_by(24, hour => hour * 60).filter(minute => farm.opens <= minute < farm.review)
}

pub view Ruler(farm: Farm) {
  <div class="ruler" aria-hidden="true">
    for minute in hours(farm) {
      <span class="hour" style.left="{across(farm, minute)}%">{words.clock(minute)}</span>
    }
  </div>
}

pub view HourLines(farm: Farm) {
  for minute in hours(farm) {
    <div class="hour-line" style.left="{across(farm, minute)}%"></div>
  }
}
