// Who is holding the disk at a given minute or over several, and who is waiting for it.
import ./night { Night }
import ./pipeline { Pipeline }
import ./shot { Pass, Shot }

// The gigabytes that a shot holds in one minute.
pub data Holder { shot: Shot, gigabytes: Int }

// The largest comes first.
pub fn holders_at(night: Night, minute: Int) -> List<Holder> {
  spec shares = night.pipelines().map(it => Holder { shot: it.shot, gigabytes: it.held_at(minute) })

  // Every shot that holds any space is named, and no other, and together they account for all of
  // it.
  claim is_permutation(result, shares.filter(share => share.gigabytes != 0))
  claim result.sum(holder => holder.gigabytes) == night.held_at(minute).sum()
  claim every i in 1..result.size { result[i - 1].gigabytes >= result[i].gigabytes }

  var holders = List<Holder>()
  for position, gigabytes in night.held_at(minute) {
    invariant identical(holders[..], shares[..position].filter(share => share.gigabytes != 0))
    invariant holders.sum(holder => holder.gigabytes) == night.held_at(minute)[..position].sum()

    if gigabytes != 0 {
      holders.push(Holder { shot: night.pipelines()[position].shot, gigabytes })
    }
  }

  holders.sort_by(holder => -holder.gigabytes)
  holders
}

// The gigabytes that a shot holds over some minutes: the most in any one, and their sum.
pub data HolderOverTime { shot: Shot, most: Int, total: Int }

// The largest total comes first, and ties stay in the plan's order.
pub fn holders_over(night: Night, minutes: [Int]) -> List<HolderOverTime> {
  // Every shot that holds space in any of these minutes is named, and no other.
  claim every pipeline in night.pipelines() {
    every minute in minutes {
      pipeline.held_at(minute) <= 0 or any holder in result { holder.shot == pipeline.shot }
    }
  }

  claim every holder in result {
    any pipeline in night.pipelines() {
      pipeline.shot == holder.shot
        and holder.most > 0
        and (any minute in minutes { pipeline.held_at(minute) == holder.most })
        and (every minute in minutes { pipeline.held_at(minute) <= holder.most })
        and holder.total == minutes.sum(minute => pipeline.held_at(minute))
    }
  }

  claim every i in 1..result.size { result[i - 1].total >= result[i].total }

  var holders = List<HolderOverTime>()
  for position, pipeline in night.pipelines() {
    held = minutes.map(minute => night.held_at(minute)[position])
    if held.max() is some(most) and most > 0 {
      holders.push(HolderOverTime { shot: pipeline.shot, most, total: held.sum() })
    }
  }

  holders.sort_by(holder => -holder.total)
  holders
}

// The renders that haven't finished the shot's oldest frame on the disk.
pub fn awaited_passes(pipeline: Pipeline, minute: Int) -> List<Pass> {
  spec oldest_frame = pipeline.freed_earlier + pipeline.freed_at.count(it => it <= minute)
  claim every pass: Pass {
    result.has(pass)
      == (pipeline.shot.renders.has(pass) and not pipeline.has_rendered(pass, oldest_frame, minute))
  }

  oldest = pipeline.freed_by(minute)
  pipeline.shot.renders.keys().filter(pass => not pipeline.is_rendered(pass, oldest, minute))
}

spec fn is_paused(night: Night, shot: Shot, minute: Int) -> Bool {
  any shift in night.shifts {
    shift.job.shot == shot.id
      and any span in shift.spans { span.activity == :paused and span.start <= minute < span.end }
  }
}

pub fn paused_at(night: Night, minute: Int) -> List<Shot> {
  // Every shot with a paused machine is named once, and no other.
  claim result
    == night.pipelines().map(it => it.shot).filter(shot => is_paused(night, shot, minute))

  paused = night.shifts.filter_map(shift => {
    if shift.activity_at(minute) == :paused { some(shift.job.shot) } else { none }
  })

  prove every pipeline in night.pipelines() {
    paused.has(pipeline.shot.id) == is_paused(night, pipeline.shot, minute)
  }

  night.pipelines().map(pipeline => pipeline.shot).filter(shot => paused.has(shot.id))
}

// The first minute at which a simulation is paused, or else the first at which the disk peaks.
pub fn tightest_minute(night: Night) -> Int {
  pauses =
    night.shifts.filter_map(shift => shift.spans.first_where(it => it.activity == :paused)?.start)
  if pauses.min() is some(first) { return first }

  var peak: Int = night.farm.opens
  for minute in night.farm.opens..=night.farm.review {
    if night.used_at(minute) > night.used_at(peak) { peak = minute }
  }

  peak
}
