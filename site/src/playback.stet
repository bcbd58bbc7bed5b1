// A round is settled at once, and the pictures then catch up with it. Nobody has to wait for them.

const seconds_per_step = 1.5

// `time` follows the target, and is between two steps while the moon is moving.
pub helper playhead(target: Int) {
  pub var time = F64(target)

  task follow {
    restart on target

    goal = F64(target)
    if Window.matches_media("(prefers-reduced-motion: reduce)") { @time = goal }

    // Rewinding is quick, and a jump of many steps takes no longer than one.
    speed = (goal - @time).abs() / seconds_per_step * (if goal < @time { 3.0 } else { 1.0 })
    var last_frame = await Window.next_frame()
    while @time != goal {
      now = await Window.next_frame()
      stride = speed * (now - last_frame) / 1000.0
      last_frame = now
      @time = if (goal - @time).abs() <= stride + 0.001 {
        goal
      } else {
        @time + stride.copysign(goal - @time)
      }
    }
  }
}

// Rises smoothly from 0 to 1 as `time` goes from `start` to `end`.
pub fn ease(time: F64, start: F64, end: F64) -> F64 {
  share = ((time - start) / (end - start)).clamp(0.0, 1.0)
  share * share * (3.0 - 2.0 * share)
}
