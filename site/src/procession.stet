// Plays a chronicle through, a death at a time, so that the crown hops along the tree.
import ./rules/chronicle { Chronicle }

const time_per_moment = 1600ms
const time_to_celebrate = 5s

// "Start over" can come partway through, and nothing of the procession shows after that.
pub helper crown_procession(chronicle: Chronicle, is_solved: Bool) {
  var reached: Int? = none

  // This is none unless the procession is under way.
  pub live moment: Int? = if is_solved { @reached } else { none }
  pub live is_celebrating = is_solved and celebrate.running

  pub action play() {
    restart if running

    celebrate.stop()
    for next in 0..chronicle.rulers.size {
      @reached = next
      await sleep(time_per_moment)
    }

    celebrate()
  }

  pub fn skip() {
    play.stop()
    celebrate()
  }

  action celebrate() {
    restart if running

    @reached = none
    await sleep(time_to_celebrate)
  }
}
