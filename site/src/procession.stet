// Plays a chronicle through, a death at a time, so that the crown hops along the tree.
import ./rules/chronicle { Chronicle }

const time_per_moment = 1600ms
const time_to_celebrate = 5s

pub helper procession(chronicle: Chronicle) {
  // This is none unless the procession is under way.
  pub var moment: Int? = none
  pub live has_just_ended = celebrate.running

  pub action play() {
    restart if running

    celebrate.stop()
    for next in 0..chronicle.rulers.size {
      @moment = next
      await sleep(time_per_moment)
    }

    celebrate()
  }

  pub fn end() {
    play.stop()
    celebrate()
  }

  action celebrate() {
    restart if running

    @moment = none
    await sleep(time_to_celebrate)
  }
}
