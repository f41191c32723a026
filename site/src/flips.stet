// Guards a control that turns into its opposite. Someone who presses it just as it flips meant what
// it said before. Stet only drops such a press if it's a click and the control was replaced.
import calls

const reaction_time = 700ms  // the same as Stet's

pub helper guard(is_on: Bool) {
  var known = is_on
  var has_just_flipped = false

  task watch {
    restart on is_on

    if is_on == @known { return }
    @known = is_on
    @has_just_flipped = true
    await sleep(reaction_time)
    @has_just_flipped = false
  }

  // Call this first in the control's handler.
  pub fn check() {
    if @has_just_flipped {
      fail calls.invalid(
        "That changed just as you pressed it, so nothing was done. Please check it and press again."
      )
    }
  }

  // Says that the person's own press has set it to this, which is no surprise to them.
  pub fn allow(value: Bool) {
    @known = value
    @has_just_flipped = false
  }
}
