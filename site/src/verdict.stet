// Tells a driver how far along their dish is, and whether it still suits their window.
import icons { Icon }
import ../../share/meal { Meal }
import ../../src/diner { DinerClock }
import ./connection
import ./times
import ./words

pub view Verdict(meal: Meal, clock: DinerClock) {
  (is_fine, sentence) = if connection.is_lost {
    (false, connection.notice(clock))
  } else {
    news(meal, clock)
  }

  <p class="verdict" class.success={is_fine} class.danger={not is_fine} role="status">
    <Icon name={if is_fine { icons.circle_check } else { icons.triangle_alert }}/>
    <span>{sentence}</span>
  </p>
}

spec fn warns_of_wait(sentence: Str) -> Bool {
  sentence.starts_with("Won't be ready") or sentence.starts_with("Only keeps")
}

// Whether all is well, and the sentence that the driver reads.
fn news(meal: Meal, clock: DinerClock) -> (Bool, Text) {
  spec is_here = meal.arrived_at is not none
  spec is_expected = not is_here and clock.now <= meal.window.latest
  spec is_good = meal.is_done(clock.now) and meal.keeps_until(clock.now)
  spec is_stale = meal.is_done(clock.now) and not meal.keeps_until(clock.now)
  spec will_keep = meal.keeps_until(meal.window.latest)

  claim (result.1 == "It's ready. Come to the counter.") == (is_here and is_good)
  claim (result.1 == "It's ready, and keeps for the rest of your window.")
    == (is_expected and is_good and will_keep)
  claim (result.1 == "Suits your window.")
    == (is_expected and not is_good and meal.fit(clock.now) is :suits)
  claim warns_of_wait(result.1) == (is_expected and meal.fit(clock.now) is :late | :late_and_spoils)
  claim result.0
    == if is_here { not is_stale } else { is_expected and meal.fit(clock.now) is :suits }

  // However dishes come to be judged, nobody is told to wait for one that's done.
  claim if meal.is_done(clock.now) { not warns_of_wait(result.1) }

  if meal.has_arrived() { at_the_diner(meal, clock) } else { on_the_road(meal, clock) }
}

fn on_the_road(meal: Meal, clock: DinerClock) -> (Bool, Text) {
  if meal.window.latest < clock.now {
    return (false, "Your window has passed. Change it, so that the cook knows when to expect you.")
  }

  ready = times.moment(clock, meal.finish_time(clock.now))
  until = times.moment(clock, meal.good_until(clock.now))
  keeps = meal.dish.keep_time()
  match meal.fit(clock.now) {
    :suits if meal.stage(clock.now) is :ready =>
      (true, "It's ready, and keeps for the rest of your window.")
    :suits => (true, "Suits your window.")
    :late if not meal.is_started() and meal.window.width() > keeps => (
      false,
      "Only keeps {words.length(keeps)}, so it can't cover your window. It will be ready at {ready}, and you may have to wait.",
    )
    :late => (false, "Won't be ready until {ready}, so you may have to wait.")
    :spoils => (false, "Only good until {until}, which is before your window ends.")
    :late_and_spoils => (false, "Won't be ready until {ready}, and is only good until {until}.")
    :past_its_best => (false, "It has been past its best since {until}. Have a word with the cook.")
  }
}

fn at_the_diner(meal: Meal, clock: DinerClock) -> (Bool, Text) {
  ready = times.moment(clock, meal.finish_time(clock.now))
  match meal.stage(clock.now) {
    :waiting if clock.now < meal.start_time() =>
      (true, "The cook knows that you're here. It should be ready at {ready}.")
    :waiting =>
      (true, "The cook knows that you're here. It takes {words.length(meal.dish.cook_time())}.")
    :cooking => (true, "It will be ready at {ready}.")
    :ready => (true, "It's ready. Come to the counter.")
    :past_its_best => (false, "It has waited longer than it keeps. Have a word with the cook.")
  }
}

pub view StageBadge(meal: Meal, clock: DinerClock) {
  if connection.is_lost { return }
  match meal.stage(clock.now) {
    :waiting => <span class="badge">"Not started"</span>
    :cooking => <span class="badge warning">"Cooking"</span>
    :ready => <span class="badge success">"Ready"</span>
    :past_its_best => <span class="badge danger">"Past its best"</span>
  }
}
