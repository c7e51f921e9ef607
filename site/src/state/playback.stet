// Plays the storm from its first minute to its last.
import ../grove/harvest { Harvest, Outcome, Verdict }
import ./document
import ./results

// Every storm is played in this many milliseconds, however long it lasts.
const playing_time = 9000.0

// It's none once the storm is over, which is how the page usually stands.
var midway: Int? = none
pub var is_playing = false

pub live duration: Int = results.weather.storm.minutes
pub live minute = @midway else @duration

// The water as it stands at that minute.
pub live now = if @midway is some(at) {
  Harvest(results.grove, results.weather, at)
} else {
  results.harvest
}

pub fn toggle() {
  @is_playing = not @is_playing
  if @midway is none { @midway = 0 }
}

pub fn stop_at(at: Int) {
  @is_playing = false
  @midway = if at < @duration { at } else { none }
}

// A tree that's still short can't be judged until the rain has stopped.
pub fn verdict_so_far(outcome: Outcome) -> Verdict? {
  if @midway is none or outcome.verdict == :watered { outcome.verdict } else { none }
}

pub fn state_of(outcome: Outcome) -> Literal {
  if verdict_so_far(outcome) is some(verdict) { verdict.name } else { "waiting" }
}

task play {
  run while @is_playing

  var clock = F64(@minute), last_frame = await Window.next_frame()
  while clock < F64(@duration) {
    @midway = clock.to_int_clamped()
    frame = await Window.next_frame()

    // A hidden tab gets no frames, and shouldn't skip ahead when it's shown again.
    clock += min(frame - last_frame, 250.0) / playing_time * F64(@duration)
    last_frame = frame
  }

  stop_at(@duration)
}

// Someone who changes the plan wants to see how that turns out.
task skip_to_the_end {
  restart on document.current

  stop_at(@duration)
}
