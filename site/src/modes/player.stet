// Which procedure is open, and which of its stages the diagram shows.
import ../navigation
import ../rules/procedure { Review }
import ../saved

const time_per_step = 1.6s

var wanted_id = 0
pub var is_playing = false

// The place is counted from the end, so that it follows a step that's recorded and then undone.
var steps_left: Int? = none

// What was wanted may have been removed since.
pub live procedure =
  saved.procedures.get(saved.procedures.find_where(other => other.id == @wanted_id) else 0)

pub live last_stage = @procedure?.steps.size else 0
pub live stage = max(@last_stage - (@steps_left else @last_stage), 0)

// A verdict is never saved, so it's always about the drawing as it is now.
pub live review = @procedure.map(open => open.review(saved.plant))

pub fn choose(id: Int) {
  @wanted_id = id
  go_to(0)
}

pub fn go_to(next: Int) {
  @steps_left = @last_stage - next.clamp(0, @last_stage)
  @is_playing = false
}

pub fn play() {
  if @stage == @last_stage { go_to(0) }
  @is_playing = true
}

pub fn pause() { @is_playing = false }

task advance {
  run while @is_playing and navigation.mode == :procedures

  while @stage < @last_stage {
    await sleep(time_per_step)
    @steps_left = max(@last_stage - @stage - 1, 0)
  }

  @is_playing = false
}
