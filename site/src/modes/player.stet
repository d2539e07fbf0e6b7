// Which procedure is open, and which of its stages the diagram shows.
import ../navigation
import ../rules/procedure { Review }
import ../saved

const time_per_step = 1.6s

var wanted_id = 0
var wanted_stage = 0
pub var is_playing = false

// What was wanted may have been removed since.
pub live procedure =
  saved.procedures.get(saved.procedures.find_where(other => other.id == @wanted_id) else 0)

pub live last_stage = @procedure?.steps.size else 0
pub live stage = min(@wanted_stage, @last_stage)

// A verdict is never saved, so it's always about the drawing as it is now.
pub live review = @procedure.map(open => open.review(saved.plant))

pub fn choose(id: Int) {
  @wanted_id = id
  go_to(0)
}

pub fn go_to(next: Int) {
  @wanted_stage = next.clamp(0, @last_stage)
  @is_playing = false
}

pub fn play() {
  @wanted_stage = if @stage == @last_stage { 0 } else { @stage }
  @is_playing = true
}

pub fn pause() { @is_playing = false }

task advance {
  run while @is_playing and navigation.mode == :procedures

  while @stage < @last_stage {
    await sleep(time_per_step)
    @wanted_stage = @stage + 1
  }

  @is_playing = false
}
