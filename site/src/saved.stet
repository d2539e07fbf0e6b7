import ./rules/example { example_room }

var room = example_room()

pub live plant = @room.plant
pub live procedures = @room.procedures

// Every procedure is checked against the drawing as it is now, so no verdict is ever stale.
pub live reviews = Map.of(@procedures, procedure => (procedure.id, procedure.review(@plant)))
