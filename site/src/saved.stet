import ./rules/example { example_room }

var room = example_room()

pub live plant = @room.plant
