// A gallery at one moment of one loop.
import ./gallery { Gallery }
import ./grid { Cell }
import ./plan { Circuit, Item, Plan }

// One of your selves, counted from 0 for the earliest. The last one is you.
pub type Who = Size

pub data World {
  turn: Size = 0,
  // Where each self is. They pass through one another.
  selves: List<Cell>,
  key_holder: Who? = none,
  prize_holder: Who? = none,
  // Switches act on their doors only between turns, so a door that's shown open can be entered.
  open_doors: List<Cell> = [],
}

// Returns the gallery as it is when a loop begins.
pub fn World.new(gallery: Gallery, self_count: Size) -> World {
  World { selves: List.filled(self_count, gallery.entrance()) }
}

pub fn World.you(self) -> Who { @selves.size - 1 }

pub fn World.holder(self, item: Item) -> Who? {
  match item {
    :key => @key_holder
    :prize => @prize_holder
  }
}

pub fn World.is_occupied(self, at: Cell) -> Bool { @selves.has(at) }

pub fn World.is_pressed(self, plan: Plan, circuit: Circuit) -> Bool {
  @selves.any(at => plan.tile(at) == :switch(circuit))
}

pub fn World.has_escaped(self, plan: Plan) -> Bool {
  @prize_holder == @you() and plan.tile(@selves[@you()]) is :exit
}

pub fn World.move_doors(edit self, floor_plan: Plan) {
  @open_doors = plan.cells.filter(at => match floor_plan.tile(at) {
    // A door never shuts on anything.
    :door(circuit) => @is_pressed(floor_plan, circuit) or @is_occupied(at)
    :locked_door => @open_doors.has(at)
    else => false
  })
}
