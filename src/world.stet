// A gallery at one moment of one loop.
import ./gallery { Gallery }
import ./grid { Cell }
import ./guards { Guard }
import ./plan { Circuit, Item, Plan }
import ./truth

// One of your selves, counted from 0 for the earliest. The last one is you.
pub type Who = Size

pub data World {
  turn: Size = 0,
  // Where each self is. They pass through one another.
  selves: List<Cell>,
  guards: List<Guard>,
  crates: List<Cell>,
  // Where someone whistled in the turn that has just passed.
  whistles: List<Cell> = [],
  key_holder: Who? = none,
  prize_holder: Who? = none,
  // Switches act on their doors only between turns, so a door that's shown open can be entered.
  open_doors: List<Cell> = [],
}

// Returns the gallery as it is when a loop begins.
pub fn World.new(gallery: Gallery, self_count: Size) -> World {
  World {
    selves: List.filled(self_count, gallery.entrance()),
    crates: gallery.plan.crates,
    guards: gallery.guards.map(round => Guard { pose: round.poses[0] }),
  }
}

pub fn World.you(self) -> Who { @selves.size - 1 }

pub fn World.holder(self, item: Item) -> Who? {
  match item {
    :key => @key_holder
    :prize => @prize_holder
  }
}

pub fn World.is_occupied(self, at: Cell) -> Bool {
  @selves.has(at) or @crates.has(at) or @guards.any(guard => guard.pose.at == at)
}

// Returns whether a guard can walk into this cell, and see into it. The entrance, the exit and
// curtains are shelters, where they can do neither.
pub fn World.is_clear(self, plan: Plan, at: Cell) -> Bool {
  if @crates.has(at) { return false }
  match plan.tile(at) {
    :floor | :switch(_) | :stand(_) => true
    :door(_) | :locked_door => @open_doors.has(at)
    :wall | :statue | :entrance | :exit | :curtain => false
  }
}

pub fn World.is_pressed(self, plan: Plan, circuit: Circuit) -> Bool {
  @selves.any(at => plan.tile(at) == :switch(circuit))
    or @crates.any(at => plan.tile(at) == :switch(circuit))
    or @guards.any(guard => plan.tile(guard.pose.at) == :switch(circuit))
}

pub fn World.has_escaped(self, plan: Plan) -> Bool {
  @prize_holder == @you() and plan.tile(@selves[@you()]) is :exit
}

pub fn World.move_doors(edit self, plan: Plan) {
  claim truth.follows_switches(plan, old @open_doors, self)
  claim self == World { ..old self, open_doors: @open_doors }

  @open_doors = plan.doors.filter(at => match plan.tile(at) {
    // A door never shuts on anything.
    :door(circuit) => @is_pressed(plan, circuit) or @is_occupied(at)
    // The locked door stays open once it's been unlocked.
    else => @open_doors.has(at)
  })
}
