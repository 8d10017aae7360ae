// Keeps a storm's latest wind patterns, so that a period which only changes the speed isn't solved
// again. There are never more than eight, however long the storm is.
import ./forecast { Bearing, Forecast, Stability }
import ./terrain { Terrain }
import ./wind { Winds }

// Each stability keeps its own pattern, since the air often changes between day and night. So does
// a calm, whose direction is often just written as 0.
pub data Slot { stability: Stability, is_calm: Bool }

pub data Pattern { from: Bearing, winds: Winds }

pub type Patterns { pub readonly kept: Map<Slot, Pattern> }

pub fn Patterns.new() -> Patterns { Patterns { kept: Map() } }

// Each pattern is the one that this ground gives.
pub spec fn Patterns.are_over(self, ground: Terrain) -> Bool {
  every slot, each in @kept {
    wind.pattern(ground, each.from, slot.stability) returns winds and identical(each.winds, winds)
  }
}

// There are eight slots.
pub proof fn are_few(solved: Patterns) {
  claim solved.kept.size <= 8

  // A storm's limit of eight solves also counts one that's under way or has failed, and so fills
  // no slot. This leaves room for that one.
  claim every slot: Slot { solved.kept.has(slot) or solved.kept.size < 8 }

  pigeonhole_in_range(
    solved.kept.keys(),
    slot => 2 * Int(slot.stability) + if slot.is_calm { 1 } else { 0 },
    0,
    8,
  )
}

// Returns the wind that a forecast gives alone.
pub fn Patterns.near_ground(edit self, ground: Terrain, forecast: Forecast) -> Winds {
  proved require @are_over(ground)

  claim @are_over(ground)
  claim if succeeds { wind.are_from(result, ground, forecast) }

  slot = Slot { stability: forecast.stability, is_calm: forecast.speed == 0.0 }

  // Bearings of 0 and -0 are equal, but could round differently.
  if @kept.get(slot)?.from.bits() != forecast.from.bits() {
    _ = @kept.swap_remove(slot)  // The solver needs the room.
    found = wind.pattern(ground, forecast.from, forecast.stability)
    @kept[slot] = Pattern { from: forecast.from, winds: found }
  }

  wind.at_speed(@kept[slot].winds, forecast.speed)
}
