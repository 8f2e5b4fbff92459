// Finds the pointer on the floor plan, however far that's zoomed.
import page
import ../rules/frontage { Spot }
import ../state/planner

// The feet that are drawn outside each wall.
pub const margin = 1

pub fn spot_of(event: PointerEvent) -> Spot {
  box = page.rect("#floor") else panic("the event came from the floor plan")
  feet_per_pixel = F64(planner.current.floor.room.width + 2 * margin) / box.width
  Spot {
    x: (event.client_x - box.x) * feet_per_pixel - F64(margin),
    y: (event.client_y - box.y) * feet_per_pixel - F64(margin),
  }
}
