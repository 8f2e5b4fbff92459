// The year that the page is showing, and what's on the shelves then.
import ../rules/kind { both }
import ../rules/stops { stops_of }
import ./planner

pub const last = 30

pub type YearsOn = Int where 0 <= it <= last

pub var years_on: YearsOn = 0
pub var is_playing = false

pub live year = planner.current.year + @years_on
pub live shelving = planner.outlook.shelving_after(@years_on)
pub live route_stops = both(kind => stops_of(planner.outlook.of(kind), @shelving.of(kind)))

pub fn go_to(years: YearsOn) {
  @is_playing = false
  @years_on = years
}

pub fn toggle_playing() {
  if @years_on == last { @years_on = 0 }
  @is_playing = not @is_playing
}

task play {
  run while @is_playing

  while @years_on < last {
    @years_on += 1
    if @years_on < last { await sleep(400ms) }
  }

  @is_playing = false
}
