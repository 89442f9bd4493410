// The manager's work on the rink itself: its panels and its season.
import calls
import server/backend { Staff }
import ../share/rink { Grade, max_panels_on_wall, Prices, Wall, Year }
import ./state { Panel, State }

pub type PanelCount = Int where 0 <= it <= max_panels_on_wall, "Enter a number from 0 to 20."

// Starts the book, with panels numbered clockwise from the first one on the bench side.
// allow(mass-assignment): The manager sets every price.
export mutation lay_out(
  _: Staff,
  edit db: State,
  season: Year,
  on_each_side: PanelCount,
  on_each_end: PanelCount,
  prices: Prices,
) {
  if db.season is not none { fail calls.invalid("The boards have already been laid out.") }
  if on_each_side + on_each_end == 0 { fail calls.invalid("A rink needs at least one panel.") }

  db.season = season
  db.prices = prices
  for wall in Wall.all {
    count = if wall is :benches | :stands { on_each_side } else { on_each_end }
    for _ in 0..count {
      db.panels.put(db.panels.size() + 1, Panel { wall, grade: usual_grade(wall) })
    }
  }
}

// The crowd faces the benches, and can't see the boards that it sits behind.
table usual_grade(wall: Wall) -> Grade {
  :benches               => :prime
  :away_end or :home_end => :standard
  :stands                => :budget
}
