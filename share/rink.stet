// The words for a rink and its seasons, which the server and the page both use.
import json { Json }

// A form shows the message that follows each `where`.
pub type PanelNumber = Int where 1 <= it <= 999, "Enter a panel number from 1 to 999."
pub type Year = Int where 1900 <= it <= 2999, "Enter a year, such as 1998."

// The walls are in clockwise order, from the top of the drawing.
pub table Wall | label: Str {
  benches      | "Bench side"
  away_end     | "Away end"
  stands       | "Stands side"
  home_end     | "Home end"
}

pub table Grade | label: Str {
  prime         | "Prime"
  standard      | "Standard"
  budget        | "Budget"
}

pub type Dollars = Int where 0 <= it <= 1_000_000, "Enter a price in whole dollars."

// What a panel of each grade costs for a season.
pub data Prices { prime: Dollars = 0, standard: Dollars = 0, budget: Dollars = 0 }

pub Prices is Json

pub fn Prices.of(self, grade: Grade) -> Dollars {
  match grade {
    :prime => @prime
    :standard => @standard
    :budget => @budget
  }
}

// The drawing of the rink has room for this many panels on each wall.
pub const max_panels_on_wall = 20

// A season is known by the year in which it starts.
pub fn season_label(season: Int) -> Text { "{season}–{((season + 1) % 100).zero_pad(2)}" }

expect season_label(2027) == "2027–28"
expect season_label(1999) == "1999–00"
