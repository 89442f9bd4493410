// The manager's work on the rink itself: its layout, its season and its prices.
import calls { Edit, Seen }
import time
import server/backend { Staff, Tx }
import ../share/rink { Grade, max_panels_on_wall, Prices, season_label, Wall, Year }
import ./history
import ./state { Panel, State }

pub type PanelCount = Int where 0 <= it <= max_panels_on_wall, "Enter a number from 0 to 20."

// Starts the book, with panels numbered clockwise from the first one on the bench side.
// allow(mass-assignment): The manager sets every price.
export mutation lay_out(
  _: Staff,
  edit db: State,
  edit tx: Tx,
  season: Year,
  on_each_side: PanelCount,
  on_each_end: PanelCount,
  prices: Prices,
) {
  if db.season is not none { fail calls.invalid("The boards have already been laid out.") }
  if on_each_side + on_each_end == 0 { fail calls.invalid("A rink needs at least one panel.") }
  if (season - time.date(tx.now).year).abs() > 1 {
    fail calls.invalid("Choose last year, this year or next year.", field: "season")
  }

  db.season = season
  db.prices = prices
  for wall in Wall.all {
    count = if wall is :benches | :stands { on_each_side } else { on_each_end }
    for _ in 0..count {
      db.panels.put(db.panels.size() + 1, Panel { wall, grade: usual_grade(wall) })
    }
  }

  text = "The book was started for {season_label(season)}, with {db.panels.size()} panels."
  history.add(edit db, edit tx, :rink, text)
}

// The crowd faces the benches, and can't see the boards that it sits behind.
table usual_grade(wall: Wall) -> Grade {
  :benches               => :prime
  :away_end or :home_end => :standard
  :stands                => :budget
}

pub data Settings { season: Year, prices: Prices }

export query settings(_: Staff, db: State) -> Settings {
  Settings { season: db.current_season(), prices: db.prices }
}

// A renewal names its season, so everyone is to renew again without any sponsor's row changing.
export mutation start_next_season(_: Staff, edit db: State, edit tx: Tx, seen: Seen<Year>) {
  db.check_season(seen.value)
  season = seen.value + 1
  if season > time.date(tx.now).year + 1 {
    fail calls.invalid(
      "It's too early for {season_label(season)}. It can be started in {season - 1}."
    )
  }

  db.season = Year.of(season) else panic("the clock is past the last season")
  history.add(edit db, edit tx, :rink, "The {season_label(season)} season was started.")
}

// allow(mass-assignment): The manager sets every price.
export mutation set_prices(_: Staff, edit db: State, edit tx: Tx, change: Edit<Prices>) -> Prices {
  prices = change.over(db.prices)
  if prices != db.prices {
    db.prices = prices
    listed = Grade.all.map(grade => "{grade.name} ${prices.of(grade).with_commas()}").join(", ")
    history.add(edit db, edit tx, :rink, "The prices were set to {listed}.")
  }

  prices
}
