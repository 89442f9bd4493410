// One panel's own page: who has it, who is in line for it, and what would follow if it were filled.
import server/backend { Now, User }
import ./boards { Tile }
import ./line
import ./plan
import ./preview { Preview }
import ./sponsor { Sponsor }
import ./state { State }
import ./vacancies { Vacancy }

pub data Holder { id: Text, name: Text, first_year: Int? }

// `choice` is 1 if the panel is their first wish, and none for a newcomer who hasn't named it.
pub data InLine {
  key id: Text,
  name: Text,
  first_year: Int?,
  panel: Int?,
  choice: Int?,
  has_passed: Bool,
}

pub data PanelFile {
  tile: Tile,
  holder: Holder?,
  vacancy: Vacancy?,
  line: List<InLine>,
  preview: Preview,
}

export query one(user: User, db: State, now: Now, number: Int) -> PanelFile {
  (panel, opening) = (db.panel(number), db.openings.get(number))
  passed = opening?.passed else []
  hopefuls = line.line_for(db.sponsors.all().values(), number)
  PanelFile {
    tile: boards.tile(db, number, panel),
    holder: db.holder(number)
      .map(it => Holder { id: it.id, name: it.name, first_year: it.first_year() }),
    vacancy: opening.map(
      it => vacancies.describe(user, db, now, number, it, plan.play_out(db).steps)
    ),
    line: hopefuls.map(sponsor => in_line(sponsor, number, passed)),
    preview: preview.of_panel(db, number),
  }
}

fn in_line(sponsor: Sponsor, panel: Int, passed: [Text]) -> InLine {
  InLine {
    id: sponsor.id,
    name: sponsor.name,
    first_year: sponsor.first_year(),
    panel: sponsor.panel(),
    choice: sponsor.wishes.find(panel).map(index => index + 1),
    has_passed: passed.has(sponsor.id),
  }
}
