// The book as a spreadsheet, for the treasurer or the sign shop. It has the columns that can be
// pasted into a new book, and the season's price and renewal.
import csv
import server/backend { User }
import ./access
import ./line
import ./sheet_rows { headings }
import ./sponsor { Contact, Sponsor }
import ./state { State }

// Sponsors come in order of seniority, and then newcomers. Those who have left are left out.
export query sheet(user: User, db: State) -> Text {
  var sheet = csv.Writer.for_people(',')
  sheet.write_row(headings)
  for sponsor in line.by_seniority(db.sponsors.all().values()) {
    if sponsor.left_in is none {
      sheet.write_row(cells(db, sponsor, access.contact(user, db, sponsor.id)))
    }
  }

  "\u{feff}{sheet.take_text()}"  // Without this mark, Excel garbles accents.
}

fn cells(db: State, sponsor: Sponsor, contact: Contact) -> List<Text> {
  [
    blank_or(sponsor.panel()),
    sponsor.name,
    blank_or(sponsor.first_year()),
    sponsor.wishes.map(wish => "{wish}").join(" "),
    contact.person,
    contact.phone,
    contact.email,
    contact.notes,
    blank_or(sponsor.panel().map(panel => db.price_of(panel))),
    if sponsor.has_renewed(db.current_season()) { "yes" } else { "" },
  ]
}

fn blank_or(number: Int?) -> Text { number.map(it => "{it}") else "" }
