// What the server saves. Rows are held in memory, and each change is synced to a log on disk before
// the reply is sent. rules.stet has the rules that every change has to follow, and soundness.stet
// says how the rows have to agree.
part rules
part soundness

import calls
import server/members
import server/private_rows { Private }
import server/saved_state
import server/store
import ../share/rink { Grade, Prices, season_label, Wall, Year }
import ./line
import ./roles { Role }
import ./sponsor { Contact, name_key, Sponsor }

// A form shows the message that follows each `where`.
pub type UserName = Text
  where not it.is_blank() and it.char_count() <= 100, "Enter a name of up to 100 characters."

pub type PanelNote = Text where it.char_count() <= 120, "Keep the note to 120 characters."

pub data Panel { wall: Wall, grade: Grade, note: PanelNote = "" }

pub data SponsorIndexes { panel: store.Index<Int>, name: store.Index<Text> }

pub SponsorIndexes is store.Indexes<Text, Sponsor> {
  fn add_keys(edit self, _id: Text, sponsor: Sponsor) {
    // With add_unique, a book wouldn't open if an earlier release's name_key had told two of its
    // names apart. A rule keeps new names unique instead.
    @name.add(name_key(sponsor.name))
    if sponsor.panel() is some(panel) { @panel.add(panel) }
  }
}

// `is_accepted` says that the sponsor has said yes, and that the manager has yet to record the
// move.
pub data Offer { sponsor_id: Text, made_at: Moment, made_by: Text, is_accepted: Bool = false }

// An open panel. There's room for just one offer, and `passed` has those who have turned it down.
pub data Opening { since: Moment, offer: Offer? = none, passed: List<Text> = [] }

// `entry` is for entering a business, and for correcting, renaming or striking out that entry.
pub type HistoryKind = entry | renewal | wishes | departure | offer | pass | move | rink

// A line of the history. Its text has the names that were in use at the time.
pub data HistoryRow {
  at: Moment,
  by: Text,
  kind: HistoryKind,
  text: Text,
  sponsor_id: Text?,
  panels: List<Int>,
}

pub data HistoryIndexes { sponsor: store.Index<Text>, panel: store.Index<Int> }

pub HistoryIndexes is store.Indexes<Text, HistoryRow> {
  fn add_keys(edit self, _id: Text, row: HistoryRow) {
    if row.sponsor_id is some(id) { @sponsor.add(id) }
    for panel in row.panels { @panel.add(panel) }
  }
}

pub type State {
  // The season that sponsors are renewing for. It's none until the boards have been laid out.
  pub season: Year? = none,
  pub prices: Prices = Prices {},
  pub names: store.Table<Text, UserName> = store.Table(),  // by account id
  // The manager who last invited each account, by their ids. Earlier releases didn't record it.
  pub inviters: store.Table<Text, Text> = store.Table(),
  pub panels: store.Table<Int, Panel> = store.Table(),  // by number
  pub sponsors: store.Table<Text, Sponsor, store.InMemory, SponsorIndexes> = store.Table(),
  pub contacts: store.Table<Text, Private<Contact>> = store.Table(),  // by sponsor id
  pub openings: store.Table<Int, Opening> = store.Table(),  // by panel
  pub last_ticket: Int = 0,  // The last that a newcomer was given.
  pub history: store.Table<Text, HistoryRow, store.InMemory, HistoryIndexes> = store.Table(),
}

pub State is store.Tables

pub const database = saved_state.Database<State>.new()

// People sign in with an email address that they've shown is theirs. Their session is in a cookie.
pub const store_options: saved_state.Options = saved_state.Options {
  members: members.Options {
    token_transport: :cookie,
    names: :confirmed_emails,
    top_role: Role.manager.rank(),  // so that a manager who leaves can be removed by the next one
  },
}

// ## Finding rows

pub fn State.current_season(self) -> Year {
  @season else fail calls.invalid("The boards haven't been laid out yet.")
}

// Refuses a call from a screen that was showing an earlier season.
pub fn State.check_season(self, seen: Year) {
  season = @current_season()
  if seen != season {
    fail calls.invalid("The book is now on the {season_label(season)} season. Have another look.")
  }
}

pub fn State.sponsor(self, id: Str) -> Sponsor {
  @sponsors.get(id) else fail calls.not_found("That business isn't in the book.")
}

pub fn State.panel(self, number: Int) -> Panel {
  @panels.get(number) else fail calls.not_found("There's no panel {number}.")
}

pub fn State.grade_of(self, panel: Int) -> Grade {
  @panels.get(panel)?.grade else panic("a panel that's held or open isn't removed")
}

pub fn State.price_of(self, panel: Int) -> Int { @prices.of(@grade_of(panel)) }

// How much more a business would pay after a move. `from` is none for a newcomer.
pub fn State.extra_cost(self, from: Int?, to: Int) -> Int {
  @price_of(to) - (from.map(held => @price_of(held)) else 0)
}

pub fn State.holder(self, panel: Int) -> Sponsor? {
  if @holder_count(panel) == 0 { return none }
  @sponsors.all_with_key(it => it.panel, panel).values().first() else panic("one was counted")
}

pub fn State.holder_count(self, panel: Int) -> Int {
  // The rules and the code both call this, so this claims that it counts the right sponsors.
  claim (result > 0) == any _, sponsor in @sponsors.contents() { sponsor.panel() == panel }

  @sponsors.count_by(it => it.panel, panel)
}

pub fn State.first_in_line(self, panel: Int, passed: [Text]) -> Sponsor? {
  // The rules and the code both call this, so this claims that it overlooks no sponsor in the book.
  claim every id: Text {
    if @sponsors.row(id) is some(other) and other.wants(panel) and not passed.has(other.id) {
      result is some(first) and not line.goes_before(other, first)
    }
  }

  line.next_in_line(@sponsors.all().values(), panel, passed)
}

// Whose turn it is: whoever has the offer, or else the first in line.
pub fn State.taker(self, panel: Int, opening: Opening) -> Sponsor? {
  if opening.offer is some(offer) {
    @sponsors.get(offer.sponsor_id)
  } else {
    @first_in_line(panel, opening.passed)
  }
}

// The first in line, if the panel is on offer to someone else.
pub fn State.overtaker(self, panel: Int, opening: Opening) -> Sponsor? {
  claim if result is some(first) {
    opening.offer is some(offer)
      and first.id != offer.sponsor_id
      and first == @first_in_line(panel, opening.passed)
  }

  // The harm: someone who ranks above the business with the offer is waiting, and nobody is told.
  claim if @is_sound() and result is none and opening.offer is some(offer) {
    every _, other in @sponsors.contents() {
      if other.wants(panel) and not opening.passed.has(other.id) {
        @sponsors.row(offer.sponsor_id) is some(offered) and not line.goes_before(other, offered)
      }
    }
  }

  offer = try opening.offer
  first = try @first_in_line(panel, opening.passed)
  if first.id == offer.sponsor_id { none } else { first }
}
