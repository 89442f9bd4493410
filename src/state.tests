// These tests break each rule on purpose. The mutations never do, so nothing else would notice if
// a rule were weakened or removed.
import ./sponsor { BusinessName, newcomer, placed }

// Ace is on panel 1 and Bolt is on 2, and both want 3, which is open. Zed is waiting.
fn sample() -> State {
  var book = State { season: 2027, last_ticket: 1 }
  for number in 1..=4 {
    book.panels.put(number, Panel { wall: :benches, grade: :prime })
  }

  put(edit book, placed("Ace", 1990, 1, wishes: [3]))
  put(edit book, placed("Bolt", 2000, 2, wishes: [3]))
  put(edit book, newcomer("Zed", 1))
  book.openings.put(3, Opening { since: Moment.epoch() })
  book.history.put("1", history_row("It began."))
  book
}

fn put(edit book: State, sponsor: Sponsor) { book.sponsors.put(sponsor.id, sponsor) }

fn offer_to(edit book: State, sponsor_id: Str, passed: List<Text> = []) {
  offer = Offer { sponsor_id, made_at: Moment.epoch(), made_by: "ann" }
  book.openings.put(3, Opening { since: Moment.epoch(), offer, passed })
}

fn on_offer_to_ace() -> State {
  var book = sample()
  offer_to(edit book, "Ace")
  book
}

fn take_three(edit book: State, name: BusinessName, first_year: Year) {
  if book.sponsors.get(name)?.panel() is some(freed) {
    book.openings.put(freed, Opening { since: Moment.epoch() })
  }

  put(edit book, Sponsor { ..placed(name, first_year, 3), has_moved: true })
  book.openings.remove(3)
}

fn history_row(text: Str) -> HistoryRow {
  HistoryRow { at: Moment.epoch(), by: "ann", kind: :rink, text, sponsor_id: none, panels: [] }
}

fn set_wishes(edit book: State, id: Text, wishes: List<Int>) {
  expect book.sponsors.update(id, sponsor => { sponsor.wishes = copy wishes })
}

fn drop_wish_for_three(edit book: State, id: Text) {
  set_wishes(edit book, id, [])
  book.history.put("2", HistoryRow {
    ..history_row("It was dropped."),
    kind: :wishes,
    sponsor_id: id,
    panels: [3],
  })
}

// Returns the name of the rule that stops Ann, in this role, from making this edit to the sample.
fn broken_rule(
  role: Role,
  before: State = sample(),
  writes_history: Bool = true,
  make_edit: fn(edit State),
) -> Text? {
  var after = copy before, tx = saved_state.fake_tx("ann", Moment.epoch(), role.rank())
  make_edit(edit after)
  if writes_history { after.history.put("9", history_row("Ann made an edit.")) }
  saved_state.run_rules(before, after, edit tx)
  tx.broken_rule.map(broken => Text(broken.text()))
}

test "only the manager sets an account's name" {
  (rule, id) = ("only the manager sets an account's name", each("ann", "bo"))
  var named = sample()
  named.names.put(id, "Vi")
  before = each(sample(), copy named)
  expect broken_rule(:volunteer, before: before, book => book.names.put(id, "Boss")) == rule
  expect broken_rule(:volunteer, before: named, book => book.names.remove(id)) == rule
  expect broken_rule(:manager, before: before, book => book.names.put(id, "Boss")) is none
}

test "an invitation's sender is a manager who can sign in" {
  expect broken_rule(:manager, book => book.inviters.put("bo", "nobody"))
    == "an invitation's sender is a manager who can sign in"
}

test "only the manager changes the panels, prices or season" {
  rule = "only the manager changes the panels, prices or season"
  expect broken_rule(:volunteer, book => { book.season = 2028 }) == rule
  expect broken_rule(:volunteer, book => { book.prices.prime = 1 }) == rule
  expect broken_rule(:volunteer, book => book.panels.remove(4)) == rule
  expect broken_rule(:manager, book => { book.season = 2028 }) is none
}

test "only the manager puts a sponsor on a panel" {
  rule = "only the manager puts a sponsor on a panel"
  expect broken_rule(:volunteer, book => put(edit book, placed("Cove", 2010, 4))) == rule
  expect broken_rule(:manager, book => put(edit book, placed("Cove", 2010, 4))) is none
}

test "two sponsors are never on one panel" {
  rule = "two sponsors are never on one panel"
  expect broken_rule(:manager, book => put(edit book, placed("Cove", 2010, 1))) == rule
  expect broken_rule(:manager, book => {
    put(edit book, placed("Cove", 2010, 4))
    put(edit book, placed("Dale", 2010, 4))
  }) == rule
}

test "a sponsor's id is their key, and their ticket has been issued" {
  rule = "a sponsor's id is their key, and their ticket has been issued"
  expect broken_rule(:manager, book => book.sponsors.put("Cove", placed("Dale", 2010, 4))) == rule
  expect broken_rule(:manager, book => put(edit book, newcomer("Acme", 2))) == rule
}

test "only the manager renames a business" {
  renamed = each(
    Sponsor { ..placed("Bolt", 2000, 2, wishes: [3]), name: "BOLT" },
    Sponsor { ..newcomer("Zed", 1), name: "Acme" },
  )

  expect broken_rule(:volunteer, book => put(edit book, renamed))
    == "only the manager renames a business"
  expect broken_rule(:manager, book => put(edit book, renamed)) is none
}

test "a business isn't given another's name" {
  twin = Sponsor { ..placed("Bolt", 2000, 2, wishes: [3]), name: "ACE " }
  expect broken_rule(:manager, book => put(edit book, twin))
    == "a business isn't given another's name"

  // Two that an earlier release saved can still be worked on.
  var saved = sample()
  put(edit saved, twin)
  expect broken_rule(:manager, before: saved, book => drop_wish_for_three(edit book, "Bolt"))
    is none
}

test "the history is only added to" {
  rule = "the history is only added to"
  expect broken_rule(:manager, book => book.history.remove("1")) == rule
  expect broken_rule(:manager, book => book.history.put("1", history_row("It didn't."))) == rule
  expect broken_rule(:volunteer, book => book.history.put("2", history_row("It went on."))) is none
}

test "a move or a departure opens the old panel" {
  gone = Sponsor { ..placed("Ace", 1990, 1, wishes: [3]), left_in: 2027 }
  rule = "a move or a departure opens the old panel"
  expect broken_rule(:manager, book => put(edit book, gone)) == rule
  expect broken_rule(:manager, before: on_offer_to_ace(), book => {
    take_three(edit book, "Ace", 1990)
    book.openings.remove(1)
  }) == rule

  expect broken_rule(:volunteer, book => {
    put(edit book, gone)
    book.openings.put(1, Opening { since: Moment.epoch() })
  }) is none
}

test "an open panel has no sponsor on it" {
  rule = "an open panel has no sponsor on it"
  expect broken_rule(:manager, book => book.openings.put(1, Opening { since: Moment.epoch() }))
    == rule
}

test "a panel is offered to one sponsor at a time, in turn" {
  rule = "a panel is offered to one sponsor at a time, in turn"
  expect broken_rule(:volunteer, book => offer_to(edit book, "Ace")) is none
  expect broken_rule(:manager, book => offer_to(edit book, each("Bolt", "Zed"))) == rule
  expect broken_rule(:manager, before: on_offer_to_ace(), book => offer_to(edit book, "Bolt"))
    == rule
}

test "nobody loses their turn without having had the offer" {
  rule = "nobody loses their turn without having had the offer"
  passed = Opening { since: Moment.epoch(), passed: ["Ace"] }
  expect broken_rule(:manager, book => book.openings.put(3, passed)) == rule
  expect broken_rule(:manager, book => offer_to(edit book, "Bolt", passed: ["Ace"])) == rule
  expect broken_rule(:volunteer, before: on_offer_to_ace(), book => book.openings.put(3, passed))
    is none
}

test "whoever has an offer still wants the panel, and hasn't passed" {
  rule = "whoever has an offer still wants the panel, and hasn't passed"
  offered = on_offer_to_ace()
  expect broken_rule(:volunteer, before: offered, book => drop_wish_for_three(edit book, "Ace"))
    == rule
  expect broken_rule(:volunteer, before: offered, book => offer_to(edit book, "Ace", passed: [
    "Ace",
  ])) == rule
}

test "a panel only goes to whoever has its offer or left it, unless it's blank" {
  rule = "a panel only goes to whoever has its offer or left it, unless it's blank"
  offered = on_offer_to_ace()
  expect broken_rule(:manager, before: offered, book => take_three(edit book, "Ace", 1990)) is none
  expect broken_rule(:manager, before: offered, book => take_three(edit book, "Bolt", 2000)) == rule
  expect broken_rule(:manager, book => take_three(edit book, "Ace", 1990)) == rule
  expect broken_rule(:manager, book => put(edit book, placed("Ace", 1990, 4, wishes: [3]))) == rule
  expect broken_rule(:manager, book => put(edit book, placed("Zed", 2027, 4))) == rule
}

test "only the manager changes a first year or deletes a sponsor" {
  rule = "only the manager changes a first year or deletes a sponsor"
  expect broken_rule(:volunteer, book => put(edit book, placed("Bolt", 1950, 2))) == rule
  expect broken_rule(:volunteer, book => book.sponsors.remove("Bolt")) == rule
  expect broken_rule(:manager, book => put(edit book, placed("Bolt", 1950, 2, wishes: [3]))) is none
}

test "a panel that's held or open exists" {
  rule = "a panel that's held or open exists"
  expect broken_rule(:manager, before: passed_by(["Ace", "Bolt"]), book => book.panels.remove(3))
    == rule
  expect broken_rule(:manager, book => put(edit book, placed("Cove", 2010, 9))) == rule
  expect broken_rule(:manager, book => book.panels.remove(4)) is none
}

test "a move closes the new panel's opening" {
  expect broken_rule(:manager, before: on_offer_to_ace(), book => {
    opening = book.openings.get(3) else never
    take_three(edit book, "Ace", 1990)
    book.openings.put(3, Opening { ..opening, offer: none })
  }) == "an open panel has no sponsor on it"
}

test "a panel stays open until it's taken or removed" {
  before = each(sample(), on_offer_to_ace())
  expect broken_rule(each(:volunteer, :manager), before: before, book => book.openings.remove(3))
    == "a panel stays open until it's taken or removed"
}

fn remove_panel(edit book: State, panel: Int) {
  book.panels.remove(panel)
  book.openings.remove(panel)
}

test "a panel that's held or on offer is never removed" {
  rule = "a panel that's held or on offer is never removed"
  expect broken_rule(:manager, book => remove_panel(edit book, 1)) == rule
  expect broken_rule(:manager, before: on_offer_to_ace(), book => remove_panel(edit book, 3))
    == rule
  expect broken_rule(:manager, book => remove_panel(edit book, 4)) is none
}

fn passed_by(passed: List<Text>) -> State {
  var book = sample()
  book.openings.put(3, Opening { since: Moment.epoch(), passed })
  book
}

test "a panel stays open while a sponsor is in line for it" {
  owed = each(sample(), passed_by(["Ace"]), passed_by(["Bolt", "Zed"]))
  expect broken_rule(:manager, before: owed, book => remove_panel(edit book, 3))
    == "a panel stays open while a sponsor is in line for it"
  expect broken_rule(:manager, before: passed_by(["Ace", "Bolt"]), book => {
    remove_panel(edit book, 3)
  }) is none
}

test "whoever has taken up an offer is never struck out" {
  rule = "whoever has taken up an offer is never struck out"
  var moved = on_offer_to_ace()
  take_three(edit moved, "Ace", 1990)
  expect broken_rule(:manager, before: moved, book => book.sponsors.remove("Ace")) == rule
  expect broken_rule(:manager, before: moved, book => book.sponsors.remove("Bolt")) is none

  // Nor is the move forgotten, at the time or later.
  expect broken_rule(:manager, before: each(copy moved, on_offer_to_ace()), book => {
    take_three(edit book, "Ace", 1990)
    put(edit book, placed("Ace", 1990, 3))
  }) == rule
}

fn edit_offer(edit book: State, change: fn(Offer) -> Offer?) {
  opening = book.openings.get(3) else never
  book.openings.put(3, Opening { ..opening, offer: change(opening.offer else never) })
}

fn accepted_by_ace() -> State {
  var book = on_offer_to_ace()
  edit_offer(edit book, offer => Offer { ..offer, is_accepted: true })
  book
}

test "only the manager withdraws an offer" {
  offered = each(on_offer_to_ace(), accepted_by_ace())
  expect broken_rule(:volunteer, before: offered, book => edit_offer(edit book, _ => none))
    == "only the manager withdraws an offer"
  expect broken_rule(:manager, before: offered, book => edit_offer(edit book, _ => none)) is none
  expect broken_rule(:volunteer, before: offered, book => {
    drop_wish_for_three(edit book, "Ace")
    edit_offer(edit book, _ => none)
  }) is none
}

test "an offer keeps its date and its yes while it stands" {
  (rule, role) =
    ("an offer keeps its date and its yes while it stands", each(Role.volunteer, :manager))
  (offered, accepted) = (on_offer_to_ace(), accepted_by_ace())
  expect broken_rule(role, before: accepted, book => offer_to(edit book, "Ace")) == rule
  expect broken_rule(role, before: offered, book => {
    edit_offer(edit book, offer => Offer { ..offer, made_at: offer.made_at + 1h })
  }) == rule

  expect broken_rule(role, before: offered, book => {
    edit_offer(edit book, offer => Offer { ..offer, is_accepted: true })
  }) is none
}

// Ace and Bolt have passed on panel 3, and it's on offer to Zed.
fn on_offer_to_zed() -> State {
  var book = sample()
  offer_to(edit book, "Zed", passed: ["Ace", "Bolt"])
  book
}

test "a move keeps the first year, or starts a newcomer's" {
  rule = "a move keeps the first year, or starts a newcomer's"
  (to_ace, to_zed) = (on_offer_to_ace(), on_offer_to_zed())
  expect broken_rule(:manager, before: to_ace, book => take_three(edit book, "Ace", 2027)) == rule
  expect broken_rule(:manager, before: to_ace, book => take_three(edit book, "Ace", 1990)) is none
  expect broken_rule(:manager, before: to_zed, book => take_three(edit book, "Zed", 1990)) == rule
  expect broken_rule(:manager, before: to_zed, book => take_three(edit book, "Zed", 2027)) is none
}

fn hand_ticket(edit book: State, name: BusinessName) {
  book.last_ticket += 1
  put(edit book, newcomer(name, book.last_ticket))
}

test "a newcomer joins the waiting list last, and keeps their place" {
  rule = "a newcomer joins the waiting list last, and keeps their place"
  role = each(Role.volunteer, :manager)
  expect broken_rule(role, book => hand_ticket(edit book, "Acme")) is none
  expect broken_rule(role, book => hand_ticket(edit book, "Zed")) == rule
  expect broken_rule(role, book => put(edit book, newcomer("Zed", 0))) == rule
  expect broken_rule(role, book => put(edit book, newcomer("Acme", 1))) == rule
  expect broken_rule(role, book => { book.last_ticket = 0 }) == rule
}

fn after_departure(sponsor: Sponsor, season: Year) -> State {
  var book = sample()
  put(edit book, Sponsor { ..sponsor, left_in: season })
  if sponsor.panel() is some(panel) { book.openings.put(panel, Opening { since: Moment.epoch() }) }
  book
}

fn bring_back(edit book: State, sponsor: Sponsor) {
  put(edit book, sponsor)
  if sponsor.panel() is some(panel) { book.openings.remove(panel) }
}

test "only the manager undoes a departure, and only in its season" {
  rule = "only the manager undoes a departure, and only in its season"
  zed = newcomer("Zed", 1)
  expect broken_rule(:volunteer, before: after_departure(zed, 2027), book => put(edit book, zed))
    == rule

  leaver = each(copy zed, placed("Ace", 1990, 1))
  (lately, long_ago) = (after_departure(leaver, 2027), after_departure(leaver, 2026))
  expect broken_rule(:manager, before: lately, book => bring_back(edit book, leaver)) is none
  expect broken_rule(:manager, before: long_ago, book => bring_back(edit book, leaver)) == rule
  expect broken_rule(:volunteer, before: long_ago, book => hand_ticket(edit book, leaver.name))
    is none
}

test "in the season in which a business left, only the manager brings it back" {
  leaver = each(newcomer("Zed", 1), placed("Ace", 1990, 1))
  lately = after_departure(leaver, 2027)
  expect broken_rule(:volunteer, before: lately, book => hand_ticket(edit book, leaver.name))
    == "in the season in which a business left, only the manager brings it back"
  expect broken_rule(:manager, before: lately, book => hand_ticket(edit book, leaver.name)) is none
}

test "an undone departure gives back just what the sponsor had" {
  gone = after_departure(placed("Ace", 1990, 1), 2027)
  expect broken_rule(:manager, before: gone, book => bring_back(edit book, placed("Ace", 1980, 1)))
    == "only the manager undoes a departure, and only in its season"
}

test "a change to a sponsor or an open panel is written in the history" {
  rule = "a change to a sponsor or an open panel is written in the history"
  expect broken_rule(:manager, writes_history: false, book => book.sponsors.remove("Bolt")) == rule
  expect broken_rule(:manager, writes_history: false, book => offer_to(edit book, "Ace")) == rule
  expect broken_rule(:manager, writes_history: false, book => book.names.put("bo", "Bo")) is none
}

test "a leaver's row says which panel they left, and when" {
  before = each(sample(), after_departure(placed("Ace", 1990, 1, wishes: [3]), 2027))
  leaver = each(
    Sponsor { ..placed("Ace", 1990, 3, wishes: [3]), left_in: 2027 },
    Sponsor { ..placed("Ace", 1990, 1, wishes: [3]), left_in: 2028 },
  )
  expect broken_rule(:volunteer, before: before, book => {
    put(edit book, leaver)
    book.openings.put(1, Opening { since: Moment.epoch() })
  }) == "a leaver's row says which panel they left, and when"
}

// ## Wishes

const wishes_rule = "wishes only change by an edit, a move, a return or a panel's removal"

// Panel 3 is on offer to Ace, who would rather have 2, 3 and then 4.
fn wishful() -> State {
  var book = on_offer_to_ace()
  set_wishes(edit book, "Ace", [2, 3, 4])
  book
}

test "wishes aren't lost, added to or reordered in passing" {
  wishes: List<Int> = each([2, 3], [3, 2, 4], [2, 3, 4, 5])
  expect broken_rule(each(:volunteer, :manager), before: wishful(), book => {
    set_wishes(edit book, "Ace", wishes)
  }) == wishes_rule
}

test "an edit's own line has to name the business, and each wish that it loses" {
  edited = HistoryRow {
    ..history_row("Ace dropped 4."),
    kind: :wishes,
    sponsor_id: "Ace",
    panels: [4],
  }

  written = each(
    copy edited,
    HistoryRow { ..edited, kind: :rink },
    HistoryRow { ..edited, sponsor_id: "Bolt" },
    HistoryRow { ..edited, panels: [2] },
  )

  expect broken_rule(:volunteer, before: wishful(), book => {
    set_wishes(edit book, "Ace", [2, 3])
    book.history.put("2", written)
  }) == if written == edited { none } else { some(Text(wishes_rule)) }

  // A line from an earlier change doesn't count.
  var before = wishful()
  before.history.put("2", edited)
  expect broken_rule(:volunteer, before: before, book => set_wishes(edit book, "Ace", [2, 3]))
    == wishes_rule
}

test "a move drops just that panel and those below it" {
  wishes: List<Int> = each([2], [], [2, 4], [2, 3, 4])
  expect broken_rule(:manager, before: wishful(), book => {
    take_three(edit book, "Ace", 1990)
    set_wishes(edit book, "Ace", wishes)
  }) == if wishes == [2] { none } else { some(Text(wishes_rule)) }
}

test "a removal drops just that panel" {
  wishes: List<Int> = each([2, 3], [3], [3, 2])
  expect broken_rule(:manager, before: wishful(), book => {
    remove_panel(edit book, 4)
    set_wishes(edit book, "Ace", wishes)
  }) == if wishes == [2, 3] { none } else { some(Text(wishes_rule)) }
}

test "a leaver keeps their wishes, unless they come back as a newcomer" {
  (wishing, content) = (placed("Ace", 1990, 1, wishes: [3]), placed("Ace", 1990, 1))
  gone = after_departure(wishing, 2027)
  expect broken_rule(:volunteer, book => { book = after_departure(content, 2027) }) == wishes_rule
  expect broken_rule(:manager, before: gone, book => bring_back(edit book, content)) == wishes_rule
  expect broken_rule(:manager, before: gone, book => bring_back(edit book, wishing)) is none
  expect broken_rule(:manager, before: gone, book => hand_ticket(edit book, "Ace")) is none
}
