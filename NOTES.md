# Notes

## Open questions
The brief is silent on these. Each says what the app does today.

1. **In what order are newcomers called?** They have no first year yet, so they're called in the
   order in which they joined the waiting list, for any open panel.
2. **Does a pass cost a sponsor their wish?** No. It counts for that opening only, and they're asked
   again the next time that the panel opens.
3. **What if a longer-standing sponsor asks for a panel that's already on offer?** The offer stands,
   and they're next. The same goes for one who's put back in line, so a newcomer can be moved in
   while a sponsor is waiting. The manager can withdraw the offer, but isn't warned.
4. **Can a business have two panels?** Not under one name. Enter it twice, as "Dunn Fuel (oil)" and
   "Dunn Fuel (propane)".
5. **Does a sponsor who leaves and comes back keep their first year?** No, they start again as a
   newcomer. In the season in which they left, only the manager can bring them back.
6. **Who may take back a yes?** Any volunteer can record a pass after it, for a sponsor who has
   changed their mind. Otherwise the manager withdraws the offer. A volunteer who records a pass and
   then puts them back in line, or removes the wish and adds it again, has done as much. The
   alternative is that only the manager ends an offer that has a yes.
7. **Should the manager be able to go round the line?** They can, in steps that each show in the
   history: strike out a sponsor who has never moved, or remove an open panel that only newcomers
   are in line for and add it again. The panel is then blank, and anyone can be entered on it. Both
   are there to mend mistakes in setting up the book. The alternative is to allow them only until
   the manager says that the book is set up. Undoing a departure also goes ahead of the line, even
   if someone else has had the panel in between.
8. **Who may rename a business?** Any volunteer, and it shows in the history. The business keeps its
   panel and its first year, so a new name can win a tie, or hand both to someone else. The
   alternative is that only the manager renames one.
9. **Whose name does the history show?** The one that the account has now, which its owner chooses.
   So a volunteer who calls themselves "Rink manager" changes the credit on all of their lines. The
   alternative is to keep the name with each line, or to have the manager set names.

## Rules that always hold

### Who may do what
- Nobody joins by themselves. The manager invites each volunteer, and a visitor sees nothing of the
  book. Sponsors don't sign in.
- A **volunteer** sees the whole book. They record renewals, departures, wishes and contact details,
  add newcomers, make offers and record the answers. They can put someone who passed back in line.
- The **manager** does all that too. Only the manager records a move, withdraws an offer, undoes a
  departure, enters or strikes out a sponsor from the old book, corrects a first year, changes the
  panels, the prices or the season, and sees or changes people's accounts.

### Panels and offers
- Two sponsors are never on one panel, whoever does what at the same time.
- A move takes the new panel and opens the old one together. A departure opens the panel too.
- A move keeps the sponsor's first year. A newcomer's first year is the season of their move.
- An open panel is on offer to one sponsor at a time.
- An offer goes to whoever is first in line: of the sponsors who want the panel and haven't passed,
  the one with the earliest first year, and then the first by name.
- A newcomer is only offered a panel once every sponsor who wants it has passed.
- A newcomer joins the waiting list behind everyone who's on it, and keeps that place.
- Nobody loses their turn without having had the offer.
- An open panel only goes to whoever has its offer, or back to a sponsor whose departure from it is
  undone while it's on offer to nobody.
- An open panel has no sponsor on it, and stays open until it's taken or removed.
- Whoever has an offer still wants the panel, and hasn't passed on it.
- An offer ends only with a move, a pass, the sponsor no longer wanting the panel, or the manager
  withdrawing it. While it stands, its date and a recorded yes stay as they are.
- A panel that's held or on offer is never removed. Nor is an open one while a sponsor is in line for
  it, though newcomers may be.
- The history is only ever added to. Any change to a sponsor, apart from their contact details, or to
  an open panel adds a line.

## Other rules
- A panel that's new to the book is *blank*, and not open. The manager enters its present sponsor, or
  opens it. That's the only way onto the boards without an offer.
- The manager can strike out an entry as a mistake, unless that business has taken up an offer. Its
  panel is then blank again.
- Wishes are ranked. After a move, a sponsor keeps only those above the new panel, or all of them if
  it wasn't a wish.
- A move counts as renewing, and can't be undone.
- A sponsor can have offers of several panels at once. An offer ends if they drop the wish, leave, or
  move and no longer want it.
- An offer never expires. After a week with no answer it's flagged for another call.
- The manager can record a move as soon as there's an offer, without a recorded yes.
- A decision about an offer or a departure is refused if another has been recorded since the screen
  was drawn, even one that was then taken back. For a renewal, a wish or a place that's put back in
  line, the last press to arrive counts.
- A withdrawn offer isn't a pass, so the sponsor stays in line.
- A sponsor who hasn't renewed keeps their panel and their place in line until a departure is recorded.
- A departure can only be undone in the season in which it was recorded.
- Each preview is of one panel alone, so two may count on the same sponsor.
- No two businesses share a name. Capitals, accents, extra spaces and invisible characters make no
  difference to that, or to the order. A leading "The" does.
- Starting a season makes everyone renew again, and keeps wishes, offers and passes. A season can't be
  started before the calendar year that precedes it, and no first year is later than the season.
- A panel costs its grade's price, in whole dollars. Totals use today's prices, and the book doesn't
  track payments.
- A wall has up to 20 panels, in the order of their numbers. Removing one removes the wishes for it.
- A pasted sheet is entered whole or not at all, and its renewals and prices are ignored. It's refused
  if anything else in it would be lost: a cell under a heading that the book doesn't know, or a first
  year with no panel.
