# Notes

## Open questions
None.

## Rules that always hold

### Who may do what
- Nobody joins by themselves. The manager invites each volunteer, and a visitor sees nothing of the
  book. Sponsors don't sign in.
- An invitation belongs to whoever sent it last. When a manager is disabled or made a volunteer, their
  unused invitations are deleted in the same change, whatever the role, and never come back. That
  leaves out those that were sent before the book recorded senders.
- A **volunteer** sees the whole book. They record renewals, departures, wishes and contact details,
  add newcomers, make offers and record the answers. They can put someone who passed back in line.
- The **manager** does all that too. Only the manager records a move or the agreed moves, withdraws
  an offer, undoes a departure, enters or strikes out a sponsor from the old book, corrects a first
  year, changes the panels, the prices or the season, and sees or changes people's accounts.
- Only a manager changes a name, whether it's a business's or any account's, and even by a capital
  letter. A volunteer's save that would change one is refused whole.
- In the season in which a business left, only a manager can bring it back, even if it only left the
  waiting list. In a later season, any volunteer can add it to the waiting list.

### Panels and moves
- Two sponsors are never on one panel, whoever does what at the same time.
- A move takes the new panel and opens the old one together. A departure opens the panel too.
- A move keeps the sponsor's first year. A newcomer's first year is the season of their move.
- An open panel has no sponsor on it, and stays open until it's taken or removed.
- An open panel only goes to whoever has its offer, or back to a sponsor whose departure from it is
  undone while it's on offer to nobody.
- A panel that's held or on offer is never removed. Nor is an open one while a sponsor is in line for
  it, though newcomers may be.

### Offers
- An open panel is on offer to one business at a time, and a new offer goes to whoever is first in
  line. Of the sponsors who want the panel and haven't passed, that's the one with the earliest first
  year, and then the first by name.
- A newcomer is only offered a panel once every sponsor who wants it has passed. They join the waiting
  list behind everyone who's on it, keep that place, and are called in that order for any open panel.
- Nobody loses their turn without having had the offer.
- Whoever has an offer still wants the panel, and hasn't passed on it.
- An offer ends only with a move, a pass, the sponsor no longer wanting the panel, or the manager
  withdrawing it. While it stands, its date and a recorded yes stay as they are.

### Wishes
- A business's wishes, and their order, change only when someone edits them, it moves, it comes back
  as a newcomer, it's struck out, or a wished-for panel is removed.
- A move drops just that panel and the wishes below it, or none if it wasn't a wish. A removal drops
  just that panel.

### The plan
- The plan always ends, never puts two sponsors on one panel, and is what really happens when its
  steps are offered and recorded in order.
- Looking at a plan, real or supposed, changes nothing in the book.
- Each of its two presses does all that its question listed and nothing else, or does nothing, whoever
  else is acting. "Make the offers" moves nobody, and records no answer. "Record the agreed moves"
  only moves a business that had the offer and said yes.

### Details and the history
- A paste is entered whole or not at all. Copied cells give each row its own business, or are refused.
- Editing a business's details changes nothing but what was typed.
- The history is only ever added to. Any change to a sponsor, apart from their contact details, or to
  an open panel adds a line.

## Other rules

### Panels, prices and seasons
- A panel that's new to the book is *blank*, and not open. The manager enters its present sponsor, or
  opens it. That's the only way onto the boards without an offer.
- A wall has up to 20 panels, in the order of their numbers.
- A panel costs its grade's price, in whole dollars. Totals use today's prices, and the book doesn't
  track payments.
- Starting a season makes everyone renew again, and keeps wishes, offers and passes. A season can't be
  started before the calendar year that precedes it, and no first year is later than the season.
- A move counts as renewing. A sponsor who hasn't renewed keeps their panel and their place in line
  until a departure is recorded.

### Mending the book
- The manager can strike out an entry as a mistake, and its panel is then blank again.
- The manager has to be able to mend the book, so they can go round the line, in steps that each show
  in the history. They can strike out a sponsor who has never moved, or remove an open panel that only
  newcomers are in line for and add it again, and then enter anyone on the blank panel. Undoing a
  departure also goes ahead of the line, even if someone else has had the panel in between.
- A business that left and is added to the waiting list starts again as a newcomer, without its first
  year or its wishes. Its departure can then no longer be undone.

### Offers and answers
- A sponsor can have offers of several panels at once.
- An offer never expires. After a week with no answer it's flagged for another call.
- A pass counts for that opening only. The sponsor keeps their wish, and is asked again the next time
  that the panel opens. A withdrawn offer isn't a pass, so the sponsor stays in line.
- Any volunteer can record a pass after a yes, for a sponsor who has changed their mind. Otherwise the
  manager withdraws the offer, though a volunteer who records a pass and then puts them back in line,
  or removes the wish and adds it again, has done as much.
- The manager can record a move as soon as there's an offer, without a recorded yes. A move can't be
  undone.
- An offer stands when someone who ranks higher asks for the panel or is put back in line. Whenever
  the first in line isn't the business that has the offer, the panel's card names them to everyone,
  and so does the question before a move. The manager may still record the move, or withdraw the
  offer. If someone new overtakes it after that question was asked, the move is refused until the
  manager has been asked again.
- A decision about an offer or a departure is refused if another has been recorded since the screen
  was drawn, even one that was then taken back. For a renewal, a wish or a place that's put back in
  line, the last press to arrive counts.

### The plan
- The plan plays out all the open panels together, as if everyone asked says yes. A panel's own page
  previews that panel alone, so two previews may count on the same sponsor.
- A panel's *turn* belongs to whoever has its offer, or else to its first in line. Until nobody has a
  turn:
  1. Of the businesses that have one, the highest-ranking moves: by first year and then name, and
     then newcomers in waiting order.
  2. Of the panels where it has the turn, a sponsor takes its highest wish, even if it has said yes to
     another. A newcomer prefers one that it has said yes to, then one on offer to it. Its ties go to
     its highest wish, then the dearest panel, then the lowest number.
  3. The move has its usual effects on panels, wishes and offers. A newcomer becomes a sponsor, and
     anyone may move again.
- A step is *agreed* if it takes up a recorded yes, and *offered* if it takes up an offer with no yes
  yet.
- The plan names the panels left open, and totals the held panels now and afterwards. It has one sign
  to move for each business that moves, however often, in the order of their final panels.
- An open panel's card gives the first step that fills it. The boards list the cards in that order,
  with unfilled panels last, by number.
- If a card has a business, and that step is another's or there's none, the card says to wait, where
  its business would end up, and who would get the panel first. It then has no arrow on the boards.
  That's only advice, and the offer can still be made.
- Anyone can tick sponsors on the Plan page, and see the plan as if they had left, beside the real
  total for now. The ticks are in the page's address, and aren't saved. A ticked sponsor who no longer
  has a panel is ignored, and if they all are, the page isn't supposing.

### The plan's two presses
- "Make the offers" offers each panel that's open now, and on offer to nobody, to the business in the
  first step that fills it. A panel is left out if that business isn't first in line for it yet.
- "Record the agreed moves" records all the plan's agreed steps. Its question has their cards'
  warnings, as they are before any move is made.
- Neither has a button while the page is supposing, or if it has nothing to do.
- Each first lists its businesses and panels, in the order of their steps. It then takes them in that
  order, each with the effects and history that it would have if that person did it singly.
- A press is refused whole if its list or a warning has since changed, even by going away, or if
  anything has since been decided about one of its panels. A change to the plan's other steps doesn't
  stop it.

### Names and details
- No two businesses share a name, so one with two panels is entered twice, as "Dunn Fuel (oil)" and
  "Dunn Fuel (propane)". Capitals, accents, extra spaces and invisible characters make no difference
  to that, or to the order. A leading "The" does, and a renamed business is ranked by its new name.
- In a business's name, contact, phone or email, each line break becomes one space, as it's saved or as
  an earlier release's book is opened. That isn't a renaming.
- A paste's renewals and prices are ignored, and it's refused if anything else in it would be lost: a
  cell under a heading that the book doesn't know, or a first year with no panel. One with tabs between
  its cells is also refused if a cell would itself hold a tab, as when two ditto marks enclose the
  cells between them. That refusal names the row where the first such cell starts.
- The history credits each line to its account's present name.

### The page
- The steps' numbers on the rink don't touch, in a plan or a preview of up to 20 steps. A number slides
  along its arrow to find room, or else the arrow bends.
- Leaving the page brings a question or a warning only while a change is still being saved.
- Adding a wish leaves the rink where it is on the screen, at any width.
- People says that removing a manager deletes their unused invitations.
