# Notes

## Open questions
None.

## Rules that always hold

### Who may do what
- Nobody joins by themselves. The manager invites each volunteer, and a visitor sees nothing of the
  book. Sponsors don't sign in.
- A **volunteer** sees the whole book. They record renewals, departures, wishes and contact details,
  add newcomers, make offers and record the answers. They can put someone who passed back in line.
- The **manager** does all that too. Only the manager records a move or the agreed moves, withdraws
  an offer, undoes a departure, enters or strikes out a sponsor from the old book, corrects a first
  year, changes the panels, the prices or the season, and sees or changes people's accounts.
- In the season in which a business left, only a manager can bring it back, even if it only left the
  waiting list. In a later season, any volunteer can add it to the waiting list.
- Only a manager changes the name of a business, even by a capital letter. A volunteer's save that
  would change it is refused whole.
- Only a manager changes the name of an account, whether it's their own or anyone else's.
- An unused invitation works only while its sender has stayed a manager who can sign in. That leaves
  out those that were sent before the book recorded senders.

### Wishes
- A business's wishes, and their order, change only when someone edits them, it moves, it comes back
  as a newcomer, it's struck out, or a wished-for panel is removed.
- A move drops just that panel and the wishes below it, or none if it wasn't a wish. A removal drops
  just that panel.

### Panels and offers
- Two sponsors are never on one panel, whoever does what at the same time.
- A move takes the new panel and opens the old one together. A departure opens the panel too.
- A move keeps the sponsor's first year. A newcomer's first year is the season of their move.
- An open panel is on offer to one sponsor at a time.
- An offer goes to whoever is first in line: of the sponsors who want the panel and haven't passed,
  the one with the earliest first year, and then the first by name.
- A newcomer is only offered a panel once every sponsor who wants it has passed.
- A newcomer joins the waiting list behind everyone who's on it, and keeps that place. Newcomers
  are called in that order, for any open panel.
- Nobody loses their turn without having had the offer.
- An open panel only goes to whoever has its offer, or back to a sponsor whose departure from it is
  undone while it's on offer to nobody.
- An open panel has no sponsor on it, and stays open until it's taken or removed.
- Whoever has an offer still wants the panel, and hasn't passed on it.
- An offer ends only with a move, a pass, the sponsor no longer wanting the panel, or the manager
  withdrawing it. While it stands, its date and a recorded yes stay as they are.
- A panel that's held or on offer is never removed. Nor is an open one while a sponsor is in line for
  it, though newcomers may be.
- The history is only ever added to. Any change to a sponsor, apart from their contact details, or to
  an open panel adds a line.

### The plan
- The plan always ends, never puts two sponsors on one panel, and is what really happens when its
  steps are offered and recorded in order.
- The agreed moves are recorded all together or not at all, whoever else is acting, and each goes to a
  business that had the offer and said yes.
- The plan's offers are made all together or not at all, whoever else is acting, and are just those
  that the question listed.
- Making them moves nobody, and records no answer for anyone.
- Looking at a plan, real or supposed, changes nothing in the book.

### Pasting and editing
- A paste of copied cells enters every row as its own business, or is refused whole.
- Editing a business's details changes nothing but what was typed.

## Other rules
- A panel that's new to the book is *blank*, and not open. The manager enters its present sponsor, or
  opens it. That's the only way onto the boards without an offer.
- The manager can strike out an entry as a mistake, unless that business has taken up an offer. Its
  panel is then blank again.
- The manager has to be able to mend the book, so they can go round the line, in steps that each show
  in the history. They can strike out a sponsor who has never moved, or remove an open panel that only
  newcomers are in line for and add it again, and then enter anyone on the blank panel. Undoing a
  departure also goes ahead of the line, even if someone else has had the panel in between.
- A pass counts for that opening only. The sponsor keeps their wish, and is asked again the next time
  that the panel opens.
- An offer stands when someone who ranks higher asks for the panel or is put back in line. Whenever
  the first in line isn't the business that has the offer, the panel's card names them to everyone,
  and so does the question before a move. The manager may still record the move, or withdraw the
  offer. If someone new overtakes it after that question was asked, the move is refused until the
  manager has been asked again.
- Any volunteer can record a pass after a yes, for a sponsor who has changed their mind. Otherwise the
  manager withdraws the offer, though a volunteer who records a pass and then puts them back in line,
  or removes the wish and adds it again, has done as much.
- A move counts as renewing, and can't be undone.
- A sponsor can have offers of several panels at once. An offer ends if they drop the wish, leave, or
  move and no longer want it.
- An offer never expires. After a week with no answer it's flagged for another call.
- The manager can record a move as soon as there's an offer, without a recorded yes.
- A decision about an offer or a departure is refused if another has been recorded since the screen
  was drawn, even one that was then taken back. For a renewal, a wish or a place that's put back in
  line, the last press to arrive counts.
- A withdrawn offer isn't a pass, so the sponsor stays in line.
- A sponsor who hasn't renewed keeps their panel and their place in line until a departure is recorded.
- A departure can only be undone in the season in which it was recorded.
- A business that left and is added to the waiting list starts again as a newcomer, without its first
  year or its wishes. Its departure can then no longer be undone.
- The preview on a panel's own page is of that panel alone, so two may count on the same sponsor.
- The plan plays out all the open panels together, as if everyone asked says yes. A panel's *turn*
  belongs to whoever has its offer, or else to its first in line. Until nobody has a turn:
  1. Of the businesses that have one, the highest-ranking moves: by first year and then name, and
     then newcomers in waiting order.
  2. Of the panels where it has the turn, a sponsor takes its highest wish, even if it has said yes to
     another. A newcomer prefers one that it has said yes to, then one on offer to it. Its ties go to
     its highest wish, then the dearest panel, then the lowest number.
  3. The move has its usual effects on panels, wishes and offers. A newcomer becomes a sponsor, and
     anyone may move again.
- A step is *agreed* if it takes up a recorded yes, and *offered* if it takes up an offer with no yes
  yet.
- The plan names the panels left open, and totals the held panels now and afterwards. It has one sign
  to move for each business that moves, however often, in the order of their final panels.
- An open panel's card gives the first step that fills it. The boards list the cards in that order,
  with unfilled panels last, by number.
- If that step isn't the card's business, or there's none, the card says to wait, where that business
  would end up, and who would get the panel first. It then has no arrow on the boards, but its buttons
  still work. A card with nobody in line has nobody to wait for, and doesn't say so.
- Anyone can tick sponsors on the Plan page, and see the plan as if they had left. The total for now
  stays the real one, and the cards and other screens don't change. The ticks are in the page's
  address, and aren't saved.
- A ticked sponsor who no longer has a panel is ignored. If they all are, the page isn't supposing.
- The manager can record all the plan's agreed steps with one press, in order, unless the page is
  supposing. Each has the effects and history of a move recorded singly, and nothing else is offered
  or recorded.
- The question before that lists the moves with their cards' warnings, as they are before any is made.
  The press is refused whole if the list or a warning has since changed, even by going away, or if
  anything has since been decided about one of those offers. A change to the plan's other steps
  doesn't stop it.
- A volunteer or the manager can make the plan's offers with one press. It offers each panel that's
  open now, and on offer to nobody, to the business in the first step that fills it, if that business
  is first in line for it. If it isn't yet, the panel is left out. Offers, yeses and passes that are
  already recorded stay as they are. There's no button while supposing, or with no offer to make.
- The question before that lists each offer's business and panel, in the order of their steps. They're
  made in that order, and each has the effects and history of an offer made singly by that person.
  The press is refused whole if the list has since changed, or anything has since been decided about
  one of its panels. A change to the plan's other steps doesn't stop it.
- The steps' numbers on the rink don't touch, in a plan or a preview of up to 20 steps. A number slides
  along its arrow to find room, or else the arrow bends.
- Leaving the page brings a question or a warning only while a change is still being saved.
- Adding a wish leaves the rink where it is on the screen, at any width.
- No two businesses share a name. Capitals, accents, extra spaces and invisible characters make no
  difference to that, or to the order. A leading "The" does.
- In a business's name, contact, phone or email, each line break becomes one space, as it's saved or as
  an earlier release's book is opened. That isn't a renaming. Notes keep their lines.
- A business can't have two panels under one name. Enter it twice, as "Dunn Fuel (oil)" and
  "Dunn Fuel (propane)".
- A renamed business keeps its panel, its first year and its place on the waiting list. Its new name
  counts in a tie.
- An invitation belongs to whoever sent it last. When a manager is disabled or made a volunteer, their
  unused invitations are deleted in the same change, whatever the role, and People says so. Enabling or
  promoting them brings none back. Accounts that have accepted stay, as do invitations with no recorded
  sender.
- The history credits each line to its account's present name.
- Starting a season makes everyone renew again, and keeps wishes, offers and passes. A season can't be
  started before the calendar year that precedes it, and no first year is later than the season.
- A panel costs its grade's price, in whole dollars. Totals use today's prices, and the book doesn't
  track payments.
- A wall has up to 20 panels, in the order of their numbers.
- A pasted sheet is entered whole or not at all, and its renewals and prices are ignored. It's refused
  if anything else in it would be lost: a cell under a heading that the book doesn't know, or a first
  year with no panel.
- A paste with tabs between its cells is refused if a cell would itself hold a tab, as when two ditto
  marks enclose the cells between them. The refusal names the row where the first such cell starts.
