# Reviews

## 2027-01-09, of e99a6bd

"The sample" is the suggested 28 panels, with sample/sponsors.csv pasted in.

### Bugs

**1. A paste with ditto marks loses businesses, and reports success.** Lay out the boards, and paste
these cells as a spreadsheet copies them, with a tab for each `→`:

    Panel→Business→First year→Notes
    1→Ace→1990→Pays by check
    2→Bolt→1995→"
    3→Cove→1980→"

- *Right:* all three are entered, or the paste is refused. NOTES.md says that a sheet "is entered whole
  or not at all", and is refused if anything in it would be lost.
- *Seen:* it's accepted with two businesses. Cove isn't in the book, and Bolt's notes are
  `3→Cove→1980`.
- On the page, with the sample's cells and `"` as the notes of Big Al's Towing and Eastside Grocery, it
  says "Entered 30 businesses", of 31. Eastside is gone and 27 is blank. When Miller's leaves, 6 goes to
  Gino's Pizza, though Eastside should be first.
- With the marks on Paws & Claws and Summit Solar instead, Summit is lost from the waiting list, and
  there isn't even a blank panel to notice.
- Ditto marks under Contact do it too. So does a note of `"Call first` with a later one of
  `Sign is 96"`. That later row is lost, and so is every row between them.

**2. Small: a renewal that was saved is reported as perhaps unsaved.** In the sample, press Renew for
Dunn Fuel under Sponsors. Wait for "Dunn Fuel has renewed", and reload while that's showing.

- *Right:* the page reloads, as it does just after an offer. The renewal is already in the history.
- *Seen:* Chromium asks whether to leave, and the page then says "Your last change may not have been
  saved before you left. Please check." It doesn't once the message has gone. Nothing is lost.

### For the owner to decide
Each was seen in the sample, and follows NOTES.md as it stands.

1. **"Make the offers" reaches one newcomer at a time.** This is NOTES.md's open question, in a more
   ordinary case than the one given there. Olsen Roofing, Sunrise Diner and Two Rivers Electric leave.
   The plan gives 19 to Ironwood, 20 to Paws & Claws and 22 to Summit, and the ticket would offer all
   three. The press offers only 19, since Ironwood is first in line for every one until it has moved.
2. **Recording the agreed moves can change who gets another panel.** Miller's and Olsen leave, and
   Paws & Claws asks for 15. Ironwood passes on 22, and Paws says yes to it. The plan gives 15 to
   Ironwood, and leaves Paws on 22. The manager records that one agreed move, and Paws now ranks as a
   sponsor. The plan then gives 15 to Paws, and gives Ironwood the 22 that it turned down. The question
   has no warning of that, and the move can't be undone.
3. **The press can make a second offer to a newcomer, which replaces the first in the plan.** Olsen
   leaves, and 22 is offered to Ironwood. Ironwood asks for 20, and Sunrise Diner leaves. The plan has
   Ironwood take 22 and then move to 20, so the press offers it 20. The step for 22 then goes, though
   that offer still stands.
4. **Undoing a mistaken departure doesn't bring back a yes.** Miller's leaves, and Eastside says yes to
   6. A volunteer records Eastside's departure, and the manager undoes it. Panel 6 is then on offer to
   nobody. And if a season is started first, the departure can't be undone at all, so the first year is
   lost.
5. **A business that has said yes can be struck out.** Miller's leaves, Eastside says yes to 6, and the
   manager can still strike Eastside out. NOTES.md rules that out once it "has taken up an offer",
   which in the program means that its move was recorded.
6. **Following a card's advice to wait costs a refused press.** Miller's and Halvorsen leave. Working
   alone on the boards, the manager records Eastside's pass on 6, offers it to Gino's and records that
   move. "Offer panel 5", which now shows Lakeside, is refused with "this has changed since you opened
   it".

### What I tried, and found nothing wrong with
All of it was on the built server, and the page was in Chromium.
- **The rules.** I wrote a separate model from NOTES.md, and played 300 random books of 120 actions,
  with many tied years and newcomers with wishes. Every plan, supposed plan, total, turn and list of
  offers agreed with it.
- **The server.** A stranger on every route, a volunteer on each of the manager's, and a disabled
  account. Presses racing a single offer and an undone departure, a kill, and the same press again.
  ADMIN_EMAIL set to a demoted, a volunteer's and an invited address. A data file that's cut short,
  which starts with its whole changes and says so in the log.
- **Text.** Curly apostrophes, accents and odd spaces in names. Pastes with repeated, blank and short
  columns or rows, and the download pasted into a new book.
- **The page.** Double clicks, a double tap, Back during a question, changes by someone else during a
  question or an edit, a restart during a press, bad addresses, and a 14-step plan on a phone.
- **Size.** With 80 panels and 17,237 businesses, the slowest screen took about 3 seconds.
