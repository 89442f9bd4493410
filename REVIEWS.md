# Reviews

## 2027-01-09, of e99a6bd

"The sample" is the suggested 28 panels, with sample/sponsors.csv pasted in.

### Bugs

**1. A paste with ditto marks loses businesses, and reports success.** Lay out the boards, and paste
these cells as a spreadsheet copies them, with a tab for each `→`:

    Panel→Business→First year→Notes
    1→Ace→1990→Pays by check
    2→Bolt→1995→"
    3→Cove→1980→"

- *Right:* all three are entered, or the paste is refused. NOTES.md says that a sheet "is entered whole
  or not at all", and is refused if anything in it would be lost.
- *Seen:* it's accepted with two businesses. Cove isn't in the book, and Bolt's notes are
  `3→Cove→1980`.
- On the page, with the sample's cells and `"` as the notes of Big Al's Towing and Eastside Grocery, it
  says "Entered 30 businesses", of 31. Eastside is gone and 27 is blank. When Miller's leaves, 6 goes to
  Gino's Pizza, though Eastside should be first.
- With the marks on Paws & Claws and Summit Solar instead, Summit is lost from the waiting list, and
  there isn't even a blank panel to notice.
- Ditto marks under Contact do it too. So does a note of `"Call first` with a later one of
  `Sign is 96"`. That later row is lost, and so is every row between them.

**2. Small: a renewal that was saved is reported as perhaps unsaved.** In the sample, press Renew for
Dunn Fuel under Sponsors. Wait for "Dunn Fuel has renewed", and reload while that's showing.

- *Right:* the page reloads, as it does just after an offer. The renewal is already in the history.
- *Seen:* Chromium asks whether to leave, and the page then says "Your last change may not have been
  saved before you left. Please check." It doesn't once the message has gone. Nothing is lost.

### For the owner to decide
Each was seen in the sample, and follows NOTES.md as it stands.

1. **"Make the offers" reaches one newcomer at a time.** This is NOTES.md's open question, in a more
   ordinary case than the one given there. Olsen Roofing, Sunrise Diner and Two Rivers Electric leave.
   The plan gives 19 to Ironwood, 20 to Paws & Claws and 22 to Summit, and the ticket would offer all
   three. The press offers only 19, since Ironwood is first in line for every one until it has moved.
2. **Recording the agreed moves can change who gets another panel.** Miller's and Olsen leave, and
   Paws & Claws asks for 15. Ironwood passes on 22, and Paws says yes to it. The plan gives 15 to
   Ironwood, and leaves Paws on 22. The manager records that one agreed move, and Paws now ranks as a
   sponsor. The plan then gives 15 to Paws, and gives Ironwood the 22 that it turned down. The question
   has no warning of that, and the move can't be undone.
3. **The press can make a second offer to a newcomer, which replaces the first in the plan.** Olsen
   leaves, and 22 is offered to Ironwood. Ironwood asks for 20, and Sunrise Diner leaves. The plan has
   Ironwood take 22 and then move to 20, so the press offers it 20. The step for 22 then goes, though
   that offer still stands.
4. **Undoing a mistaken departure doesn't bring back a yes.** Miller's leaves, and Eastside says yes to
   6. A volunteer records Eastside's departure, and the manager undoes it. Panel 6 is then on offer to
   nobody. And if a season is started first, the departure can't be undone at all, so the first year is
   lost.
5. **A business that has said yes can be struck out.** Miller's leaves, Eastside says yes to 6, and the
   manager can still strike Eastside out. NOTES.md rules that out once it "has taken up an offer",
   which in the program means that its move was recorded.
6. **Following a card's advice to wait costs a refused press.** Miller's and Halvorsen leave. Working
   alone on the boards, the manager records Eastside's pass on 6, offers it to Gino's and records that
   move. "Offer panel 5", which now shows Lakeside, is refused with "this has changed since you opened
   it".

### What I tried, and found nothing wrong with
All of it was on the built server, and the page was in Chromium.
- **The rules.** I wrote a separate model from NOTES.md, and played 300 random books of 120 actions,
  with many tied years and newcomers with wishes. Every plan, supposed plan, total, turn and list of
  offers agreed with it.
- **The server.** A stranger on every route, a volunteer on each of the manager's, and a disabled
  account. Presses racing a single offer and an undone departure, a kill, and the same press again.
  ADMIN_EMAIL set to a demoted, a volunteer's and an invited address. A data file that's cut short,
  which starts with its whole changes and says so in the log.
- **Text.** Curly apostrophes, accents and odd spaces in names. Pastes with repeated, blank and short
  columns or rows, and the download pasted into a new book.
- **The page.** Double clicks, a double tap, Back during a question, changes by someone else during a
  question or an edit, a restart during a press, bad addresses, and a 14-step plan on a phone.
- **Size.** With 80 panels and 17,237 businesses, the slowest screen took about 3 seconds.

## 2027-01-09, a second review, of eecfbbe

The code is as the first review had it, so that review's two bugs are still open. This one looked
elsewhere, and found only small bugs.

### Bugs

**1. On a phone, tapping two wishes in a row can record the wrong panel.** In the sample, open Gino's
Pizza at 390 by 844, with both its wishes and the rink in view. Tap panel 13, and half a second or a
second later tap where 14 was.

- *Right:* its wishes are 6, 5, 13 and 14, as they are after the same two clicks on a wide screen.
- *Seen:* they're 6, 5, 13 and **11**. The rink drops 81 pixels, about three of those tiles, when the
  first wish is saved. So Gino's is in line for a panel that it didn't ask for, and not for 14. The
  list does show 11, if the volunteer reads it.
- Tapping 26 and then 25 records 26 and 28. Tapping 9 and then 10 records neither, since the second tap
  lands on the new wish's ×, and removes it.

**2. Editing a pasted cell of two lines runs its lines together.** Paste a sponsor whose Phone cell has
two numbers on two lines. A spreadsheet copies that as follows, with a tab for each `→`:

    Panel→Business→First year→Phone
    1→Dunn Fuel→1990→"555-0111
    555-0112"

Open Dunn Fuel, press "Edit details", add ` (cell)` at the end of the phone, and save.

- *Right:* the numbers stay apart. The paste accepted them, and the page shows `555-0111 555-0112`.
- *Seen:* the field opens as `555-0111555-0112`, and `555-0111555-0112 (cell)` is saved. Two contacts
  likewise open as `PatSam`, two addresses as `a@x.exampleb@x.example`, and a name of two lines as
  `DunnFuel`. A field that isn't touched is saved as it was.

**3. On the largest rink, an arrow can point at the wrong panel.** Lay out 20 panels on every wall,
paste the sample, and have Miller's leave. Open the plan at 1280 by 900.

- *Right:* step 1's arrow starts at Eastside Grocery's 27, and step 2's ends there.
- *Seen:* both are beside Big Al's 26. The steps' words are right. With the sample and up to 10 panels
  at each end, the tiles were all where the arrows expect them.

### For the owner to decide
Each was seen, and none breaks NOTES.md.

1. **One press on a wish's × ends a yes, with no question and no Undo.** Miller's and Halvorsen leave.
   Eastside passes on 6, and Gino's says yes to it. A volunteer presses the × beside Gino's wish for 6,
   and at once taps 6 again. The offer and the yes are gone, and 6 is now Gino's last wish, so the plan
   moves Gino's to 5.
2. **A disabled manager's invitation still works.** A manager invites another address as a manager, and
   is then disabled. That link still sets a password, and signs in as a manager. People shows the
   invitation, but not who sent it.
3. **An invitation that can't be delivered is reported only in the server's log.** Invite an address
   that the mail relay refuses. The manager gets no error.
4. **A business that comes back as a newcomer keeps its old pass.** Olsen leaves, and all three
   newcomers pass on 22. Ironwood leaves the waiting list, and rejoins it in the next season. The card
   for 22 still says that nobody is in line "until … a newcomer joins the waiting list". "Put back" on
   the panel's page is there to mend it.
5. **A sheet's row of totals joins the waiting list.** A last row with just `Total` under Business and a
   sum under Price is entered as a newcomer called Total.

### What I tried, and found nothing wrong with
It was on the built server and in Chromium, except where it says a scene.
- **Accounts and mail.** Inviting an address again, or a member's. Used and disabled links, a reset
  that signs someone out, and a changed password after a restart. Two managers demoting each other at
  once, 40 times. A relay that's down over a restart, with refused addresses among good ones.
- **Stored data.** A book saved by 3ea88f7, with offers, a yes and a pass, opened by this release. A
  second server on the same folder, a folder reached through a link, and a limit on file size, after
  which just the accepted changes were there.
- **Forms.** Refusals in the forms for sponsors, panels and prices. Two people saving one form, a rename
  or a demotion during an edit, and a half-filled form carried between panels.
- **A poor connection.** Quick renewals, wishes, drags and ticks on a slow line, wishes while offline,
  and ten tabs at once. A session that ends during a question, and a move's question that's answered
  after the offer has gone to someone else. In a scene, lost replies, and a page left open as an offer
  turns a week old.
- **The other screens.** Searching and sorting the sponsors, every page of a long history, another time
  zone, and the download of cells that look like formulas, pasted into a new book.

I couldn't try `stet deploy docker` or out/backup, since this copy of Stet lacks the tool that makes
them.
