import test_tabs { css }
import server/scenarios
import ./boards
import ./directory
import ./main { play }
import ./panels
import ./testing/actions { add_waiting }
import ./testing/books { sample, sample_rink, small_rink, suggested_rink }
import ./testing/lookups { file_of, who_is_where, wishes_of }

with scenarios

test "the sample fills a rink, with its wishes, contacts and newcomers" {
  play(() => {
    manager = sample_rink()
    shown = manager.send(Server.boards.all())
    expect shown.tiles.all(tile => tile.state is :to_renew) and shown.newcomers == 3
    gino = file_of(manager, "Gino's Pizza")
    expect gino.standing.panel == 12
      and gino.first_year == 1996
      and wishes_of(manager, "Gino's Pizza") == [6, 5]
    expect (gino.details.person, gino.details.phone) == ("Gino Marchetti", "555-0122")
    expect gino.details.email == "gino@ginos.example" and gino.details.notes.starts_with("Feeds")
  })
}

// The rules only say that a paste's newcomers come after earlier ones, and the sample's are in
// order of name.
test "pasted newcomers join the waiting list in the order of their rows" {
  play(() => {
    manager = small_rink()
    _ = add_waiting(manager, "Yew")
    _ = manager.send(Server.sheet.paste("Panel,Business\n,Zed\n,Acme\n,Moss"))
    expect manager.send(Server.panels.one(1)).line.map(it => it.name)
      == ["Yew", "Zed", "Acme", "Moss"]
  })
}

test "a paste keeps each row's wishes in their order, for sponsors and newcomers" {
  play(() => {
    manager = small_rink()
    pasted =
      "Panel,Business,First year,Would rather have\n1,Ace,1990,5 2 8\n,Zed,,8 1 3\n2,Bolt,2000,1"
    _ = manager.send(Server.sheet.paste(pasted))
    expect wishes_of(manager, "Ace") == [5, 2, 8] and wishes_of(manager, "Zed") == [8, 1, 3]
    expect wishes_of(manager, "Bolt") == [1]
  })
}

test "cells that were copied from a spreadsheet are read by their headings" {
  play(() => {
    manager = small_rink()
    pasted = "business\t First Year\tPANEL\tWould rather have\nAce, Inc.\t1990\t2\t3, 1\n\t\t\t\n"
    expect manager.send(Server.sheet.paste(pasted)) == 1
    expect who_is_where(manager) == "2 Ace, Inc." and wishes_of(manager, "Ace, Inc.") == [3, 1]
  })
}

test "a sheet with semicolons is read, and a wish that's repeated counts once" {
  play(() => {
    manager = suggested_rink()
    pasted = "Panel;Business;First year;Would rather have\n1;Ace, Inc.;1990;3, 2 3"
    expect manager.send(Server.sheet.paste(pasted)) == 1
    expect who_is_where(manager) == "1 Ace, Inc." and wishes_of(manager, "Ace, Inc.") == [3, 2]
  })
}

// A spreadsheet only puts quotes around a copied cell if it has a line break or a tab.
test "a quote in a cell that was copied from a spreadsheet is just a quote" {
  play(() => {
    manager = small_rink()
    pasted = """
      Panel\tBusiness\tFirst year\tNotes
      1\t"Big" Al's\t1990\tThe sign is 96" wide.
      2\tBolt\t2000\t"Ask for ""Red"".
      Mornings only."
      """

    expect manager.send(Server.sheet.paste(pasted)) == 2
    expect file_of(manager, `"Big" Al's`).details.notes == `The sign is 96" wide.`
    expect file_of(manager, "Bolt").details.notes == "Ask for \"Red\".\nMornings only."
  })
}

fn check_quotes(row: Int) -> Text {
  "Row {row}: A cell has a tab in it, so it may have run into the next ones. Check its quote marks. Nothing was saved."
}

test "copied cells are refused if their quote marks would join two into one" {
  play(() => {
    manager = small_rink()
    notes = "Panel\tBusiness\tFirst year\tNotes\n1\tAce\t1990\t"
    contacts = "Panel\tBusiness\tContact\tFirst year\n1\tAce\tPat\t1990\n"
    for (pasted, row) in [
      ("{notes}Pays by check\n2\tBolt\t1995\t\"\n3\tCove\t1980\t\"", 3),
      ("{contacts}2\tBolt\t\"\t1995\n3\tCove\t\"\t1980", 3),
      ("{notes}\"Call first\n2\tBolt\t1995\t\n3\tCove\t1980\tSign is 96\"", 2),
    ] {
      expect manager.send(Server.sheet.paste(SheetText.of(pasted) else never)) fails e
        and e.message == check_quotes(row)
    }

    expect manager.send(Server.directory.list()).rows.is_empty()
  })
}

test "the sample's cells are refused with two ditto marks, and entered without them" {
  play(() => {
    manager = suggested_rink()
    cells = sample.utf8_lossy().replace(",", "\t")
    dittoed = cells
      .replace("pawsclaws.example\t", "pawsclaws.example\t\"")
      .replace("summitsolar.example\t", "summitsolar.example\t\"")
    expect manager.send(Server.sheet.paste(SheetText.of(dittoed) else never)) fails e
      and e.message == check_quotes(31)
    expect manager.send(Server.sheet.paste(SheetText.of(cells) else never)) == 31
  })
}

test "a copied note keeps its lines, and a later one its inch mark" {
  play(() => {
    manager = small_rink()
    pasted = """
      Panel\tBusiness\tFirst year\tNotes
      1\tAce\t1990\t"Pays by check.
      Call after 2."
      2\tBolt\t1995\tSign is 96"
      """

    expect manager.send(Server.sheet.paste(pasted)) == 2
    expect file_of(manager, "Ace").details.notes == "Pays by check.\nCall after 2."
    expect file_of(manager, "Bolt").details.notes == `Sign is 96"`
  })
}

test "one wrong row is named, and nothing is saved" {
  play(() => {
    manager = small_rink()
    for (row, reason) in [
      ("1,Bolt,2000,", "Ace already has panel 1."),
      ("2,ace,2000,", "Ace is already in the book."),
      ("two,Bolt,2000,", "“two” isn't a panel number."),
      ("2,Bolt,,", "A sponsor needs a first year, such as 1998."),
      ("2,,2000,", "A business needs a name of up to 60 characters."),
      ("2,Bolt,2000,2", "Bolt already has panel 2."),
      ("2,Bolt,2000,9", "There's no panel 9."),
    ] {
      text =
        SheetText.of("Panel,Business,First year,Would rather have\n1,Ace,1990,\n{row}") else never
      expect manager.send(Server.sheet.paste(text)) fails e
        and e.message == "Row 3: {reason} Nothing was saved."
    }

    expect manager.send(Server.sheet.paste("Spot,Business\n1,Ace")) fails e
      and e.message == "The first row needs the headings “Panel” and “Business”."
    expect manager.send(Server.sheet.paste("Panel,Business\n1,Ace,extra")) fails e
      and e.message.starts_with("That can't be read as a sheet")
    expect who_is_where(manager) == ""
  })
}

test "no rows, a long phone, a missing heading and an unclosed quote each have their own refusal" {
  play(() => {
    manager = suggested_rink()
    (headings, phone) = ("Panel,Business,First year,Phone\n", "5".repeat(120))
    for (pasted, reason) in [
      (Text(headings), "Paste a row for each business under the headings."),
      ("{headings}\n,,,\n1,Ace,1990,{phone}5", "Row 4: The phone is too long. Nothing was saved."),
      (
        "Panel,Business,First year,\n1,Ace,1990,x",
        "Row 2: Column 4 has no heading. Nothing was saved.",
      ),
      (
        "Panel\tBusiness\tFirst year\tNotes\n1\tAce\t1990\t\n2\tBolt\t1995\t\"",
        "That can't be read as a sheet: a quote isn't closed, on line 3.",
      ),
    ] {
      expect manager.send(Server.sheet.paste(SheetText.of(pasted) else never)) fails e
        and e.message == reason
    }

    expect manager.send(Server.directory.list()).rows.is_empty()
    longest = SheetText.of("{headings}1,Ace,1990,{phone}") else never
    expect manager.send(Server.sheet.paste(longest)) == 1
    expect file_of(manager, "Ace").details.phone == phone
  })
}

test "a paste is refused if it would leave out wishes or a first year" {
  play(() => {
    manager = small_rink()
    expect manager.send(
      Server.sheet.paste("Panel,Business,First year,Wishes\n1,Ace,1990,2 3")
    ) fails e and e.message.contains("“Wishes”")
    expect manager.send(Server.sheet.paste("Panel,Business,First year\n,Ace,1990")) fails e
      and e.message.starts_with("Row 2: Ace has a first year, but no panel.")
    expect manager.send(Server.directory.list()).rows.is_empty()
  })
}

test "a heading that wraps in its cell is still read" {
  play(() => {
    manager = small_rink()
    pasted = "Panel\tBusiness\tFirst year\t\"Would rather\nhave\"\n1\tAce\t1990\t2 3"
    expect manager.send(Server.sheet.paste(pasted)) == 1 and wishes_of(manager, "Ace") == [2, 3]
  })
}

test "the manager pastes the old book into the page, and mends a mistake" with test_tabs {
  play(() => {
    tab = small_rink().open_tab("/")
    tab.click("Paste from a spreadsheet")
    tab.type("Your rows", "Panel,Business,First year\n9,Ace,1990")
    tab.click("Enter them all")
    expect tab.is_visible("Row 2: There's no panel 9. Nothing was saved.")
    tab.type("Your rows", "Panel,Business,First year\n8,Ace,1990\n,Zed,")
    tab.click("Enter them all")
    expect tab.is_visible("Entered 2 businesses.") and tab.is_visible("Panel 8: Ace, To renew")
    expect tab.has_text(css(".alert"), "7 panels have no sponsor entered.")
  })
}
