import csv
import test_tabs { css }
import server/scenarios { TestClient }
import ./directory
import ./entries
import ./main { play }
import ./sheet { SheetText }
import ./sponsor { BusinessName, ContactLine, ContactNotes }
import ./testing/accounts { invited, signed_in }
import ./testing/actions { add_waiting, details, leave, offer }
import ./testing/books { sample_rink, small_rink, town }
import ./testing/lookups { business_id, file_of, whose_turn }

with scenarios

test "a name is only in the book once, however it's typed" {
  play(() => {
    manager = small_rink()
    _ = manager.send(Server.sponsors.add_newcomer(details(" Café Rouge ")))
    expect manager.send(
      Server.sponsors.add_newcomer(details(each("cafe rouge", "Café Rouge\u{a0}")))
    ) fails e and e.message == "Café Rouge is already in the book."
  })
}

test "a stray space or an invisible character doesn't make a new name" {
  play(() => {
    manager = town()
    for typed in ["Old  Mill", "Old\nMill", "\u{200b}Old Mill"] {
      expect add_waiting(manager, BusinessName.of(typed) else never) fails e
        and e.message.starts_with("Old Mill is already in the book.")
    }

    expect add_waiting(manager, BusinessName.of("\u{ad}") else never) fails e
      and e.message == "Enter a name."
  })
}

test "nobody is added before the boards are laid out" {
  play(() => {
    expect signed_in("manager").send(Server.sponsors.add_newcomer(details("Zed"))) fails e
      and e.message == "The boards haven't been laid out yet."
  })
}

test "two people edit one sponsor's details, and neither undoes the other" with test_tabs {
  play(() => {
    manager = town()
    page = "/sponsors/{business_id(manager, "Ace")}"
    (val, vic) = (invited("val").0.open_tab(page), invited("vic", :manager).0.open_tab(page))
    val.click("Edit details")
    vic.click("Edit details")
    val.type("Phone", "555-0100")
    vic.type("Business", "Bolt")
    val.click("Save")
    scenarios.wait(10s)
    vic.click("Save")  // This press is stopped, to show Val's change.
    vic.click("Save")
    expect vic.is_visible("Bolt is already in the book.")
    vic.type("Business", "Ace Hardware")
    vic.click("Save")
    expect vic.texts(css("h1, .contact li")) == ["Ace Hardware", "555-0100"]
  })
}

test "a volunteer's open form follows the manager's renaming, and still saves" with test_tabs {
  play(() => {
    manager = town()
    tab = invited("val").0.open_tab("/sponsors/{business_id(manager, "Ace")}")
    tab.click("Edit details")
    tab.type("Phone", "555-0100")
    rename(manager, "Ace", "Ace Hardware")
    scenarios.wait(10s)
    tab.click("Save")  // This press is stopped, to show the manager's change.
    tab.click("Save")
    expect tab.texts(css("h1, .contact li")) == ["Ace Hardware", "555-0100"]
  })
}

fn rename(person: TestClient, name: Str, new_name: BusinessName) {
  saved = file_of(person, name).details
  change = Edit.of(saved, Details { ..saved, name: new_name })
  _ = person.send(Server.sponsors.update(business_id(person, name), change))
}

test "a volunteer's save that would rename a business is refused whole" {
  play(() => {
    (manager, (val, _)) = (sample_rink(), invited("val"))
    leave(val, "Miller's Feed & Seed")
    (id, saved) = (business_id(val, "Gino's Pizza"), file_of(val, "Gino's Pizza").details)
    typed = Details { ..saved, name: "A Gino's Pizza", phone: "555-0199" }
    saving = Server.sponsors.update(id, Edit.of(saved, typed))
    expect val.send(saving) fails e and e.kind is :forbidden
    expect file_of(val, "Gino's Pizza").details.phone == "555-0122"
    expect whose_turn(val, 6) == "Eastside Grocery to_offer"

    expect manager.send(saving) == typed
    expect whose_turn(val, 6) == "A Gino's Pizza to_offer"
    expect val.send(Server.history.list(id, none, none)).lines[0].text
      == "Gino's Pizza was renamed A Gino's Pizza."
  })
}

test "a volunteer edits contact details and adds a newcomer, but can't change a capital letter"
    with test_tabs {
  play(() => {
    (manager, (val, _)) = (sample_rink(), invited("val"))
    tab = val.open_tab("/sponsors/{business_id(val, "Gino's Pizza")}")
    tab.click("Edit details")
    expect tab.has_text(css("form"), "Gino's Pizza") and not tab.is_visible("Business")
    tab.type("Phone", "555-0199")
    tab.click("Save")
    expect file_of(val, "Gino's Pizza").details.phone == "555-0199"

    tab.click("Waiting")
    tab.type("Business", "zenith glass")
    tab.click("Add to the waiting list")
    expect rename(val, "zenith glass", "Zenith Glass") fails e and e.kind is :forbidden
    rename(val, "zenith glass", " zenith glass ")  // That's the same name once it's trimmed.
    rename(manager, "zenith glass", "Zenith Glass")
    expect val.send(Server.directory.list()).rows.last()?.name == "Zenith Glass"
  })
}

test "a sponsor's page says where they stand, and what they've been offered" with test_tabs {
  play(() => {
    manager = town()
    offer(manager, 1)
    tab = manager.open_tab("/sponsors/{business_id(manager, "Ace")}")
    expect tab.texts(css(".whereabouts, .alert"))
      == ["First year 1990 · Panel 4", "They have an offer of panel 1."]
    tab.visit("/sponsors/{business_id(manager, "Zed")}")
    expect tab.texts(css(".whereabouts, .alert, .season .badge"))
      == ["Newcomer", "On the waiting list"]
  })
}

test "a pasted cell of two lines is edited with a space between them" with test_tabs {
  play(() => {
    (manager, (val, _)) = (small_rink(), invited("val"))
    _ = manager.send(Server.sheet.paste("""
      Panel\tBusiness\tFirst year\tContact\tPhone
      1\t"Dunn
      Fuel"\t1990\t"Pat
      Sam"\t"555-0111
      555-0112"
      """))

    id = copy val.send(Server.directory.list()).rows[0].id
    (office, home) = (manager.open_tab("/sponsors/{id}"), val.open_tab("/sponsors/{id}"))
    office.click("Edit details")
    expect ["Business", "Contact person", "Phone"].map(field => office.value(field))
      == ["Dunn Fuel", "Pat Sam", "555-0111 555-0112"]

    home.click("Edit details")
    home.type("Phone", "{home.value("Phone")} (cell)")
    home.click("Save")
    expect file_of(val, "Dunn Fuel").details
      == Details { name: "Dunn Fuel", person: "Pat Sam", phone: "555-0111 555-0112 (cell)" }
    expect val.send(Server.history.list(id, none, none)).lines.map(line => copy line.text)
      == ["Dunn Fuel, a sponsor since 1990, was entered on panel 1."]
  })
}

// `shown` is what it should become in a field of one line.
table Gap | typed: Str | shown: Str {
  space   | " "        | " "
  unix    | "\n"       | " "
  windows | "\r\n"     | " "
  old_mac | "\r"       | " "
  blank   | "\n\n"     | "  "
  spaced  | ", \n"     | ",  "
}

type WayIn = pasted | newcomer | entered | edited

// The words are joined by `gap`, and the notes' by `notes_gap`.
fn gapped(gap: Str, notes_gap: Str) -> Details {
  Details {
    name: BusinessName.of("Dunn{gap}Fuel") else never,
    person: ContactLine.of("Pat{gap}Sam{gap}Jo") else never,
    phone: ContactLine.of("555-0111{gap}555-0112") else never,
    email: ContactLine.of("pat@x.example{gap}sam@x.example") else never,
    notes: ContactNotes.of("Oil{notes_gap}propane") else never,
  }
}

// Returns the business's id.
fn put_in(manager: TestClient, way: WayIn, typed: Details) -> Text {
  match way {
    :pasted => {
      var sheet = csv.Writer.for_programs('\t')
      sheet.write_row(["Panel", "Business", "Contact", "Phone", "Email", "Notes"])
      sheet.write_row(["", typed.name, typed.person, typed.phone, typed.email, typed.notes])
      _ = manager.send(Server.sheet.paste(SheetText.of(sheet.take_text()) else never))
    }
    :newcomer => _ = manager.send(Server.sponsors.add_newcomer(typed))
    :entered =>
      _ = manager.send(Server.entries.add(1, entries.NewEntry { details: typed, first_year: 1990 }))
    :edited => {
      id = add_waiting(manager, "Zed")
      _ = manager.send(Server.sponsors.update(id, Edit.of(details("Zed"), typed)))
    }
  }

  copy manager.send(Server.directory.list()).rows[0].id
}

test "however details came in, an edit changes just what was typed" with test_tabs {
  set_time_limit(2m)
  play(() => {
    (manager, gap) = (small_rink(), each(Gap.all))
    id = put_in(manager, each(WayIn.all), gapped(gap.typed, gap.typed))
    wanted = gapped(gap.shown, gap.typed)
    tab = manager.open_tab("/sponsors/{id}")
    tab.click("Edit details")
    for field in ["Business", "Contact person", "Phone", "Email"] {
      tab.type(field, "{tab.value(field)}!")
    }

    tab.click("Save")
    saved = manager.send(Server.directory.one(id)).details
    expect [saved.name[..], saved.person, saved.phone, saved.email, saved.notes] == [
      "{wanted.name}!"[..],
      "{wanted.person}!",
      "{wanted.phone}!",
      "{wanted.email}!",
      wanted.notes,
    ]
  })
}
