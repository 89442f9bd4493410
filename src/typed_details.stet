// A business's details as they're typed or pasted, and how they're cleaned before they're saved:
// - In all but the notes, each line break becomes a space.
// - The name also loses the spaces at its ends.
import unicode
import ./sponsor { BusinessName, Contact, ContactLine, ContactNotes }

pub data Details {
  name: BusinessName,
  person: ContactLine = "",
  phone: ContactLine = "",
  email: ContactLine = "",
  notes: ContactNotes = "",
}

pub fn Details.of(name: BusinessName, contact: Contact) -> Details {
  Contact { person, phone, email, notes } = contact
  Details { name, person, phone, email, notes }
}

pub fn Details.clean_contact(self) -> Contact {
  Contact {
    person: contact_on_one_line(@person),
    phone: contact_on_one_line(@phone),
    email: contact_on_one_line(@email),
    notes: @notes,
  }
}

pub fn Details.clean_name(self) -> BusinessName {
  BusinessName.of(unicode.trim(on_one_line(@name)))
    else panic("a name is still one once it's clean")
}

// An earlier release may have saved a name without trimming it. Leaving that as it is isn't a
// renaming, or a volunteer couldn't save the other details.
pub fn Details.keeps_name(self, saved: BusinessName) -> Bool {
  on_one_line(@name) == saved or @clean_name() == saved
}

// A field of one line would drop a line break, and run the words together.
pub fn on_one_line(text: Str) -> Text {
  text.replace("\r\n", " ").replace("\r", " ").replace("\n", " ")
}

// The result always fits, since a space is no longer or blanker than a line break. The prover can't
// tell that, and earlier_books.stet mustn't panic, so this would keep the text as it was.
pub fn contact_on_one_line(text: ContactLine) -> ContactLine {
  ContactLine.of(on_one_line(text)) else text
}
