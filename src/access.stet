// Who may see and do what. Only people whom the manager has invited can sign in, and they all keep
// the same book. An export that takes `Staff` is the manager's alone.
import calls
import server/backend { User }
import server/private_rows { Private }
import ./roles
import ./sponsor { Contact, Sponsor }
import ./state { State }

pub fn is_manager(user: User) -> Bool { roles.with_rank(user.role) is :manager }

// A name breaks ties in the line.
pub fn check_may_rename_business(user: User) {
  if not is_manager(user) {
    fail calls.forbidden("Only the manager can change a business's name.")
  }
}

// Coming back as a newcomer wipes a first year, so it's the manager's decision for as long as the
// departure might be undone instead.
pub fn may_bring_back(user: User, db: State, leaver: Sponsor) -> Bool {
  is_manager(user) or leaver.left_in != db.season
}

// Contact details belong to the rink, and not to whoever typed them.
const rink = "rink"

pub fn seal(contact: Contact) -> Private<Contact> { Private(rink, contact) }

// This is the only way to read contact details (see main.stet), and it takes someone who's signed
// in.
pub fn contact(_: User, db: State, sponsor_id: Str) -> Contact {
  sealed = db.contacts.get(sponsor_id) else panic("a sponsor is saved with their contact")
  sealed.read(private_rows.read_as(rink)) else panic("every contact is the rink's")
}
