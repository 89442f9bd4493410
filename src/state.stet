// What the server saves. Rows are held in memory, and each change is synced to a log on disk before
// the reply is sent. rules.stet has the rules that every change has to follow.
part rules

import server/members
import server/saved_state
import server/store
import ../share/rink { Grade, PanelNumber, Wall, Year }
import ./roles { Role }

// A form shows the message that follows each `where`.
pub type UserName = Text
  where not it.is_blank() and it.char_count() <= 100, "Enter a name of up to 100 characters."

pub type PanelNote = Text where it.char_count() <= 120, "Keep the note to 120 characters."

pub data Panel { wall: Wall, grade: Grade, note: PanelNote = "" }

pub type State {
  // The season that sponsors are renewing for. It's none until the boards have been laid out.
  pub season: Year? = none,
  pub names: store.Table<Text, UserName> = store.Table(),  // by account id
  pub panels: store.Table<Int, Panel> = store.Table(),     // by number
}

pub State is store.Tables

pub const database = saved_state.Database<State>.new()

// People sign in with an email address that they've shown is theirs. Their session is in a cookie.
pub const store_options: saved_state.Options = saved_state.Options {
  members: members.Options {
    token_transport: :cookie,
    names: :confirmed_emails,
    top_role: Role.manager.rank(),  // so that a manager who leaves can be removed by the next one
  },
}
