// A business in the book, its contact details, and what a move does to it. These are plain values
// and functions, and earlier_books.stet has the shapes that earlier releases saved them in.
part earlier_books

import text_search
import unicode
import ../share/rink { Year }

pub type BusinessName = Text
  where not it.is_blank() and it.char_count() <= 60, "Enter a name of up to 60 characters."

pub type ContactLine = Text where it.char_count() <= 120, "Keep this to 120 characters."
pub type ContactNotes = Text where it.char_count() <= 2_000, "Keep the notes to 2,000 characters."

pub data Contact {
  person: ContactLine = "",
  phone: ContactLine = "",
  email: ContactLine = "",
  notes: ContactNotes = "",
}

// `renewed_for` is the latest season that the sponsor has agreed to.
pub data Spot { panel: Int, first_year: Year, renewed_for: Year? = none }

// Tickets are handed out in order, as at a counter.
pub data Wait { ticket: Int, since: Moment }

pub type Place = placed(Spot) | waiting(Wait)

pub data Sponsor {
  id: Text,
  name: BusinessName,
  place: Place,
  wishes: List<Int> = [],  // The panels that they'd rather have, best first.
  // The season in which they left. `place` is then what they had, so that it can be given back.
  left_in: Year? = none,
  // Whether they've ever taken up an offer. Until then, the entry may be a mistake to strike out.
  has_moved: Bool = false,
}

// Their spot on the boards, unless they're waiting or have left.
pub fn Sponsor.spot(self) -> Spot? {
  if @left_in is none and @place is :placed(spot) { spot } else { none }
}

pub fn Sponsor.panel(self) -> Int? {
  // The rules and the code both call this and the next few, so only their own claims would notice a
  // mistake in them.
  claim if @place is :placed(spot) and @left_in is none {
    result == spot.panel
  } else {
    result is none
  }

  @spot()?.panel
}

pub fn Sponsor.first_year(self) -> Year? {
  claim if @place is :placed(spot) { result == spot.first_year } else { result is none }

  if @place is :placed(spot) { spot.first_year } else { none }
}

pub fn Sponsor.is_newcomer(self) -> Bool { @left_in is none and @place is :waiting(_) }

pub fn Sponsor.has_renewed(self, season: Year) -> Bool { @spot()?.renewed_for == season }

// A newcomer is called about any panel, and a sponsor only about those that they've asked for.
pub fn Sponsor.wants(self, panel: Int) -> Bool {
  claim if @left_in is not none or @panel() == panel { not result }
  claim if @left_in is none and @panel() != panel {
    result == (@place is :waiting(_) or @wishes.has(panel))
  }

  @is_newcomer() or (@spot() is some(spot) and spot.panel != panel and @wishes.has(panel))
}

// Names are compared and ordered by this, so that capitals, accents, extra spaces and invisible
// characters make no difference.
pub fn name_key(name: Str) -> Text {
  visible = unicode.split_where(name, unicode.is_default_ignorable).join("")
  unicode.words(text_search.fold(visible)).join(" ")
}

// Agreeing to a panel counts as renewing. A newcomer's first year is the season in which they get
// one.
pub fn Sponsor.moved_to(self, panel: Int, season: Year) -> Sponsor {
  claim @left_in is not none or result.panel() == panel
  claim result.first_year() == (@first_year() else season)
  claim @left_in is not none or result.has_renewed(season)
  claim result.id == @id and result.name == @name

  // They keep just the wishes that rank above the panel, which is why a chain ends.
  claim result.wishes == @wishes[..@wishes.find(panel) else @wishes.size]

  spot = Spot { panel, first_year: @first_year() else season, renewed_for: season }
  Sponsor { ..self, place: :placed(spot), wishes: better_than(@wishes, panel), has_moved: true }
}

pub fn Sponsor.without_wish(self, panel: Int) -> Sponsor {
  claim identical(result, Sponsor { ..self, wishes: result.wishes })
  claim result.wishes == @wishes.filter(wish => wish != panel)
  claim every wish in @wishes { wish == panel or result.wishes.has(wish) }
  claim every other: Int { other == panel or result.wants(other) == @wants(other) }

  Sponsor { ..self, wishes: @wishes.filter(wish => wish != panel) }
}

// The wishes that rank above `panel`. That's all of them if it wasn't a wish.
fn better_than(wishes: [Int], panel: Int) -> List<Int> {
  claim not result.has(panel)
  claim result.size <= wishes.size and result == wishes[..result.size]
  claim result.size == wishes.size or wishes[result.size] == panel

  copy wishes[..wishes.find(panel) else wishes.size]
}
