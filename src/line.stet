// Who is in line for an open panel, and in what order. Nothing here touches the store.
import ./sponsor { name_key, Sponsor }

// Sponsors go by first year and then name. Newcomers come after them all, in the order they asked.
fn rank(sponsor: Sponsor) -> (Int, Int, Text) {
  match sponsor.place {
    :placed(spot) => (0, spot.first_year, name_key(sponsor.name))
    :waiting(wait) => (1, wait.ticket, "")
  }
}

pub fn by_seniority(sponsors: [Sponsor]) -> List<Sponsor> { sponsors.sorted_by(rank) }

// An older book may have two names that count as one. A line then has them as the store does, by
// id.
pub fn sort_by_seniority(edit sponsors: [Sponsor]) {
  sponsors.sort_by(sponsor => (rank(sponsor), sponsor.id[..]))
}

// Everyone who wants the panel, including any who have passed on it.
pub fn line_for(sponsors: [Sponsor], panel: Int) -> List<Sponsor> {
  claim is_permutation(result, sponsors.filter(sponsor => is_hoping(sponsor, panel, [])))
  claim every i in 0..result.size {
    every j in 0..i { not goes_before(result[i], result[j]) }
  }

  by_seniority(sponsors.filter(sponsor => sponsor.wants(panel)))
}

// Whose turn it is. `passed` has the ids of those who have turned the panel down.
pub fn next_in_line(sponsors: [Sponsor], panel: Int, passed: [Text]) -> Sponsor? {
  claim (result is none) == sponsors.all(other => not is_hoping(other, panel, passed))
  claim if result is some(next) {
    sponsors.has(next) and is_hoping(next, panel, passed) and every other in sponsors {
      if is_hoping(other, panel, passed) { not goes_before(other, next) }
    }
  }

  // The harms: a loyal sponsor sees the panel go to a newcomer, or to someone who came after them.
  claim if result is some(next) {
    every other in sponsors {
      if other.spot() is some(theirs) and theirs.panel != panel and other.wishes.has(panel) {
        passed.has(other.id)
          or (next.spot() is some(chosen) and chosen.first_year <= theirs.first_year)
      }
    }
  }

  sponsors.filter(sponsor => sponsor.wants(panel) and not passed.has(sponsor.id)).min_by(rank)
}

spec fn is_hoping(sponsor: Sponsor, panel: Int, passed: [Text]) -> Bool {
  sponsor.left_in is none and not passed.has(sponsor.id) and match sponsor.place {
    :placed(spot) => spot.panel != panel and sponsor.wishes.has(panel)
    :waiting(_) => true
  }
}

pub spec fn goes_before(a: Sponsor, b: Sponsor) -> Bool {
  match (a.place, b.place) {
    (:placed(x), :placed(y)) => x.first_year < y.first_year
      or (x.first_year == y.first_year and name_key(a.name) < name_key(b.name))
    (:placed(_), :waiting(_)) => true
    (:waiting(_), :placed(_)) => false
    (:waiting(x), :waiting(y)) => x.ticket < y.ticket
  }
}
