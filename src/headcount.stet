// Counts the people who are invited. The range allows for families of unknown size, and for every
// way in which the open questions could be settled.
import ./envelopes { Envelope, Guest }
import ./families { Family }
import ./overlaps { Overlaps }
import ./range { Range }

// The part of a household that's invited.
data Household { named: Int, invited: Int = 0, families: List<Family> }

// Counts those who are invited to any of `ceremonies`.
pub fn count(
  found: Overlaps,
  filled: [Envelope],
  families: [List<Family>],
  ceremonies: Set<Int>,
) -> Range {
  invited = filled.flat_map(
    envelope => envelope.guests.filter(guest => guest.ceremonies.has_any(ceremonies))
  )
  var households = List.filled_by(families.size, at => Household {
    named: found.named_in_household[at],
    families: families[at].filter(family => found.rows[family.row].ceremonies.has_any(ceremonies)),
  })

  for guest in invited {
    households[found.households.group_of[found.mentions[guest.mentions[0]].row]].invited += 1
  }

  // Open questions only join households within a cluster, so each is counted by itself.
  var clusters = List.filled(found.possible_households.groups.size, List<Household>())
  for at, household in take households {
    clusters[found.possible_households.group_of[found.households.groups[at][0]]].push(household)
  }

  distinct = fewest_distinct(found, invited)
  Range {
    low: List.filled_by(clusters.size, at => fewest(clusters[at], distinct[at])).sum(),
    high: clusters.sum(cluster => most(cluster)),
  }
}

// Returns, for each cluster, how many of its invited guests are sure to be different people. Of
// those who may be one person, that's the most that any one row has.
fn fewest_distinct(found: Overlaps, invited: [Guest]) -> List<Int> {
  var in_row = Map<(Int, Int), Int>(), by_person = List.filled(found.possible_guests.groups.size, 0)
  for guest in invited {
    for mention in guest.mentions {
      person = found.possible_guests.group_of[mention]
      edit count = in_row.get_or_insert((person, found.mentions[mention].row), 0)
      count += 1
      by_person[person] = max(by_person[person], count)
    }
  }

  var by_cluster = List.filled(found.possible_households.groups.size, 0)
  for person, mentions in found.possible_guests.groups {
    by_cluster[
      found.possible_households.group_of[found.mentions[mentions[0]].row]
    ] += by_person[person]
  }

  by_cluster
}

// At the least, the cluster is one household, and its families are one family.
fn fewest(cluster: [Household], distinct: Int) -> Int {
  cluster.map(household => household.total(distinct).low).max()
    else panic("a cluster has a household")
}

// Joining households can add to a count as well, since a family's invitation then covers more
// guests. Each of these two bounds allows for that, and either can be the closer one.
fn most(cluster: [Household]) -> Int {
  named = cluster.sum(household => household.named)
  each_family_takes_everyone = cluster.sum(household => {
    if household.families.is_empty() { household.invited } else { household.total(named).high }
  })

  everyone_is_invited = cluster.sum(household => household.total(household.named).high)
  min(each_family_takes_everyone, everyone_is_invited)
}

// The families in one household are the same people, so the largest is counted.
fn Household.total(self, named: Int) -> Range {
  var total = Range.exactly(named)
  for family in @families {
    totals = family.sizes.map(size => size.total(named))
    total = total.larger(Range.covering(totals))
  }

  total
}
