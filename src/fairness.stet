// How one selection of trios is judged against another.
import ./submission { Family, Nanny }

// The ids of everyone who is in a round, whether or not they've submitted.
pub data Roster { families: Set<Text> = Set(), nannies: Set<Text> = Set() }

// A member's regret is how many places their two partners are below the best two that they could
// have had. So it's 0 for anyone who gets their first choices, whether a family or a nanny.
pub fn family_regret(family: Family, nanny_id: Str, other_id: Str, roster: Roster) -> Int {
  require family.has_listed(nanny_id, other_id)

  place(family.ranked_nannies, nanny_id, roster.nannies)
    + place(family.ranked_families, other_id, roster.families)
}

// Her two families come from one ranking, so the best that she can have is places 0 and 1.
pub fn nanny_regret(nanny: Nanny, host_id: Str, guest_id: Str, roster: Roster) -> Int {
  require host_id != guest_id and nanny.has_listed(host_id, guest_id)

  place(nanny.ranked_families, host_id, roster.families)
    + place(nanny.ranked_families, guest_id, roster.families)
    - 1
}

// A ranking is sealed, so it still names anyone who has since left the round. They take no place.
fn place(ranking: [Text], id: Str, enrolled: Set<Text>) -> Int {
  at = ranking.find_where(ranked => ranked == id)
    else panic("a trio's members have listed each other")
  ranking[..at].count(ranked => enrolled.has(ranked))
}

// A workable trio, with its members numbered. The nanny is first.
pub data Candidate { parties: [u16; 3], regrets: [u8; 3] }

pub fn Candidate.has(self, party: u16) -> Bool { @parties.has(party) }

pub fn Candidate.overlaps(self, other: Candidate) -> Bool {
  @parties.any(party => other.has(party))
}

pub fn Candidate.worst_regret(self) -> u8 { max(@regrets[0], max(@regrets[1], @regrets[2])) }

// The regret of each member who's placed, from the highest to the lowest.
pub type Score { pub readonly regrets: List<u8> }

pub fn Score.new(take regrets: List<u8>) -> Score {
  regrets.sort()
  regrets.reverse()
  Score { regrets }
}

pub fn regrets_in(selection: [Candidate]) -> List<u8> {
  var regrets = List<u8>()
  for candidate in selection { regrets.extend(candidate.regrets) }
  regrets
}

pub fn score_of(selection: [Candidate]) -> Score { Score(regrets_in(selection)) }

// Nobody is less satisfied than someone with no trio, so placing more members comes first. After
// that, the highest regret decides, then the next highest, and so on.
pub fn Score.beats(self, other: Score) -> Bool {
  if @regrets.size != other.regrets.size { return @regrets.size > other.regrets.size }
  @regrets < other.regrets
}
