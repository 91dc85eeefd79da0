// What's true of the saved rows between any two changes. `State.rules` has every route and job
// prove that it keeps this true. None of it runs.
part of state

// What this member has saved for this round.
pub spec fn State.submitted(self, round: Str, id: Str) -> Submission? {
  stored = try @submissions.row((round, id))
  try stored.read(private_rows.read_as(id))
}

// What the host, the guest and the nanny have saved, if they all have, and in those roles.
pub spec fn State.terms_of(self, round: Str, trio: Trio) -> (Family, Family, Nanny)? {
  (
    try family_in(@submitted(round, trio.host)),
    try family_in(@submitted(round, trio.guest)),
    try nanny_in(@submitted(round, trio.nanny)),
  )
}

pub spec fn State.is_matched(self, round: Str) -> Bool {
  @rounds.row(round)?.stage is some(:matched(_))
}

// Rules 1 to 4 of NOTES.md.
pub spec fn State.proposals_are_sound(self) -> Bool {
  every round: Text, id: Text {
    if @proposals.row((round, id)) is some(proposal) {
      @is_matched(round)
        and proposal.offer.trio.nanny == id
        and @terms_of(round, proposal.offer.trio) is some((host, guest, nanny))
        and proposal.is_sound_for(host, guest, nanny)
    }
  }
}

pub spec fn State.is_valid(self) -> Bool {
  opaque
  @proposals_are_sound()
}

pub proof fn new_state_is_valid() { claim State {}.is_valid() }
