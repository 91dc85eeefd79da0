import random
import ./model
import ./sample_states { put_share, viewer }
import ./samples { Terms, span, usual_family, usual_nanny, usual_terms }
import ./submission { Family }
import ./week { Day, Span }

fn accepts(edit state: State, id: Str, round: Str) -> Bool {
  _ = accept_own(edit state, viewer(id), round) catch error.Error { status: 409, .. } {
    return false
  }

  true
}

test "a nanny can't accept a saved proposal whose own stretch is over her limit" {
  night = [span(:monday, "14:00", "24:00"), span(:tuesday, "00:00", "10:00")]
  var state = State {}
  put_share(edit state, "old", usual_terms(night))
  expect accepts(edit state, "ann", "old") and not accepts(edit state, "nina", "old")
}

test "two shares that were accepted in one home stay, and a third has to fit with each" {
  var state = State {}
  for (round, ann, bo) in [
    ("first", ("08:00", "12:00"), ("08:00", "16:00")),
    ("second", ("12:00", "16:00"), ("12:00", "16:00")),
    ("early", ("07:00", "08:00"), ("07:00", "08:15")),
    ("late", ("16:00", "18:00"), ("16:00", "18:00")),
  ] {
    (anns, bos) = ([span(:monday, ann.0, ann.1)], [span(:monday, bo.0, bo.1)])
    put_share(edit state, round, Terms { ..usual_terms(bos), first: usual_family(hours: anns) })
  }

  // An earlier build allowed this.
  for round in ["first", "second"] { state.accept(round, "ann") }
  expect not accepts(edit state, "ann", "early") and accepts(edit state, "ann", "late")
  for round in ["first", "second"] {
    expect proposals.outcome_for(state, viewer("ann"), round).proposal?.accepted == ["ann"]
    expect accepts(edit state, "ann", round)
  }
}

// A few hours near this day's first or last midnight, so that shares often touch or overlap.
fn some_hours(day: Day, edit rng: random.Rng) -> Span {
  (gap, size) = (8 * rng.below(3) + rng.below(8) / 7, 8 * (1 + rng.below(2)))
  from = day.first_slot() + if rng.below(2) == 0 { gap } else { 96 - gap - size }
  Span.of_slots(from, from + size)
}

data Drawn { ann: List<Span>, bo: List<Span>, nina: Nanny, host: Text }

fn draw(edit rng: random.Rng) -> Drawn {
  days = [Day.sunday, Day.monday, Day.tuesday]
  [both, own, other] =
    List.filled_by(3, _ => some_hours(days[rng.below(3)], edit rng)) else panic("there are three")
  Drawn {
    ann: [both, own][..1 + rng.below(2)],
    bo: [both, other][..1 + rng.below(2)],
    nina: Nanny {
      ..usual_nanny(),
      max_daily_hours: [4, 6, 8, 10, 24][rng.below(5)],
      max_weekly_hours: 8 + rng.below(16),
    },
    host: ["ann", "bo"][rng.below(2)],
  }
}

fn Drawn.family(self, id: Str, hours: List<Span>) -> Family {
  Family {
    ..usual_family(hours: hours),
    hosting: if id == @host { :host_only } else { :guest_only },
  }
}

fn Drawn.terms(self) -> Terms {
  Terms { first: @family("ann", @ann), second: @family("bo", @bo), nanny: @nina }
}

fn fit_in_model(id: Str, shares: [Drawn]) -> Bool {
  if id == "nina" {
    return model.can_work(shares.map(it => (it.ann + it.bo, it.nina)))
  }

  own_children = shares.map(it => if id == "ann" { it.ann } else { it.bo })
  in_own_home = shares.filter(it => it.host == id).map(it => it.ann + it.bo)
  are_apart(own_children) and are_apart(in_own_home)
}

fn are_apart(hours: [List<Span>]) -> Bool {
  for at, later in hours {
    if hours[..at].any(earlier => model.overlap(earlier, later)) { return false }
  }

  true
}

test "in any order of answers, an accept is refused just when the plain model says so" {
  set_time_limit(120s)
  var rng = random.new(1), seen = Map<(Text, Bool), Int>()
  for _ in 0..150 {
    shares = List.filled_by(5, _ => draw(edit rng))
    var state = State {}, accepted = Set<(Text, Int)>(), declined = Set<Int>()
    for at, share in shares { put_share(edit state, "{at}", share.terms()) }

    for _ in 0..25 {
      (id, at) = (["nina", "nina", "ann", "bo"][rng.below(4)], rng.below(5))
      if declined.has(at) { continue }
      if rng.below(10) == 0 {
        expect decline_own(edit state, viewer(id), Moment.epoch(), "{at}").status is :dissolved
        declined.add(at)
        continue
      }

      others =
        [0, 1, 2, 3, 4].filter(it => it != at and accepted.has((id, it)) and not declined.has(it))
      does_fit = fit_in_model(id, (others + [at]).map(it => shares[it]))
      expect accepts(edit state, id, "{at}") == does_fit
      if does_fit { accepted.add((id, at)) }
      if not others.is_empty() { seen.increment((id, does_fit)) }
      shown = proposals.outcome_for(state, viewer(id), "{at}").proposal else panic("it stands")
      trio: List<Text> = if shares[at].host == "ann" {
        ["nina", "ann", "bo"]
      } else {
        ["nina", "bo", "ann"]
      }

      expect shown.accepted == trio.filter(member => accepted.has((member, at)))
    }
  }

  expect seen.size == 6 and seen.all((_, count) => count >= 50)  // Otherwise it shows little.
}
