// Lets a party hold an action back, or agree to its early release.

part of grace

// Holds an action back until this party withdraws. Its period keeps running. If the party already
// objects, this replaces their objection. Returns the action's next objection number, which the
// withdrawal has to name.
pub fn Queue.object(edit self, id: Id, party: Str, reason: Str) -> Size fails Refusal {
  claim if (old self).get(id) is some(was) and not was.is_running() {
    if was.objection_count < Size.largest() { succeeds } else { fails :out_of_numbers }
  } else {
    fails
  }

  claim if fails :too_late(other) { (old self).status(other) == :released }
  claim if fails { identical(self, old self) } else { @same_except(old self, id) }
  claim if succeeds {
    (old self).get(id) is some(was)
      and @get(id) is some(action)
      and result == was.objection_count + 1
      and action.objection_count == result
      and action.objection_number(party) == result
      and action.objections.get(party) == reason
      and action.same_but_for_objection(was, party)
  }

  @check_waiting(id)
  edit action = known(edit @actions, id)
  action.object(party, reason)
  @schedule.set_time(id, action.ready_at())
  action.objection_count
}

// Withdraws this party's objection if it has this number, and returns whether it did. So a
// withdrawal that's late or repeated can't remove a newer objection.
pub fn Queue.withdraw_objection(edit self, id: Id, party: Str, number: Int) -> Bool fails Refusal {
  claim succeeds == ((old self).status(id) == :waiting)
  claim if fails :too_late(other) { (old self).status(other) == :released }
  claim if succeeds {
    result == ((old self).get(id) is some(was) and was.objection_number(party) == number)
  }

  claim if succeeds and result {
    @same_except(old self, id)
      and (old self).get(id) is some(was)
      and @get(id) is some(action)
      and not action.objections.has(party)
      and action.objection_count == was.objection_count
      and action.same_but_for_objection(was, party)
  } else {
    identical(self, old self)
  }

  @check_waiting(id)
  if known(@actions, id).objection_number(party) != number { return false }
  edit action = known(edit @actions, id)
  action.withdraw_objection(party)
  @schedule.set_time(id, action.ready_at())
  true
}

// Records that this party agrees to an early release. Once all the approvers have, the rest of the
// period is waived. Anything else that holds the action back still does.
//
// Pass the revision that the party was shown, so that they can't approve an edit they haven't seen.
pub fn Queue.approve(edit self, id: Id, party: Str, revision: Int, now: Moment) fails Refusal {
  claim succeeds
    == ((old self).get(id) is some(was)
      and not was.is_running()
      and was.approvers.has(party)
      and revision == was.revision)
  claim if fails :too_late(other) { (old self).status(other) == :released }
  claim if fails { identical(self, old self) } else { @same_except(old self, id) }
  claim if succeeds {
    (old self).get(id) is some(was)
      and @get(id) is some(action)
      and action.approvals.has(party)
      and action.same_but_for_approval(was, party)
      and action.approved_at
        == if action.is_approved() { some(was.approved_at else now) } else { none }
  }

  @check_waiting(id)
  edit action = known(edit @actions, id)
  action.approve(party, revision, now)
  @schedule.set_time(id, action.ready_at())
}
