// Agreeing a flat's notice. The landlord or the flat proposes a change, and the other accepts it.
import calls { Seen }
import server/backend { User }
import ../share/flat { Flat }
import ../share/notice_hours { NoticeHours, usual_notice }
import ./access { Viewer }
import ./state { Notice, Proposal, State }

// `may_accept` is whether the proposal came from the other side.
pub data FlatNotice {
  key flat: Flat,
  agreed: NoticeHours,
  proposed: NoticeHours?,
  may_accept: Bool,
}

fn FlatNotice.new(viewer: Viewer, flat: Flat, notice: Notice) -> FlatNotice {
  FlatNotice {
    flat,
    agreed: notice.hours,
    proposed: notice.proposal?.hours,
    may_accept: notice.proposal is some(proposal) and proposal.by != viewer.side(),
  }
}

export query list(user: User, db: State) -> List<FlatNotice> {
  claim succeeds == access.is_in_house(db, user)
  claim if succeeds {
    every listed in result {
      access.is_concerned(db, user, [listed.flat]) and listed.agreed == db.notice(listed.flat).hours
    }
  }

  viewer = access.viewer(db, user)
  viewer.flats().map(flat => FlatNotice(viewer, flat, access.notice(db, viewer, flat)))
}

export mutation propose(user: User, edit db: State, flat: Flat, hours: NoticeHours) {
  viewer = access.viewer(db, user)
  notice = access.notice(db, viewer, flat)
  if hours == notice.hours {
    fail calls.invalid("That's the notice already.", field: "hours")
  }

  db.notices.put(flat, Notice { ..notice, proposal: Proposal { hours, by: viewer.side() } })
}

export mutation accept(user: User, edit db: State, seen: Seen<FlatNotice>) {
  (viewer, flat) = (access.viewer(db, user), seen.value.flat)
  notice = access.notice(db, viewer, flat)
  seen.check_unchanged(FlatNotice(viewer, flat, notice))
  proposal = notice.proposal else fail calls.invalid("Nothing has been proposed.")
  if proposal.by == viewer.side() { fail calls.forbidden("The other side has to accept this.") }
  db.notices.put(flat, Notice { hours: proposal.hours })
}

// Either side can drop a proposal, which leaves the notice as it was.
export mutation decline(user: User, edit db: State, seen: Seen<FlatNotice>) {
  (viewer, flat) = (access.viewer(db, user), seen.value.flat)
  notice = access.notice(db, viewer, flat)
  seen.check_unchanged(FlatNotice(viewer, flat, notice))
  db.notices.put(flat, Notice { hours: notice.hours })
}

// A short notice that one tenant put up with doesn't bind the next.
pub fn reset_for_next_tenant(edit db: State, flat: Flat) {
  db.notices.put(flat, Notice { hours: max(db.notice(flat).hours, usual_notice) })
}
