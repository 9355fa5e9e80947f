// The first screen, with what's in hand for the whole house or for one flat.
import server/backend { User }
import ../share/job { Job }
import ./access
import ./state { State }

pub data WaitingRepair { key id: Text, job: Job }
pub data Agenda { waiting: List<WaitingRepair> = [] }

export query mine(user: User, db: State) -> Agenda {
  var agenda = Agenda {}
  for id, repair in access.repairs(db, access.viewer(db, user)) {
    if not repair.is_closed { agenda.waiting.push(WaitingRepair { id, job: repair.job }) }
  }

  agenda
}
