// Who may see and do what. Queries and mutations get their rows from these functions, and don't
// test the user themselves. Those that only the landlord may call take `Staff`.
import calls
import server/backend { User }
import ../share/flat { Flat, all_flats }
import ./roles { landlord_rank }
import ./state { State, Tenancy }

// The landlord or a tenant. Only `viewer` makes one, so a query can't ask as someone else.
pub check Viewer { pub readonly id: Text, pub readonly tenancy: Tenancy? }

pub fn viewer(db: State, user: User) -> Viewer {
  if user.role >= landlord_rank { return Viewer { id: user.id, tenancy: none } }

  tenancy = db.tenancies.get(user.id) else fail calls.forbidden("You don't live in this house.")
  Viewer { id: user.id, tenancy }
}

pub fn Viewer.is_landlord(self) -> Bool { @tenancy is none }

pub fn Viewer.may_see(self, flat: Flat) -> Bool { @is_landlord() or @tenancy?.flat == flat }

pub fn Viewer.flats(self) -> List<Flat> { all_flats.filter(flat => @may_see(flat)) }
