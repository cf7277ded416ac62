// What a household tells only the households that it swaps with.
import calls { Edit }
import server/backend { User }
import server/private_rows { Private }
import ./access
import ./rows { Address, CareNotes, Contact, Phone }
import ./state { State }

pub data Details { phone: Phone = "", address: Address = "", care_notes: CareNotes = "" }

pub fn Details.new(saved: Contact?) -> Details {
  Contact { phone, address, care_notes } = saved else return Details {}
  Details { phone, address, care_notes }
}

// These are blank for someone who has no household.
export query mine(user: User, db: State) -> Details {
  home = access.find_home(db, user) else return Details {}
  Details(access.own_contact(db, home))
}

export mutation update(user: User, edit db: State, change: Edit<Details>) -> Details {
  home = access.home(db, user)
  Details { phone, address, care_notes } = change.over(Details(access.own_contact(db, home)))
  db.contacts.put(home.id, Private(home.id, Contact { phone, address, care_notes }))
  Details { phone, address, care_notes }
}
