// The harm that the app is there to prevent, stated apart from the rules that prevent it. Nothing
// calls this, but `stet prove` proves it.
import calls { Seen }
import server/backend { Tx, User }
import ./decisions { Docket }
import ./names/likeness
import ./names/reading { Name }
import ./state { State }

// Takes any two similar proposals in one area, about which no dispatcher has said anything, and
// tries to approve one after the other. That never works.
pub fn rivals_never_both_pass(
  user: User,
  edit db: State,
  edit tx: Tx,
  first: Seen<Docket>,
  second: Seen<Docket>,
) -> Bool fails nothing {
  claim result

  earlier = db.proposals.get(first.value.id) else return true
  later = db.proposals.get(second.value.id) else return true
  are_rivals =
    earlier.area_id == later.area_id and likeness.resembles(Name(later.name), Name(earlier.name))
  if not are_rivals or db.answers.has((second.value.id, first.value.id)) { return true }

  decisions.approve(user, edit db, edit tx, first, "") catch _ { return true }
  decisions.approve(user, edit db, edit tx, second, "") catch _ { return true }
  false
}
