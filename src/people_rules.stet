// Which names and invitations may be saved, whichever mutation saves them. `State.rules` applies
// these.
import server/saved_state { Tx }
import ./naming
import ./roles { Role }
import ./state { State }

pub fn keep(before: State, after: State, edit tx: Tx) {
  State { names, inviters, .. } = after
  is_lead = tx.role >= Role.lead.rank()

  only_own_name = names.all_changes(before.names, (member_id, _, _) => member_id == tx.user_id)
  tx.guard_rule("only a lead can set someone else's name", only_own_name or is_lead)

  // People who already share a name may keep it.
  are_distinct = names.all_changes(before.names, (member_id, old_name, new_name) => {
    name = new_name else return true
    (old_name is some(was) and naming.are_same(was, name))
      or names.all()
        .to_list()
        .all(((id, other)) => id == member_id or not naming.are_same(other, name))
  })

  kept_names = tx.keeps_rule("nobody is given someone else's name", are_distinct)
  proved require kept_names

  are_legible = names.all_changes(before.names, (_, old_name, new_name) => {
    name = new_name else return true
    old_name == name or naming.flaw(name) is none
  })

  kept_legible = tx.keeps_rule("a new name can be seen, and has no hidden marks", are_legible)
  proved require kept_legible

  is_own_invitation = inviters.all_changes(before.inviters, (_, _, inviter) => {
    inviter is none or inviter == tx.user_id
  })

  kept_inviters = tx.keeps_rule("an invitation is saved under its sender", is_own_invitation)
  proved require kept_inviters
}
