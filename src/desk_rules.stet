// The tests behind `State.rules`. Each compares the State before a change with the State after it.
// They don't use access.stet, so that a slip there is caught here.
import server/saved_state { Tx }
import ./roles { Role }
import ./state { State }

fn is_manager(tx: Tx) -> Bool { tx.role >= Role.manager.rank() }

pub fn only_managers_set_up(before: State, after: State, tx: Tx) -> Bool {
  is_manager(tx)
    or (after.names.all_changes(before.names, (id, _, _) => id == tx.user_id)
      and after.departments.all_changes(before.departments, (_, _, _) => false)
      and after.leads.all_changes(before.leads, (_, _, _) => false))
}
