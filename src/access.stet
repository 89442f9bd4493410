// Who may see and do what. Only people whom the manager has invited can sign in, and they all keep
// the same book. An export that takes `Staff` is the manager's alone.
import server/backend { User }
import ./roles

pub fn is_manager(user: User) -> Bool { roles.with_rank(user.role) is :manager }
