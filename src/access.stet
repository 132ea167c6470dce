// Who may see and do what. Exports ask these functions, and don't test the user themselves. One
// that's only for supervisors takes `Staff`.
import server/backend { User }
import ./roles { Role }

pub fn is_supervisor(user: User) -> Bool { user.role >= Role.supervisor.rank() }
