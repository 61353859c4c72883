// A guest gives only a name, so that a party doesn't have to wait for everyone's email.
import calls
import server/backend { Session, User }
import server/members
import ../share/joining { anyone_may_join }
import ./account { UserName }
import ./state { database }

export mutation enter(edit session: Session, nickname: UserName) by anyone {
  if not anyone_may_join { fail calls.forbidden("You need an invitation to join.") }
  session.response = members.sign_up_as_guest(
    session.request,
    members.allow_guests(),
    database,
    (draft, guest) => {
      draft.state.names.insert(guest.id, nickname)
      backend.signed_in(guest.id)
    },
  )
}

export query is_guest(user: User) -> Bool { database.members().get(user.id)?.guest == true }
