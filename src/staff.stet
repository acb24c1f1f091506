// The people who use the service. Nobody signs up: the chief accountant comes from the settings,
// and adds the accountants. They all work for one company, and all see everything.
import json { Json }
import settings
import server/account { Password }
import server/http { Anyone, NoLimit, Request, Response, SignedIn, Staff }
import server/members { Member }
import server/verbs { Verbs }
import ./state { chief_role, database }

// Whom CHIEF_NAME names at this start. Those whom it named before are still chiefs.
pub type NamedChief { id: Text? }

// Adds the chief from the settings, unless somebody already has that name.
pub fn appoint_chief() -> NamedChief {
  members.add_admin_from_env("CHIEF_NAME", "CHIEF_PASSWORD", database, role: chief_role)
  name = settings.text("CHIEF_NAME") else return NamedChief { id: none }
  NamedChief { id: database.members().by_name(name)?.id }
}

pub fn add_routes(edit router: http.Router<Text>) {
  router.write("POST /logout", log_out)
  router.read("GET /accountants", list_accountants)
  router.write("POST /accountants/:id/disable", disable_accountant)

  // These hash a password, so they get a longer time limit.
  router.with(members.slow, group => {
    group.write("POST /login", log_in)
    group.write("PUT /password", change_password)
    group.write("POST /accountants", add_accountant)
  })
}

// server/members limits the rate of logins itself.
fn log_in(_: Anyone<NoLimit>, request: Request) -> Response {
  members.log_in_by_name(request, database)
}

fn log_out(caller: SignedIn<Text>, request: Request) -> Response {
  members.log_out(request, caller, database)
}

data PasswordChange is Json { old_password: Password, new_password: Password }

fn change_password(caller: SignedIn<Text>, request: Request, change: PasswordChange) -> Response {
  members.new_password(
    request,
    caller,
    change.old_password,
    change.new_password,
    database,
    (_, member) => { http.json_of(200, view(member)) },
  )
}

data Accountant is Json { id: Text, name: Text, is_chief: Bool, is_disabled: Bool }
data Accountants is Json { accountants: List<Accountant> }

fn view(member: Member) -> Accountant {
  Accountant {
    id: member.id,
    name: member.name,
    is_chief: member.role >= chief_role,
    is_disabled: member.disabled,
  }
}

fn list_accountants(_: SignedIn<Text>) -> Accountants {
  Accountants { accountants: database.members().list().items.map(member => view(member)) }
}

data NewAccountant is Json { name: Text, password: Text }

fn add_accountant(chief: Staff<Text>, request: Request, new: NewAccountant) -> Response {
  password = members.hash_password(new.password, database)
  database.write(request, chief, (_, tx) => {
    added = members.add_account(edit tx, new.name, password, database)
    http.json_of(201, view(added.to_member()))
  })
}

// The account is kept, since runs record who uploaded them.
fn disable_accountant(chief: Staff<Text>, request: Request, id: Str) -> Response {
  database.write(request, chief, (_, tx) => {
    // The named chief may disable anyone else. `as_staff` covers no chief, not even the caller.
    is_named = settings.Given<NamedChief>.get().id == some(chief.id)
    permission = if is_named and id != chief.id {
      members.allowed_by_app()
    } else {
      members.as_staff(chief)
    }

    members.disable(edit tx, id, permission, database)
    http.empty(204)
  })
}
