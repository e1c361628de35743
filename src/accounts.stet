// People's accounts. Administrators come from the settings, and add the researchers. Nobody signs
// up, since an account's name decides whose failures it sees.
import error
import json { Json }
import server/account
import server/http { Anyone, Created, NoLimit, Reply, Request, Response, SignedIn, Staff }
import server/members
import server/verbs { Verbs }
import ./names { Name }
import ./state { database }

pub const admin_role = 1

pub fn add_routes(edit router: http.Router<Text>) {
  router.write("POST /logout", log_out)
  router.write("DELETE /researchers/:name", remove_researcher)

  // These hash a password, so they get a longer time limit.
  router.with(members.slow, group => {
    group.write("POST /login", log_in)
    group.write("POST /password", change_password)
    group.write("POST /researchers", add_researcher)
  })
}

// server/members limits guesses itself.
fn log_in(_: Anyone<NoLimit>, request: Request) -> Response {
  members.log_in_by_name(request, database)
}

fn log_out(caller: SignedIn<Text>, request: Request) -> Response {
  members.log_out(request, caller, database)
}

data Named is Json { name: Text }
data NewPassword is Json { password: account.Password, new_password: account.Password }

fn change_password(caller: SignedIn<Text>, request: Request, sent: NewPassword) -> Response {
  members.new_password(request, caller, sent.password, sent.new_password, database, (_, member) => {
    http.json_of(200, Named { name: member.name })
  })
}

data NewResearcher is Json { name: Name, password: Text }

fn add_researcher(admin: Staff<Text>, request: Request, new: NewResearcher) -> Response {
  hash = members.hash_password(new.password, database)
  database.write(request, admin, (_, tx) => {
    member = members.add_account(edit tx, new.name, hash, database)
    Created(Named { name: member.name }).respond()
  })
}

fn remove_researcher(admin: Staff<Text>, request: Request, name: Name) -> Response {
  database.write(request, admin, (_, tx) => {
    member = error.found(tx.members.by_name(name))
    members.remove_account(edit tx, member.id, members.as_staff(admin), database)
    http.empty(204)
  })
}
