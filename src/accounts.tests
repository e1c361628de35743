import server/scenarios { anonymous }
import ./scenes { new_researcher, signed_in, login_of, with_server }

test "only an administrator adds and removes researchers" with scenarios {
  with_server(() => {
    admin = signed_in("root")
    ann = new_researcher(admin, "ann")
    expect admin.post("/researchers", login_of("ann")).status() == 409
    expect ann.post("/researchers", login_of("bo")).status() == 403
    expect ann.delete("/researchers/ann").status() == 403
    expect admin.delete("/researchers/root").status() == 403

    expect admin.delete("/researchers/ann").status() == 204
    expect admin.delete("/researchers/ann").status() == 404
    expect ann.post("/logout", "").status() == 401
  })
}

test "a researcher replaces the password that they were given" with scenarios {
  with_server(() => {
    ann = new_researcher(signed_in("root"), "ann")
    change = `{"password":"ann password","new_password":"only ann knows"}`
    expect ann.post("/password", change).status() == 200
    expect anonymous().post("/login", login_of("ann")).status() == 401
    expect anonymous().post("/login", `{"name":"ann","password":"only ann knows"}`).status() == 200
  })
}
