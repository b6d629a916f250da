import server/scenarios { anonymous }
import ./main { browser_of, hired, logged_in, try_login, with_server }

with scenarios

test "a browser is sent to sign in, and again once it has signed out" {
  with_server(() => {
    _ = hired("ann")
    var browser = anonymous().with_cookies()
    expect browser.get("/quotes/1").contains("Sign in") and browser.path == "/login"
    expect browser.post("/login", "name=ann&password=a-guess").contains("isn't right")
    expect browser.post("/login", "name=ann&password=ann-password").contains("Your jobs")
    expect browser.get("/quotes/1").status() == 404
    expect browser.post_cross_site("/logout", "").status() == 403
    _ = browser.post("/logout", "")
    _ = browser.get("/")
    expect browser.path == "/login"
  })
}

test "a password is changed on its page" {
  with_server(() => {
    _ = hired("ann")
    var browser = browser_of("ann")
    wrong = browser.post("/password", "old_password=a-guess&password=only-ann-knows")
    expect wrong.status() == 403 and wrong.contains("isn't your current password")
    expect browser.post("/password", "old_password=ann-password&password=short").status() == 400
    expect browser.post("/password", "old_password=ann-password&password=only-ann-knows")
      .contains("Your jobs")
    expect try_login("ann", "only-ann-knows").status() == 200
  })
}

test "someone who is disabled is told so" {
  with_server(() => {
    (_, admin) = (hired("ann"), logged_in("admin"))
    _ = admin.put(
      "/api/people/{admin.get("/api/people").text_at("items.1.id")}/disabled",
      `{"disabled":true}`,
    )
    expect anonymous()
      .post("/login", "name=ann&password=ann-password", :form)
      .contains("is disabled")
  })
}
