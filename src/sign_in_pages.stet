// Signing in and out from a browser, and changing one's password.
import server/account { Password }
import server/http { Anyone, MaybeStaff, NoLimit, Request, Response, SignedIn }
import server/members
import server/verbs { Verbs }
import ./database { accounts }
import ./firm
import ./layout

pub fn add_routes(edit router: http.Router<Text>) {
  router.read("GET /login", (_: Anyone) => login_page(200, "", none))
  router.read("GET /password", (user: MaybeStaff<Text>) => password_page(user, 200, none))
  router.write("POST /logout", log_out)
  router.with(members.slow, group => {
    group.write("POST /login", log_in)
    group.write("POST /password", change_password)
  })
}

fn login_page(status: u16, name: Str, problem: Text?) -> Response {
  layout.bare(
    status,
    "Sign in",
    """
      <h1>{firm.name()}</h1>
      {layout.alert(problem)}
      <form method="post" action="/login" class="narrow">
      <label>Name <input name="name" value="{name}" autocomplete="username" required autofocus></label>
      <label>Password <input name="password" type="password" autocomplete="current-password" required></label>
      <button>Sign in</button>
      </form>
      """,
  )
}

data LoginForm is http.Form { name: Text, password: Password }

fn log_in(_: Anyone<NoLimit>, request: Request, form: LoginForm) -> Response {
  login = members.Login(form.name, form.password)
  members.log_in(request, login, accounts, (_, _) => http.redirect("/")) catch e {
    why = match e.client_code() {
      "bad_password" => "That name or password isn't right."
      "shut_out" => "That account is disabled. Ask the office."
      else => fail e
    }

    login_page(e.status, form.name, why)
  }
}

fn log_out(caller: SignedIn<Text>, request: Request) -> Response {
  members.log_out(request, caller, accounts, http.redirect("/login"))
}

fn password_page(user: MaybeStaff<Text>, status: u16, problem: Text?) -> Response {
  layout.signed_in(
    user,
    status,
    "Change your password",
    """
      <h1>Change your password</h1>
      {layout.alert(problem)}
      <form method="post" action="/password" class="narrow">
      <label>Current password <input name="old_password" type="password" autocomplete="current-password" required></label>
      <label>New password <input name="password" type="password" autocomplete="new-password" minlength="8" required></label>
      <button>Change it</button>
      </form>
      """,
  )
}

data PasswordForm is http.Form { old_password: Password, password: Password }

fn change_password(user: MaybeStaff<Text>, request: Request, form: PasswordForm) -> Response {
  members.new_password(request, user.caller, form.old_password, form.password, accounts, (_, _) => {
    http.redirect("/")
  }) catch e {
    if e.status == 400 { return password_page(user, 400, e.public_message()) }
    if e.client_code() != "bad_password" { fail e }
    password_page(user, e.status, "That isn't your current password.")
  }
}
