// What every page has around its content.
import markup
import server/http { MaybeStaff, Response }
import server/page

const style: Html = embed "style.html"

pub fn bare(status: u16, title: Str, content: Html) -> Response {
  page.html(status, """
    <!doctype html>
    <html lang="en">
    <head>
    <meta charset="utf-8">
    <meta name="viewport" content="width=device-width, initial-scale=1">
    <title>{title}</title>
    {style}
    </head>
    <body>{content}</body>
    </html>
    """)
}

// Adds the menu, which isn't printed.
pub fn signed_in(user: MaybeStaff<Text>, status: u16, title: Str, content: Html) -> Response {
  list_name = if user.staff is none { "Your jobs" } else { "All quotes" }
  bare(status, title, """
    <nav>
    <a href="/">{list_name}</a>
    <a href="/quotes/new">New quote</a>
    <a href="/password" class="apart">Password</a>
    <form method="post" action="/logout"><button>Sign out</button></form>
    </nav>
    <main>{content}</main>
    """)
}

pub fn alert(problem: Text?) -> Html {
  if problem is some(words) { "<p class='problem' role='alert'>{words}</p>" } else { "" }
}
