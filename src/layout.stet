// What every page has around its content.
import markup
import server/http { Response }
import server/page

const style: Html = embed "style.html"

pub fn bare(status: u16, title: Str, content: Html) -> Response {
  page.html(status, """
    <!doctype html>
    <html lang="en">
    <head>
    <meta charset="utf-8">
    <meta name="viewport" content="width=device-width, initial-scale=1">
    <title>{title}</title>
    {style}
    </head>
    <body>{content}</body>
    </html>
    """)
}
