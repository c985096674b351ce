// The routes that anyone may call.
import error
import json { Json }
import server/http { Anyone, Request }
import server/verbs { Verbs }
import ./pages
import ./state { database }

pub fn add_routes(edit router: http.Router<Text>) { router.read("GET /pages/:slug", show) }

data PageView { slug: Text, title: Text?, text: Text }
PageView is Json { writes_null = true }

fn show(_: Anyone, request: Request, slug: Str) -> PageView {
  database.read(request, state => {
    if state.document(slug).kind is not :page { fail error.not_found() }
    page = error.found(state.published.get(slug))
    text = pages.expand(page.text, included => {
      (state.published.get(included) else panic("included text is published")).text
    })

    PageView { slug, title: page.title, text }
  })
}
