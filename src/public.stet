// The routes that anyone may call.
import error
import json { Json }
import server/http { Anyone, Request }
import server/verbs { Verbs }
import ./pages
import ./site
import ./state { database }

pub fn add_routes(edit router: http.Router<Text>) { router.read("GET /pages/:slug", show) }

data PageView { slug: Text, title: Text?, text: Text }
PageView is Json { writes_null = true }

fn show(_: Anyone, request: Request, slug: Str) -> PageView {
  now = Clock.now()
  database.read(request, state => {
    started = site.calendar(state, now).started
    if state.document(slug).kind is not :page { fail error.not_found() }
    page = error.found(site.edition(state, started, slug))
    text = pages.expand(page.text, included => {
      (site.edition(state, started, included) else panic("included text is published")).text
    })

    PageView { slug, title: page.title, text }
  })
}
