// The routes that anyone may call.
import server/http { Anyone, Request }
import server/verbs { Verbs }
import ./pages { Page }
import ./state { database }

pub fn add_routes(edit router: http.Router<Text>) { router.read("GET /pages/:slug", show) }

fn show(_: Anyone, request: Request, slug: Str) -> Page {
  now = Clock.now()
  database.read(request, state => pages.page_at(state, slug, now))
}
