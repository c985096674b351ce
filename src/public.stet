// The routes that anyone may call.
import error
import json { Json }
import server/http { Anyone, Request }
import server/verbs { Verbs }
import ./editions { words_of }
import ./pages { Page }
import ./search { Hit, Notice }
import ./state { database }

pub fn add_routes(edit router: http.Router<Text>) {
  router.read("GET /pages/:slug", show)
  router.read("GET /search", find)
}

fn show(_: Anyone, request: Request, slug: Str) -> Page {
  now = Clock.now()
  database.read(request, state => error.found(pages.page_at(state, slug, now)))
}

const hits_per_page = 50
const max_query_words = 30

type QueryText = Text where it.size <= 500
data Wanted is http.Query { q: QueryText, skip: Size = 0 }
data Results is Json { total: Int, pages: List<Hit>, renamed: List<Notice> }

fn find(_: Anyone, request: Request, wanted: Wanted) -> Results {
  word_count = words_of(wanted.q).size
  error.check(1 <= word_count <= max_query_words, "search for 1 to {max_query_words} words")
  now = Clock.now()
  database.read(request, state => {
    found = search.search(state, wanted.q, now)
    rest = found.hits[min(wanted.skip, found.hits.size)..]
    Results {
      total: found.hits.size,
      pages: rest.first_items(hits_per_page),
      renamed: found.notices,
    }
  })
}
