// Renames a full site on the built server, with real sockets and files: 2,000 documents of the
// longest size, 900 of which mention the program, and half of those with a wording for each
// paragraph. Then it fills them all with doubts, and settles those in one request. Tests of
// behavior are in src/scenes/.
import exec
import json { Json }
import settings
import web

const documents = 2_000
const documents_to_change = 900
const longest_text = 50_000

data Login is Json { token: Text }
data Created is Json { id: Text }
data Report is Json { unsettled: Int }
data Mention { id: Text, paragraph: Text }
data Mentions is Json { mentions: List<Mention> }
data Page is Json { text: Text }
data Results is Json { total: Int }
data Summary is Json { settled: Int, documents: List<Text> }

const proposal =
  `{"old_name":{"full":"Child Benefit"},"new_name":{"full":"Aid for Kids"},"transition_days":30}`

// Starts the server, and waits until it says that it's ready.
fn start() -> exec.Child {
  program = settings.program("PROGRAM") else panic("PROGRAM isn't set")
  options = exec.Start {
    output: :pipe,
    error: :inherit,
    settings: [
      exec.EnvVar { name: "ADMIN_NAME", value: "ada" },
      exec.EnvVar { name: "ADMIN_PASSWORD", value: "a long password" },
    ],
    overrides: exec.any_environment(),
  }

  :started(server) = exec.start(program, options) else panic("the server didn't start")
  if Exec.stream(server, :output)?.next() is none { panic("the server didn't start") }
  server
}

// A text of the longest size, whose paragraphs each have this sentence and a quotation.
fn long_text(sentence: Str) -> Text {
  paragraph =
    "{sentence} {"We pay it every four weeks. ".repeat(10)}[quote]Child Benefit[/quote]\n\n"
  paragraph.repeat(longest_text / paragraph.size).pad_end(longest_text, '.')
}

fn reworded(text: Str) -> Text {
  text.replace("Make a Child Benefit claim.", "Aid for Kids helps.")
}

fn send(api: web.Client, method: Str, path: Url, body: Str) {
  _ = api.request(path, web.Request { method, body: :bytes("application/json", body.bytes) })
}

// Each mention is listed with its paragraph, so a page that's all one makes the longest list.
fn list_longest_paragraph(api: web.Client, id: Str) {
  text = "Get Child Benefit. ".repeat(longest_text / "Get Child Benefit. ".size)
  document = json.object().put("slug", "long").put("owner", "ada").put("text", text)
  send(api, "POST", "/documents", document.finish())
  send(api, "POST", "/documents/long/publish", `{"revision":1}`)
  listed = api.request("/renames/{id}/documents/long", web.Request { max_body: 200 << 20 })
  mentions = json.decode<Mentions>(listed.body).mentions
  if mentions.size != text.count("Child") or mentions.any(it => it.paragraph != text.trim()) {
    panic("the list is wrong")
  }

  _ = api.request("/documents/long", web.Request { method: "DELETE" })
}

// Each paragraph needs its own choice, and there are over 64 MiB of those.
fn keep_every_doubt(api: web.Client) {
  count = longest_text / "In 2019 Carer Aid was worth 0000.\n\n".size
  text = List.filled_by(count, at => "In 2019 Carer Aid was worth {at.zero_pad(4)}.\n\n").join("")
  draft = json.object().put("revision", 1).put("text", text).finish()
  for number in 0..documents {
    send(api, "PUT", "/documents/p{number}/draft", draft)
    send(api, "POST", "/documents/p{number}/publish", `{"revision":2}`)
  }

  names = proposal.replace("Child Benefit", "Carer Aid").replace("Aid for Kids", "Carer Pay")
  id = api.post_json<Created>("/renames", names).id
  summary =
    api.post_json<Summary>("/renames/{id}/decisions", `{"class":"maybe_history","choice":"keep"}`)
  if summary.settled != count * documents or summary.documents.size != documents {
    panic("some doubts weren't settled")
  }

  if api.get_json<Report>("/renames/{id}/documents").unsettled != 0 { panic("there are doubts") }

  // Correcting the new name makes every keep lapse.
  send(
    api,
    "PUT",
    "/renames/{id}",
    `{"revision":1,` + names[1..].replace("Carer Pay", "Carer Grant"),
  )
}

fn main() {
  url = settings.url("URL") else panic("URL isn't set")
  var api = web.Client { site: web.site(url), timeout: 120s }, server = start()
  token = api.post_json<Login>("/login", `{"name":"ada","password":"a long password"}`).token
  api.auth = web.bearer_from_secret(copy token, url)

  id = api.post_json<Created>("/renames", proposal).id
  list_longest_paragraph(api, id)

  (changing, steady) = (long_text("Make a Child Benefit claim."), long_text("Make a claim."))
  for number in 0..documents {
    text = if number < documents_to_change { changing } else { steady }
    document = json.object().put("slug", "p{number}").put("owner", "ada").put("text", text)
    send(api, "POST", "/documents", document.finish())
    send(api, "POST", "/documents/p{number}/publish", `{"revision":1}`)
  }

  mention = api.get_json<Mentions>("/renames/{id}/documents/p0").mentions[0]
  wording = json.object().put("text", reworded(mention.paragraph)).finish()
  for number in 1..documents_to_change by 2 {
    send(api, "PUT", "/renames/{id}/documents/p{number}/wordings/{mention.id}", wording)
  }

  // Each wording is tried again.
  send(
    api,
    "PUT",
    "/renames/{id}",
    `{"revision":1,"protected_names":["Child Benefit Act"],` + proposal[1..],
  )
  if api.get_json<Report>("/renames/{id}/documents").unsettled != 0 { panic("there are doubts") }
  send(api, "PUT", "/renames/{id}/schedule", `{"revision":2}`)

  // The rename is really on the disk.
  _ = exec.stop(server, :kill, 0s)
  server = start()
  renamed = changing.replace("a Child Benefit claim", "an Aid for Kids claim")
  explained = "Make an Aid for Kids (formerly called Child Benefit){renamed.trim_prefix("Make an Aid for Kids")}"
  if api.get_json<Page>("/pages/p0").text != explained { panic("a page wasn't renamed") }
  if api.get_json<Page>("/pages/p1").text.replace(" (formerly called Child Benefit)", "")
      != reworded(changing) {
    panic("a page wasn't reworded")
  }

  if api.get_json<Page>("/pages/p1999").text != steady { panic("a page was changed") }
  if api.get_json<Results>("/search?q=aid+kids").total != documents_to_change {
    panic("some pages weren't renamed")
  }

  keep_every_doubt(api)
  if exec.stop(server, :term, 10s) is not :exited(0) { panic("the server didn't stop cleanly") }
}
