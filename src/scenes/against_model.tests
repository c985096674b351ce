// Staff act at random, and the server has to agree with the plain model in src/model.tests.
import json
import random
import server/scenarios { day, kill, start, TestClient, wait }
import ../main { with_server }
import ../model { Change, Paragraph, Program, Site, Slug, Style }
import ../samples { pick }
import ./proposals { proposal }
import ./team {
  call_off, create, decide, enter, found_slugs, give, id_in, propose, public_text, publish, refusal,
  save_draft, schedule, settle_class, settled, wording_path,
}

// `write` adds a paragraph to the public text, or replaces that, and tries to publish the draft.
type Action =
  | write(Slug, Program, Style, keeps_text: Bool)
  | publish(Slug)
  | settle(Change, replaces: Bool)
  | settle_class(Change, Style, replaces: Bool)
  | reword(Change, Program, Style, keeps_old_names: Bool)
  | withdraw
  | schedule(Change, is_at_once: Bool)
  | call_off(Change)
  | next_day
  | crash

// Generated lists of actions seldom get as far as a second rename, so these are drawn by weight.
fn draw_action(edit rng: random.Rng) -> Action {
  (slug, change) = (pick(edit rng, Slug.all), pick(edit rng, Change.all))
  program = pick(edit rng, [change.before, change.before, change.after])
  style = pick(edit rng, [
    Style.plain,
    :plain,
    :plain,
    :doubtful,
    :doubtful,
    :risky,
    :quoted,
    :explaining,
  ])
  match rng.below(46) {
    0..=11 => :write(slug, program, style, keeps_text: rng.below(3) > 0)
    12..=14 => :publish(slug)
    15..=21 => :settle(change, replaces: rng.below(2) == 0)
    22..=25 => :schedule(change, is_at_once: rng.below(3) == 0)
    26..=28 => :call_off(change)
    29..=30 => :next_day
    31..=37 => :reword(
      change,
      pick(edit rng, Program.all),
      pick(edit rng, [style, style, :nameless]),
      keeps_old_names: rng.below(3) == 0,
    )
    38 => :withdraw
    39..=44 => :settle_class(
      change,
      pick(edit rng, [Style.plain, :doubtful, :doubtful]),
      replaces: rng.below(2) == 0,
    )
    else => :crash
  }
}

// The server, the path of each of its renames, and the model that it has to agree with.
data Trial { ada: TestClient, renames: List<Text>, site: Site = Site() }

fn Trial.new() -> Trial {
  ada = enter("/login", "ada")
  for slug in Slug.all {
    kind = if slug is :help { "shared_text" } else { "page" }
    _ = create(ada, slug.name, model.source(slug, []), owner: "ada", kind: kind)
    expect publish(ada, slug.name, 1).status() == 204
  }

  renames = Change.all.map(change => {
    names = proposal(change.before.title, change.after.title, model.transition_hours / 24)
    "/renames/{propose(ada, names).text_at("id")}"
  })

  Trial { ada, renames }
}

fn Trial.act(edit self, action: Action, week: Int) {
  match action {
    :write(slug, program, style, keeps_text) => {
      model.Document { public, revision, .. } = copy @site.documents[Int(slug)]
      draft = (if keeps_text { public } else { [] }) + [Paragraph { program, style, week }]
      expect save_draft(@ada, slug.name, revision, model.source(slug, draft)).status() == 200
      @site.save_draft(slug, draft)
      @act(:publish(slug), week)
    }
    :publish(slug) => {
      reply = publish(@ada, slug.name, @site.documents[Int(slug)].revision)
      expect reply.status() == if @site.publish(slug) { 204 } else { 409 }
    }
    :settle(change, replaces) => for slug in Slug.all { @settle(change, slug, replaces) }
    :settle_class(change, style, replaces) => @settle_class(change, style, replaces)
    :reword(change, program, style, keeps_old_names) => for slug in Slug.all {
      model.Document { public, draft, .. } = copy @site.documents[Int(slug)]
      open = (public + (draft else [])).filter(it => it.mentions(change.before))
      if open.is_empty() { continue }
      new = Paragraph { program, style, week }
      wording = model.Wording {
        change,
        slug,
        original: open[week % open.size].text(),
        new,
        keeps_old_names,
      }

      reply = give(@ada, @path_of(wording), new.text(), keeps_old_names)
      expect reply.status() == if @site.give(wording) { 204 } else { 409 }
    }
    :withdraw => if not @site.wordings.is_empty() {
      at = week % @site.wordings.size
      reply = @ada.delete(@path_of(@site.wordings[at]))
      expect reply.status() == if @site.withdraw(at) { 204 } else { 409 }
    }
    :schedule(change, is_at_once) => {
      starts = if is_at_once { none } else { Clock.now() + 12h }
      reply = schedule(@ada, @renames[Int(change)], starts)
      is_allowed = @site.schedule(change, if is_at_once { 0 } else { 12 })
      expect reply.status() == if is_allowed { 200 } else { 409 }
    }
    :call_off(change) => {
      reply = call_off(@ada, @renames[Int(change)])
      expect reply.status() == if @site.call_off(change) { 204 } else { 409 }
    }
    :next_day => {
      wait(day)
      @site.pass(24)
    }
    :crash => {
      kill()
      start([])
    }
  }
}

fn Trial.path_of(self, wording: model.Wording) -> Text {
  names = proposal(wording.change.before.title, wording.change.after.title)
  wording_path(@renames[Int(wording.change)], wording.slug.name, id_in(wording.original, names))
}

fn Trial.settle(edit self, change: Change, slug: Slug, replaces: Bool) {
  rename = @renames[Int(change)]
  listed = json.parse(@ada.get("{rename}/documents/{slug}").body)
  var mentions = listed.at("mentions").items().map(it => it.tree())
  if @site.documents[Int(slug)].draft is not none {
    checked = json.parse(@ada.get("/documents/{slug}/check").body)
    for problem in checked.at("problems").items() {
      if rename.ends_with(problem.at("rename").text()) {
        mentions.push(problem.at("mention").tree())
      }
    }
  }

  for mention in mentions.filter(it => it.at("replacement").opt_text() is not none) {
    choice = if replaces { "replace" } else { "keep" }
    expect decide(@ada, rename, slug.name, mention.at("id").text(), choice).status() == 204
  }

  @site.settle(change, slug, replaces)
}

fn Trial.settle_class(edit self, change: Change, style: Style, replaces: Bool) {
  class = if style is :plain { "kept_before" } else { "plural" }
  reply =
    settle_class(@ada, @renames[Int(change)], if replaces { "replace" } else { "keep" }, class)
  if @site.has_started(change) {
    expect refusal(reply) == "409 started"
    return
  }

  var total = 0, slugs = List<Text>()
  for slug in Slug.all {
    count = @site.settle_style(change, slug, style, replaces)
    total += count
    if count > 0 { slugs.push(slug.name) }
  }

  expect reply.body == settled(total, slugs.sorted())
}

fn Trial.compare(self) {
  pages = [Slug.rates, :contact]
  for page in pages {
    var text = public_text(page.name)
    for change in Change.all.filter(change => @site.explains(page, change)) {
      words = "formerly called {change.before.title}"
      expect text.count(words) == 1
      text = text
        .replace("{change.after.title} ({words})", change.after.title)
        .replace("{change.after.title} was {words}.\n\n", "")
    }

    expect text == @site.text(page)
  }

  for program in Program.all {
    found = found_slugs(program.title)
    for page in pages {
      expect if found.has(page.name) {
        @site.may_find(page, program)
      } else {
        not @site.must_find(page, program)
      }
    }
  }
}

test "the public reads and finds what a plain model says, whatever the staff do" (seed: u64)
    with scenarios {
  set_time_limit(5m)
  with_server(() => {
    var trial = Trial(), rng = random.new(seed)
    for week in 0..144 {
      trial.act(draw_action(edit rng), week)
      trial.compare()
    }
  })
}
