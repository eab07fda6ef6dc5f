// Publishing guides, procedures and safety steps.
import random
import tasks
import server/scenarios { Reply }
import server/test_db
import ../club { admin, hire, open_job, publish, publish_samples, set_up }
import ../guides { chain, guide_that_calls, one_check }
import ../main { with_server }
import ../samples { battery_json, no_crank_json }

with main

// A document of each kind, all under one name. Its title or text goes in place of the "?".
const drafts: List<(Text, Text)> = [
  ("/guides/doc", one_check.replace("One check", "?")),
  ("/procedures/doc", `{"title":"?","start":"done","steps":{"done":{"type":"return"}}}`),
  ("/safety-steps/doc", `{"text":"?","minutes":1}`),
]

// A procedure that passes on another's results.
fn wrapper_of(procedure: Str) -> Text {
  chart = `
    {"title": "Wrapper", "start": "call", "steps": {
      "call": {"type": "call", "procedure": "?", "results": {"flat": "flat", "good": "good"}},
      "flat": {"type": "return"},
      "good": {"type": "return"}}}
    `
  chart.replace("?", procedure)
}

fn is_stale(reply: Reply) -> Bool {
  reply.status() == 409 and reply.text_at("code") == "stale_version"
}

// ## Versions and sizes

test "only editors publish, and each time makes a new version" {
  with_server(() => {
    (eve, ann) = set_up()
    expect eve.put("/guides/no-crank?replaces=1", no_crank_json).int_at("version") == 2
    expect ann.put("/guides/no-crank?replaces=1", no_crank_json).status() == 403
    expect ann.put("/procedures/battery?replaces=1", battery_json).status() == 403
    expect ann.put("/safety-steps/ignition-off?replaces=1", samples.ignition_off_json).status()
      == 403
  })
}

test "a mechanic sees the list of guides, and an editor each version of everything" {
  with_server(() => {
    (eve, ann) = set_up()
    _ = eve.put("/guides/no-crank?replaces=1", no_crank_json.replace("won't crank", "is silent"))
    expect ann.get("/guides").json_at("items")
      == `[{"name":"no-crank","title":"The engine is silent","version":2}]`
    expect ann.get("/guides/no-crank").status() == 403
    expect eve.get("/guides/no-crank").text_at("title") == "The engine is silent"
    expect eve.get("/guides/no-crank?version=1").text_at("title") == "The engine won't crank"
    expect eve.get("/guides/no-crank?version=3").status() == 404
    expect eve.get("/guides/battery").status() == 404
    expect eve.get("/procedures").text_at("items.0.name") == "battery"
    expect eve.get("/safety-steps").text_at("items.0.name") == "ignition-off"

    for path in ["/guides/no-crank", "/procedures/battery", "/safety-steps/ignition-off"] {
      expect publish(eve, path, eve.get(path).body).status() == 200
    }
  })
}

test "a guide of nearly 1 MB can be fetched and sent back" {
  with_server(() => {
    guide = chain(List.filled(499, 1), "é".repeat(965))
    expect admin().put("/guides/long", guide).status() == 200
    expect admin().put("/guides/long?replaces=1", admin().get("/guides/long").body).status() == 200
  })
}

test "the largest chart that's accepted can be sent back, whatever the limit is" {
  with_server(() => {
    ending = `"end","text":"Fixed","outcome":"repaired"`
    (path, last_step) = each(("/guides/long", ending), ("/procedures/long", `"return"`))
    var accepted: Size = 1, refused: Size = 1_000
    while refused - accepted > 1 {
      length = (accepted + refused) / 2
      chart = chain(List.filled(499, 1), "€".repeat(length)).replace(ending, last_step)
      status = publish(admin(), path, chart).status()
      expect status is 200 | 413
      if status == 200 { accepted = length } else { refused = length }
    }

    largest = admin().get(path)
    expect largest.text_at("steps.c1.text").char_count() == accepted
    expect publish(admin(), path, largest.body).status() == 200
  })
}

// ## Flaws

test "a flawed guide is refused with the place of its flaw, and nothing is saved" {
  with_server(() => {
    refusal = admin().put("/guides/no-crank", no_crank_json)
    expect refusal.status() == 422 and refusal.text_at("code") == "unknown_procedure"
    expect refusal.text_at("step") == "first-test" and refusal.text_at("name") == "battery"
    expect test_db.rows("select name from document").is_empty()
  })
}

test "a procedure can't change in a way that breaks its callers" {
  with_server(() => {
    eve = publish_samples()
    renamed = battery_json.replace(`"good"`, `"fine"`)
    refusal = eve.put("/procedures/battery?replaces=1", renamed)
    expect refusal.text_at("code") == "unhandled_result" and refusal.text_at("chart") == "no-crank"

    // It can once they're ready for it.
    ready = no_crank_json.replace(`"good":`, `"fine": "tow", "good":`)
    expect eve.put("/guides/no-crank?replaces=1", ready).status() == 200
    expect eve.put("/procedures/battery?replaces=1", renamed).int_at("version") == 2
  })
}

test "a procedure can't take a distant caller past a limit" {
  with_server(() => {
    eve = publish_samples()
    expect eve.put("/procedures/p1", wrapper_of("battery")).status() == 200
    for n in 2..=7 {
      expect eve.put("/procedures/p{n}", wrapper_of("p{n - 1}")).status() == 200
    }

    expect eve.put("/guides/deep", guide_that_calls("p7")).status() == 200

    expect eve.put("/procedures/cells", battery_json).status() == 200
    refusal = eve.put("/procedures/battery?replaces=1", wrapper_of("cells"))
    expect refusal.text_at("code") == "too_deep" and refusal.text_at("chart") == "deep"
  })
}

test "two editors at once can't make procedures that call each other" {
  with_server(() => {
    (editors, names) = ([publish_samples(), hire("ed", "editor")], ["a", "b"])
    for name in names {
      expect editors[0].put("/procedures/{name}", battery_json).status() == 200
    }

    statuses = tasks.map_index(2, i => {
      editors[i].put("/procedures/{names[i]}?replaces=1", wrapper_of(names[1 - i])).status()
    })

    expect statuses.sorted() == [200, 422]
  })
}

// ## Naming the version that's replaced

test "an editor who publishes from an older copy doesn't drop another's safety step" {
  with_server(() => {
    (eve, ann) = set_up()
    ed = hire("ed", "editor")
    expect eve.put("/guides/short", one_check).int_at("version") == 1
    safer = eve.get("/guides/short").body.replace(`"safety":[]`, `"safety":["ignition-off"]`)
    retitled = ed.get("/guides/short").body.replace("One check", "A short guide")

    expect eve.put("/guides/short?replaces=1", safer).int_at("version") == 2
    refusal = ed.put("/guides/short?replaces=1", retitled)
    job = open_job(ann, 1, "short")
    expect job.text_at("next.type") == "safety" and job.text_at("next.name") == "ignition-off"
    expect is_stale(refusal)
  })
}

test "a document is fetched with its version, and only published over the latest" {
  with_server(() => {
    (eve, (path, draft)) = (hire("eve", "editor"), drafts[each(0..3)])
    expect eve.put(path, draft).int_at("version") == 1
    expect eve.get(path).header("document-version") == "1"
    expect eve.put("{path}?replaces=1", draft.replace("?", "Newer")).int_at("version") == 2

    for query in ["", "?replaces=1", "?replaces=3", "?replaces={Int.max_value()}"] {
      expect is_stale(eve.put(path + query, draft))
    }

    for bad in ["0", "x", "-1", "1.5", ""] {
      expect eve.put("{path}?replaces={bad}", draft).status() == 400
    }

    latest = eve.get(path)
    expect latest.header("document-version") == "2" and latest.contains("Newer")
    expect eve.get("{path}?version=1").header("document-version") == "1"
    expect eve.put("{path}?replaces=2", latest.body).int_at("version") == 3
  })
}

test "a version that isn't there gets 404, and a malformed request gets 400 even if it's stale" {
  with_server(() => {
    eve = publish_samples("short", one_check)
    for (version, status) in [("0", 404), ("-1", 404), ("x", 400)] {
      expect eve.get("/guides/short?version={version}").status() == status
    }

    expect eve.put("/guides/short?replaces=9223372036854775808", one_check).status() == 400
    expect eve.put("/guides/short?replaces=2", one_check.replace("title", "titel")).status() == 400
  })
}

test "of ten publishes at once one is saved, and a stale one is refused ahead of its flaws" {
  with_server(() => {
    eve = hire("eve", "editor")
    expect is_stale(eve.put("/guides/short?replaces=1", one_check))
    expect eve.get("/guides/short").status() == 404

    for (query, version) in [("", 1), ("?replaces=1", 2)] {
      replies = tasks.map_index(10, _ => eve.put("/guides/short{query}", one_check))
      saved = replies.filter(reply => not is_stale(reply))
      expect saved.map(reply => reply.int_at("version")) == [version]
    }

    flawed = one_check.replace(`"done": "fixed"`, `"done": "nowhere"`)
    expect is_stale(eve.put("/guides/short?replaces=1", flawed))
    expect eve.put("/guides/short?replaces=2", flawed).status() == 422
    expect eve.get("/guides/short").header("document-version") == "2"
  })
}

test "a publish that's sent again is stale, unless it has its idempotency key" {
  with_server(() => {
    (eve, path) = (publish_samples(), "/guides/no-crank?replaces=1")
    for _ in 0..2 {
      expect eve.with_header("idempotency-key", "k").put(path, no_crank_json).int_at("version") == 2
    }

    expect is_stale(eve.put(path, no_crank_json))
  })
}

test "however editors race, a publish only ever replaces the version that it names" (seed: u32) {
  set_time_limit(2m)
  with_server(() => {
    editors = [admin(), hire("eve", "editor"), hire("ed", "editor")]
    var rng = random.new(seed), versions = [0, 0, 0]
    for round in 0..8 {
      kind = rng.below(3)
      (path, draft) = drafts[kind]
      latest = versions[kind]

      // Each names the latest version or one beside it. For version 0, they name none.
      named = List.filled_by(1 + rng.below(3), _ => max(latest - 1 + rng.below(3), 0))
      replies = tasks.map_index(named.size, i => {
        query = if named[i] == 0 { "" } else { "?replaces={named[i]}" }
        editors[i].put(path + query, draft.replace("?", "Draft {round}.{i}"))
      })

      for i, reply in replies {
        if is_stale(reply) { continue }
        expect reply.int_at("version") == named[i] + 1
        expect admin().get("{path}?version={named[i] + 1}").contains("Draft {round}.{i}")
        versions[kind] += 1
      }

      // Someone who named the latest got through, and those who were refused saved nothing.
      expect (versions[kind] > latest) == named.has(latest)
      fetched = admin().get(path)
      if versions[kind] == 0 {
        expect fetched.status() == 404
      } else {
        expect fetched.header("document-version") == "{versions[kind]}"
      }
    }
  })
}
