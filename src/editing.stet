// The routes for guides, procedures and safety steps.
import json { Json }
import server/db { Tx }
import server/http
import server/verbs { Verbs }
import ./access { Editor }
import ./charts { Chart, SafetyStep }
import ./library { Content }
import ./names { Name }
import ./refusals
import ./vetting { Flaw }

pub fn add_routes(edit router: http.Router<Text>) {
  router.with(http.Options { max_body: 1_000_000, cpu: 10s }, group => {
    group.change("PUT /guides/:name", publish_guide)
    group.change("PUT /procedures/:name", publish_procedure)
    group.change("PUT /safety-steps/:name", publish_safety_step)
  })
}

data Published is Json { version: Int }

fn publish_guide(editor: Editor, edit tx: Tx, name: Name, chart: Chart) -> Published {
  publish(edit tx, editor, name, :guide(chart))
}

fn publish_procedure(editor: Editor, edit tx: Tx, name: Name, chart: Chart) -> Published {
  publish(edit tx, editor, name, :procedure(chart))
}

fn publish_safety_step(editor: Editor, edit tx: Tx, name: Name, step: SafetyStep) -> Published {
  publish(edit tx, editor, name, :safety(step))
}

fn publish(edit tx: Tx, editor: Editor, name: Name, content: Content) -> Published {
  version = library.publish(edit tx, editor, name, content) catch Flaw(flaw) {
    fail refusals.of_flaw(flaw)
  }

  Published { version }
}
