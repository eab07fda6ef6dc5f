// How a refusal is worded for the client.
import error
import json
import server/http
import ./vetting { Flaw }
import ./walks { Refusal }

pub fn of_flaw(flaw: Flaw) -> error.Error {
  var place: List<(Text, Text)> = [("chart", flaw.chart)]
  if flaw.step is some(step) { place.push(("step", step)) }
  if flaw.name is some(name) { place.push(("name", name)) }
  refusal = error.new(422, "{flaw.problem.explanation}", code: "{flaw.problem}")
  error.with_sentence(refusal, flaw.problem.explanation, place)
}

pub fn of_answer(refusal: Refusal) -> error.Error {
  error.conflict("{refusal.explanation}", code: "{refusal}")
}

// This is the library's format, with a field for each name that says where a flaw is.
pub fn respond(request: http.Request, e: error.Error) -> http.Response {
  (sentence, place) = e.sentence() else return http.json_errors(request, e)
  var body = json.object().put("error", sentence).put("code", e.client_code())
  for (field, name) in place { body = body.put(field, name) }
  http.json(e.status, body.finish())
}
