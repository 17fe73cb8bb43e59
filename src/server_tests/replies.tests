// Helpers that read the server's replies.
import json
import server/scenarios { Reply }
import ../layout { Layout, Placement }

pub fn is_refused(reply: Reply, status: Int, code: Str) -> Bool {
  reply.status() == status and reply.text_at("error") == code
}

// Returns a round's layout from its plan, or a job's record from its view.
pub fn placements_in(reply: Reply) -> Layout { json.decode<Layout>(reply.json_at("placements")) }

// Returns each clash's piece and kind, from a receipt or the chief's list.
pub fn clashes_in(reply: Reply) -> List<Text> {
  List
    .filled_by(reply.int_at("clashes.size"), at => {
      "{reply.text_at("clashes.{at}.piece")}: {reply.text_at("clashes.{at}.kind")}"
    })
    .sorted()
}

// Returns a view's steps, as in "remove a at 10, install a on box".
pub fn steps_in(view: Reply) -> Text {
  List
    .filled_by(view.int_at("steps.size"), at => {
      place = match json.decode<Placement>(view.json_at("steps.{at}.placement")).mount {
        :wall(on) => "at {on.column}"
        :block(on) => "on {on.block}"
      }

      "{view.text_at("steps.{at}.action")} {view.text_at("steps.{at}.piece")} {place}"
    })
    .join(", ")
}

// Returns one field of each of a view's steps, as in "true false -", where a dash is a missing one.
pub fn each_step(view: Reply, field: Str) -> Text {
  List
    .filled_by(view.int_at("steps.size"), at => {
      path = "steps.{at}.{field}"
      if view.json_at("steps.{at}").contains(field) { view.json_at(path) } else { "-" }
    })
    .join(" ")
}
