// What a client is told of a failure.
import error
import json
import server/http

// Replies as http.json_errors does, but with a field's sentence in place of its message, if it has
// one. A sentence is never logged, so it may tell of what the client wrote.
pub fn reply(request: http.Request, failure: error.Error) -> http.Response {
  message = field_sentence(failure) else return http.json_errors(request, failure)
  field = error.field_of(failure)
  http.json(failure.status, json.object().put("error", message).put("field", field).finish())
}

pub type Subject = word | passage

// The readings would pass the limit on pieces, so none of them is shown.
pub fn too_many_readings(subject: Subject) -> error.Error {
  error.new(422, "the {subject} has too many readings to show together", code: "too_many_readings")
}

// Returns the `error` that the failure's reply would have.
pub fn message_of(failure: error.Error) -> Text {
  field_sentence(failure) else failure.public_message()
}

fn field_sentence(failure: error.Error) -> Text? {
  field = error.field_of(failure)
  if field.is_empty() { return none }
  (sentence, values) = try failure.sentence()

  var message = "{field}: {sentence}"
  for (name, value) in values { message = message.replace("\{{name}}", value) }
  message
}
