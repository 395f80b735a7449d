// The library ignores a query parameter that's empty, or that no input reads. So a misspelled one
// would narrow nothing, and the caller wouldn't be told.
import error
import format
import url
import server/http

// The parameters that an input of this type reads.
pub const read_by<T: http.Query>: List<Str> = format.names_of<T, http.InQuery>()

// Fails with 400, and names the parameter, if the request has one that's empty or isn't in `taken`.
pub fn refuse_others(request: http.Request, taken: [Str]) {
  (_, query) = request.target().cut('?')
  given = url.parse_query(query else "")
  if given.first_where(each => not taken.has(each.name)) is some(unknown) {
    fail error.with_field(error.bad_request("this route has no such parameter"), unknown.name)
  }

  if given.first_where(each => each.value.is_empty()) is some(empty) {
    fail error.with_field(error.bad_request("can't be empty"), empty.name)
  }
}
