// What requests to several modules have in common.
import error
import format
import unicode
import url
import server/http
import server/owned

pub type Name = Text
  where it.char_count() <= 100 and not unicode.trim(it).is_empty(),
    "must be 1 to 100 characters, and not blank"

// Reads a list's `after` and `limit` from the query string.
pub type Paging = owned.Wanted<100>

// Refuses a query that has a name which is neither A's nor B's, since a misspelled filter would
// give the wrong figures. Each list and report takes one, ahead of the inputs that it names.
pub type OnlyQuery<A, B = NoNames> {}
pub data NoNames is http.Query {}

const names_in<T: http.Query>: List<Str> = format.names_of<T, http.InQuery>()

pub OnlyQuery<A: http.Query, B: http.Query> is http.Input {
  source = :request

  fn read(request: http.Request, _name: Str) -> OnlyQuery<A, B> {
    (_, query) = request.target().cut('?')
    for param in url.parse_query(query else "") {
      if not names_in<A>.has(param.name) and not names_in<B>.has(param.name) {
        unknown = error.bad_request("isn't a known query name", code: "unknown_name")
        fail error.with_field(unknown, param.name)
      }
    }

    OnlyQuery {}
  }
}
