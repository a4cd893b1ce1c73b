// The write behind each route that changes one story and has nothing to send back.
import server/http { Request, Response }
import ./refusal { Refusal }
import ./roles { AnyMember }
import ./state { database }
import ./story { Story }

// Saves the change and responds with 204, or fails with the reason that it was refused.
pub fn save_change(
  caller: AnyMember,
  request: Request,
  id: Str,
  change: pure fn(edit Story) fails Refusal,
) -> Response {
  database.write(request, caller, (state, _) => {
    state.change_story(id, change)
    http.empty(204)
  })
}
