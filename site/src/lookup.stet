// Says when a search names a request whose row is hidden, and offers to show it.
import text_search
import unicode
import ./listing { listing }
import ./session

// It stays on the page while it's empty, so that a screen reader hears when it's filled.
pub view HiddenRequests(list: listing, on.show: Size) {
  live hidden = requests_named(list.query.search).filter(at => list.place_of(at) is none)

  <div class="hidden-requests" role="status">
    for at in @hidden {
      (id, garment) = (session.sheet.request_ids[at], session.plan.requests[at].kind.garment)
      <div class="offer">
        <p>
          <strong>"{id} has asked for a {garment.singular},"</strong>" but its row is hidden here."
        </p>
        <button class="small" on.click={on.show(at)}>"Show {id}"</button>
      </div>
    }
  </div>
}

// There may be several, since ids can differ just in their capitals.
fn requests_named(search: Str) -> List<Size> {
  id = unicode.trim(search)
  if id.is_empty() { return [] }
  var named = List<Size>()
  for at, other in session.sheet.request_ids {
    if text_search.equals_no_case(other, id) { named.push(at) }
  }

  named
}
