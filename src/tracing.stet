// Shows each season's web, and the food chains in it.
import error
import json { Json }
import server/db { Page, Tx }
import server/http
import server/verbs { Verbs }
import ./access { Bearer, Member }
import ./catalog { Kind }
import ./chains
import ./ponds { Label, Pond }
import ./seasons { Season }

pub fn add_routes(edit router: http.Router<Bearer>) {
  router.query("GET /seasons/:season/web", show_web)
  router.query("GET /seasons/:season/chains", list_chains)
}

data StageView is Json {
  id: Int,
  species: Int,
  species_name: Text,
  name: Text,
  kind: Kind,
  foods: List<Int>,
  is_fed: Bool,
  shortest_chain: List<Int>?,
}

data WebView is Json { season: Season, stages: List<StageView> }

fn show_web(member: Member, edit tx: Tx, season: Season) -> WebView {
  claim before ponds.load(_, _, loaded) { loaded == season }
  claim if succeeds {
    last ponds.load(_, _, _) returned pond and result.stages == stage_views(pond)
  }

  WebView { season, stages: stage_views(ponds.load(member, edit tx, season)) }
}

fn stage_views(pond: Pond) -> List<StageView> {
  claim result.size == pond.residents.size
  claim every at, shown in result {
    shown.id == pond.residents[at].label.id
      and shown.foods == pond.ids(pond.web.stages[at].foods)
      and shown.is_fed == pond.web.is_fed(at, [])
      and shown.shortest_chain == pond.web.trace([])[at].map(chain => pond.ids(chain))
  }

  shortest = pond.web.trace([])
  List.filled_by(pond.residents.size, at => {
    resident = pond.residents[at]
    StageView {
      id: resident.label.id,
      species: resident.species_id,
      species_name: resident.label.species_name,
      name: resident.label.name,
      kind: resident.kind,
      foods: pond.ids(pond.web.stages[at].foods),
      is_fed: shortest[at] is not none,
      shortest_chain: shortest[at].map(chain => pond.ids(chain)),
    }
  })
}

type PageSize = Int where 1 <= it <= 100
data ChainPaging is http.Query { after: Text? = none, limit: PageSize = 100 }

fn list_chains(
  member: Member,
  edit tx: Tx,
  season: Season,
  paging: ChainPaging,
) -> Page<List<Label>> {
  claim before ponds.load(_, _, loaded) { loaded == season }
  claim if succeeds {
    last ponds.load(_, _, _) returned pond and every shown in result.items {
      any chain: List<Int> {
        chains.is_whole(pond.web, chain) and pond.are_names_of(shown, chain)
      }
    }
  }

  // It goes on from the chain in the caller's cursor, or else from the start.
  claim before chains.page_after(_, previous, _) {
    if paging.after is some(sent) {
      last read_cursor(_, cursor) returned path and cursor == sent and path == previous
    } else {
      previous.is_empty()
    }
  }

  // It shows all of the page. If there's another, the cursor is that of this page's last chain.
  claim if succeeds {
    last ponds.load(_, _, _) returned pond
      and last chains.page_after(web, _, limit) returned page
      and web == pond.web
      and limit == paging.limit
      and result.items.size == page.chains.size
      and (every at, shown in result.items { pond.are_names_of(shown, page.chains[at]) })
      and (result.next is not none) == page.has_more
      and if page.has_more {
        page.chains.last() is some(chain) and result.next == cursor_of(pond, chain)
      }
  }

  pond = ponds.load(member, edit tx, season)
  previous = if paging.after is some(cursor) { read_cursor(pond, cursor) } else { List<Int>() }
  page = chains.page_after(pond.web, previous, paging.limit)
  last = if page.has_more { page.chains.last() } else { none }
  Page {
    items: page.chains.map(chain => pond.labels(chain)),
    next: last.map(chain => cursor_of(pond, chain)),
  }
}

// A cursor has the ids of the last chain that was shown, as in "3-12-7".
fn cursor_of(pond: Pond, chain: [Int]) -> Text { pond.ids(chain).map(id => "{id}").join("-") }

fn read_cursor(pond: Pond, cursor: Str) -> List<Int> {
  var path = List<Int>()
  for part in cursor.split('-') {
    id = error.check_field("after", part.to_int(), "isn't from an earlier page")
    path.push(pond.position_of(id) else fail web_changed())
  }

  if not chains.is_start_of_chain(pond.web, path) { fail web_changed() }
  path
}

fn web_changed() -> error.Error {
  error.conflict(
    "that chain isn't in the web now, so start from the first page",
    code: "web_changed",
  )
}
