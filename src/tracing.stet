// Shows each season's web, and the food chains in it.
import error
import json { Json }
import server/db { Page, Tx }
import server/http
import server/verbs { Verbs }
import ./access { Bearer, Member }
import ./catalog { Kind }
import ./chains
import ./ponds { Pond, Resident }
import ./seasons { Season }

pub fn add_routes(edit router: http.Router<Bearer>) {
  router.query("GET /seasons/:season/web", show_web)
  router.query("GET /seasons/:season/chains", list_chains)
}

data StageView is Json {
  id: Int,
  species: Int,
  species_name: Text,
  name: Text,
  kind: Kind,
  foods: List<Int>,
  lives_on: Int?,
  is_fed: Bool,
  shortest_chain: List<Int>?,
}

data WebView is Json { season: Season, stages: List<StageView> }

fn show_web(member: Member, edit tx: Tx, season: Season) -> WebView {
  claim before ponds.load(_, _, loaded) { loaded == season }
  claim if succeeds {
    last ponds.load(_, _, _) returned pond and result.stages == stage_views(pond)
  }

  WebView { season, stages: stage_views(ponds.load(member, edit tx, season)) }
}

fn stage_views(pond: Pond) -> List<StageView> {
  claim result.size == pond.residents.size
  claim every at, shown in result {
    shown.id == pond.residents[at].label.id
      and shown.is_fed == pond.web.is_fed(at, [])
      and shown.shortest_chain == pond.web.trace([])[at].map(chain => pond.ids(chain))
  }

  // What a stage lives on is never shown as its food.
  claim every at, shown in result {
    sources = pond.ids(pond.web.stages[at].foods)
    if pond.residents[at].kind is :non_feeding {
      shown.foods.is_empty() and shown.lives_on == sources.first()
    } else {
      shown.foods == sources and shown.lives_on is none
    }
  }

  shortest = pond.web.trace([])
  List.filled_by(pond.residents.size, at => {
    resident = pond.residents[at]
    (sources, feeds) = (pond.ids(pond.web.stages[at].foods), resident.kind is not :non_feeding)
    StageView {
      id: resident.label.id,
      species: resident.species_id,
      species_name: resident.label.species_name,
      name: resident.label.name,
      kind: resident.kind,
      foods: if feeds { sources } else { [] },
      lives_on: if feeds { none } else { sources.first() },
      is_fed: shortest[at] is not none,
      shortest_chain: shortest[at].map(chain => pond.ids(chain)),
    }
  })
}

// `grown` is true if it lives on the entry before it, and is otherwise left out.
data ChainEntry is Json { id: Int, species_name: Text, name: Text, grown: Bool? }

spec fn are_entries_of(pond: Pond, entries: [ChainEntry], chain: [Int]) -> Bool {
  entries.size == chain.size and every index, at in chain {
    entry = entries[index]
    0 <= at < pond.residents.size
      and entry.id == pond.residents[at].label.id
      and entry.species_name == pond.residents[at].label.species_name
      and entry.name == pond.residents[at].label.name
      and entry.grown == if pond.residents[at].kind is :non_feeding { some(true) } else { none }
  }
}

fn entries_of(pond: Pond, chain: [Int]) -> List<ChainEntry> {
  claim are_entries_of(pond, result, chain)

  chain.map(at => {
    Resident { label, kind, .. } = pond.residents[at]
    grown = if kind is :non_feeding { some(true) } else { none }
    ChainEntry { id: label.id, species_name: label.species_name, name: label.name, grown }
  })
}

type PageSize = Int where 1 <= it <= 100
data ChainPaging is http.Query { after: Text? = none, limit: PageSize = 100 }

fn list_chains(
  member: Member,
  edit tx: Tx,
  season: Season,
  paging: ChainPaging,
) -> Page<List<ChainEntry>> {
  claim before ponds.load(_, _, loaded) { loaded == season }
  claim if succeeds {
    last ponds.load(_, _, _) returned pond and every shown in result.items {
      any chain: List<Int> {
        chains.is_whole(pond.web, chain) and are_entries_of(pond, shown, chain)
      }
    }
  }

  // It goes on from the chain in the caller's cursor, or else from the start.
  claim before chains.page_after(_, previous, _) {
    if paging.after is some(sent) {
      last read_cursor(_, cursor) returned path and cursor == sent and path == previous
    } else {
      previous.is_empty()
    }
  }

  // It shows all of the page. If there's another, the cursor is that of this page's last chain.
  claim if succeeds {
    last ponds.load(_, _, _) returned pond
      and last chains.page_after(web, _, limit) returned page
      and web == pond.web
      and limit == paging.limit
      and result.items.size == page.chains.size
      and (every at, shown in result.items { are_entries_of(pond, shown, page.chains[at]) })
      and (result.next is not none) == page.has_more
      and if page.has_more {
        page.chains.last() is some(chain) and result.next == cursor_of(pond, chain)
      }
  }

  pond = ponds.load(member, edit tx, season)
  previous = if paging.after is some(cursor) { read_cursor(pond, cursor) } else { List<Int>() }
  page = chains.page_after(pond.web, previous, paging.limit)
  last = if page.has_more { page.chains.last() } else { none }
  Page {
    items: page.chains.map(chain => entries_of(pond, chain)),
    next: last.map(chain => cursor_of(pond, chain)),
  }
}

// A cursor has the ids of the last chain that was shown, as in "3-12-7".
fn cursor_of(pond: Pond, chain: [Int]) -> Text { pond.ids(chain).map(id => "{id}").join("-") }

fn read_cursor(pond: Pond, cursor: Str) -> List<Int> {
  var path = List<Int>()
  for part in cursor.split('-') {
    id = error.check_field("after", part.to_int(), "isn't from an earlier page")
    path.push(pond.position_of(id) else fail web_changed())
  }

  if not chains.is_start_of_chain(pond.web, path) { fail web_changed() }
  path
}

fn web_changed() -> error.Error {
  error.conflict(
    "that chain isn't in the web now, so start from the first page",
    code: "web_changed",
  )
}
