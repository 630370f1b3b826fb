// A district's statement: what it has left, and the daily entries that led there.
import error
import format
import json { Json }
import sql { Row }
import time { Date }
import server/db { Page, Tx }
import server/http
import server/owned
import server/verbs { Verbs }
import ./access { Viewer }
import ./books
import ./ledger { Entry }
import ./standings
import ./units { PositiveVolume, Volume }

pub fn add_routes(edit router: http.Router<Text>) {
  // The district's releases since the last day entered are planned again.
  router.with(
    http.Options { cpu: 10s },
    group => group.query("GET /districts/:id/statement", show_statement),
  )
}

data DatedEntry is Row { day: Date, entry: Entry }
data Line is Json { day: Date, entry: format.Flat<Entry> }

data Statement is Json {
  district_id: Int,
  as_of: Date,
  space: PositiveVolume,
  share: Volume,
  above_space: Int,   // the first to go if the reservoir spills
  committed: Size,    // sent since `as_of`, or on order for the hours to come
  available: Volume,  // for new orders
  shortfall: Int,     // what's committed beyond the share
  days: Page<Line>,   // newest first
}

fn show_statement(viewer: Viewer, edit tx: Tx, id: Int, paging: owned.Wanted<400>) -> Statement {
  space = error.found(
    tx.one<PositiveVolume>("select space from {access.visible_districts(viewer)} where id = {id}")
  )
  cutoff = books.required_cutoff(edit tx)
  accounts = access.visible_accounts(viewer)
  standing = standings.of_district(edit tx, accounts, id, cutoff)
  page = tx.page<DatedEntry>(accounts.of_district(id).entries, "day desc", paging.page())
  lines = page.items.map(each => Line { day: each.day, entry: format.Flat(each.entry) })

  Statement {
    district_id: id,
    as_of: cutoff.as_of,
    space,
    share: standing.share,
    above_space: max(standing.share - space, 0),
    committed: standing.committed,
    available: standing.available(),
    shortfall: max(standing.committed - standing.share, 0),
    days: Page { items: lines, next: page.next },
  }
}
