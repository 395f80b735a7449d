// Each member of staff can save conditions on findings, for their own use.
import error
import filters { Filter }
import json { Json }
import sql { Row }
import server/db { Page, Tx }
import server/http { Created }
import server/owned
import server/verbs { Verbs }
import ./access { Viewer }
import ./filter_checks
import ./projects { Label }
import ./selection { Condition }

pub fn add_routes(edit router: http.Router<Text>) {
  router.query("GET /filters", list_filters)
  router.change("POST /filters", save_filter)
  router.change("DELETE /filters/:id", delete_filter)
}

data SavedFilter is Json, Row { id: Int, name: Text, filter: Text }

fn list_filters(viewer: Viewer, edit tx: Tx, paging: owned.Wanted<100>) -> Page<SavedFilter> {
  tx.page<SavedFilter>(access.own_filters(viewer), "name, id", paging.page())
}

data NewFilter is Json { name: Label, filter: Condition }

fn save_filter(viewer: Viewer, edit tx: Tx, new: NewFilter) -> Created<SavedFilter> {
  // This refuses a condition that couldn't be used. It sends nothing to the database.
  _ = selection.matching(viewer.reach(), filter_checks.parse(new.filter))
  id = viewer.new_id(edit tx)
  Created(
    tx.execute_one<SavedFilter>("""
      insert into {access.own_filters(viewer)} (id, name, filter)
      values ({id}, {new.name}, {new.filter})
      on conflict (org, member_id, name) do nothing returning *
      """)
      else fail error.conflict("You have a filter with that name already.", code: "name_taken")
  )
}

fn delete_filter(viewer: Viewer, edit tx: Tx, id: Int) {
  tx.must_change("delete from {access.own_filters(viewer)} where id = {id}")
}

// Fails with 404 unless it's the viewer's own.
pub fn load(viewer: Viewer, edit tx: Tx, id: Int) -> Filter {
  filter_checks.parse(error.found(tx.find<SavedFilter>(access.own_filters(viewer), id)).filter)
}
