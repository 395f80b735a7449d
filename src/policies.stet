// An organization's policy. Each edit adds a version, so that the one a finding names can be read.
import error
import json { Json }
import sql { Row }
import server/db { Tx }
import server/http
import server/row
import server/verbs { Verbs }
import ./access { Admin, Viewer }
import ./database
import ./policy { Identifier, Pair }
import ./recheck

pub fn add_routes(edit router: http.Router<Text>) {
  router.query("GET /policy", show_current)
  router.query("GET /policy/:version", show_version)
  router.change("PUT /policy", replace_policy)
}

// Until its first edit, an organization has version 0, which allows nothing.
pub data Version {
  version: Int = 0,
  licenses: List<Identifier> = [],
  pairs: json.AsText<List<Pair>> = json.AsText([]),
  avoid: List<Identifier> = [],
  edited_by: Text? = none,
  edited_at: Moment? = none,
}

Version is Json
Version is Row { keyed_by = ["version"] }

pub fn current(edit tx: Tx, policies: sql.Rows<access.Policies>) -> Version {
  tx.one<Version>("select * from {policies} order by version desc limit 1") else Version {}
}

fn show_current(viewer: Viewer, edit tx: Tx) -> Version {
  current(edit tx, access.policies(viewer))
}

fn show_version(viewer: Viewer, edit tx: Tx, version: Int) -> Version {
  if version == 0 { return Version {} }
  error.found(tx.find<Version>(access.policies(viewer), version))
}

data NewPolicy is Json {
  licenses: List<Identifier>,
  pairs: List<Pair>,
  avoid: List<Identifier> = [],
}

fn replace_policy(admin: Admin, edit tx: Tx, new: NewPolicy) -> Version {
  // No edit is saved without a job that re-checks the same organization.
  claim if succeeds {
    any recheck.queue(_, owner, _) returned _ { identical(owner, admin) }
  }

  policies = access.editable_policies(admin)
  editor = access.own_entry(admin.viewer, edit tx)
  version = current(edit tx, access.policies(admin.viewer)).version + 1
  recheck.queue(edit tx, admin, version)
  now = database.now(edit tx)
  row.required(tx.execute_one<Version>("""
    insert into {policies} (version, licenses, pairs, avoid, edited_by, edited_at)
    values (
      {version}, {new.licenses}::text[], {json.AsText(new.pairs)}, {new.avoid}::text[],
      {editor.name}, {now})
    returning *
    """))
}
