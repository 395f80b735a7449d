// Who is calling, and which rows they may reach. A statement takes each table from one of these
// functions, and the library adds the organization's condition, so a handler can't forget it.

import json { Json }
import sql { Row }
import server/auth
import server/db { Tx }
import server/http
import server/members
import server/members_sql
import server/owned
import server/tables
import ./database

pub fn sign_in(request: http.SignInRequest) -> auth.SignIn<Text> {
  members_sql.identify_caller(request, database.accounts)
}

// ## Organizations and their staff

pub type Role = viewer | reviewer | admin
pub Role is Json
pub Role is Row

type Organizations {}

Organizations is tables.OfTenant {
  name = "organization"
  tenant_column = "id"
}

pub fn create_organization(edit tx: Tx, founder: members.NewMember, handle: Str) {
  org = owned.create_tenant(edit tx, founder.owner(), Role.admin.name)
  _ = tx.execute_one<Text>("""
    insert into {Organizations.writable(org)} (handle) values ({handle}) returning handle
    """)
}
