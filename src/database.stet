// The tables, and how accounts work.
import server/api_keys_sql
import server/db
import server/db_rules
import server/idempotency_sql
import server/jobs_sql
import server/members
import server/members_sql
import server/owned
import server/row
import server/session_sql

// A member's name is "person@organization", so each organization has its own set of names.
pub const accounts: members_sql.Accounts = members_sql.Accounts {
  options: members.Options { names: :custom },
}

// The time to record for a change. SQL's now() is from before the wait for the organization's lock.
pub fn now(edit tx: db.Tx) -> Moment { row.required(tx.one<Moment>("select clock_timestamp()")) }

// Postgres compiles a statement that it expects to be costly, which takes far longer than most of
// ours take to run. In a large database it would do that for every batch of a post, since it costs
// `insert_all` as a scan of the whole table. This lasts until the transaction ends, because a
// setting for the session wouldn't get through a pooler.
pub fn turn_off_jit(edit tx: db.Tx) { _ = tx.one<Text>("select set_config('jit', 'off', true)") }

pub type Migrations {}

// At startup the server runs any of these that it hasn't run before. To change a table, add a step
// at the end, and never edit one that has run.
pub Migrations is db.Schema {
  steps = [
    db.app_id("c7c51333a5403a22"),
    members_sql.create_table,
    session_sql.create_table,
    idempotency_sql.create_table,
    members_sql.create_reset_table,
    jobs_sql.create_calls_table,
    owned.create_memberships_table,
    api_keys_sql.create_table,
    db.step(
      "create_organization",
      "create table organization (id text primary key, handle text not null unique)",
    ),
    db.step(
      "create_policy",
      """
        create table policy (
          org text not null references organization,
          version bigint not null check (version >= 1),
          licenses text[] not null,
          pairs jsonb not null,
          edited_by text not null,
          edited_at timestamptz not null default now(),
          primary key (org, version))
        """,
    ),
    db.step(
      "create_project",
      """
        create table project (
          id bigserial primary key,
          org text not null references organization,
          name text not null,
          unique (org, name),
          unique (org, id))
        """,
    ),
    db.step(
      "create_dependency",
      """
        alter table project add column posted_at timestamptz;
        create table dependency (
          id bigserial primary key,
          org text not null,
          project_id bigint not null,
          fingerprint text not null,
          package text not null,
          version text not null,
          expression text not null,
          policy_version bigint not null,
          status text not null,
          licenses text[] not null,
          chosen jsonb check ((chosen is not null) = (status = 'allowed')),
          is_smallest boolean check ((is_smallest is not null) = (status = 'allowed')),
          alternatives jsonb check ((alternatives is not null) = (status = 'unsatisfiable')),
          problem text check ((problem is not null) = (status = 'invalid')),
          foreign key (org, project_id) references project (org, id),
          unique (org, project_id, fingerprint));
        create index dependency_by_org on dependency (org, id)
        """,
    ),
    db.step(
      "index_dependency_by_policy",
      "create index dependency_by_policy on dependency (org, policy_version, id)",
    ),
    db.step(
      "create_override",
      """
        create table override (
          id bigserial primary key,
          org text not null,
          project_id bigint not null,
          fingerprint text not null,
          package text not null,
          version text not null,
          expression text not null,
          decision text not null,
          reason text not null,
          reviewer text not null,
          reviewer_id text not null,
          recorded_at timestamptz not null default now(),
          ended_by text,
          ended_at timestamptz check ((ended_at is null) = (ended_by is null)),
          foreign key (org, project_id) references project (org, id));
        create unique index one_current_override on override (org, project_id, fingerprint)
          where ended_at is null;
        create index override_by_org on override (org, id)
        """,
    ),
    db.step(
      "create_saved_filter",
      """
        create table saved_filter (
          id bigserial primary key,
          org text not null,
          member_id text not null,
          name text not null,
          filter text not null,
          foreign key (org, member_id) references st_seat (tenant, who) on delete cascade,
          unique (org, member_id, name))
        """,
    ),
    db.step(
      "create_invitation",
      """
        create table invitation (
          member_id text primary key,
          org text not null,
          invited_by text not null,
          foreign key (org, member_id) references st_seat (tenant, who) on delete cascade,
          unique (org, member_id))
        """,
    ),

    // A finding is stale if the version that it names isn't the highest. These rules keep that
    // honest: a version never changes, and no row is saved under any but the latest.
    db_rules.on_update("policy_is_final", "policy", "false"),
    db_rules.on_delete("policy_is_kept", "policy", "false"),
    db_rules.on_insert(
      "policy_is_next",
      "policy",
      """
        new.version = 1
          or exists (select 1 from policy where org = new.org and version = new.version - 1)
        """,
    ),

    // db_rules would check this once for each row, and a long post would take half as long again.
    db.step(
      "saved_under_latest_policy",
      """
        create function require_latest_policy() returns trigger language plpgsql as $$
        begin
          if exists (
            select 1 from (select distinct org, policy_version from saved) used
            where policy_version <> (select coalesce(max(version), 0) from policy where org = used.org)
          ) then
            raise exception 'a dependency breaks the rule saved_under_latest_policy';
          end if;
          return null;
        end $$;
        create trigger posted_under_latest_policy after insert on dependency
          referencing new table as saved execute function require_latest_policy();
        create trigger rechecked_under_latest_policy after update on dependency
          referencing new table as saved execute function require_latest_policy()
        """,
    ),

    // An acceptance finds its dependency by the fingerprint, so that has to stand for just the text
    // which it records. And a finding's id never comes to mean another dependency.
    db.step(
      "add_override_checks",
      """
        alter table override
          add constraint override_covers_its_text check (fingerprint = encode(
            sha256(convert_to(to_json(array[package, version, expression])::text, 'UTF8')), 'hex')) not valid,
          add constraint override_is_explained
            check (decision in ('accepted', 'rejected') and trim(reason) <> '' and reviewer <> '') not valid
        """,
    ),
    db.step(
      "validate_override_checks",
      """
        alter table override
          validate constraint override_covers_its_text, validate constraint override_is_explained
        """,
    ),
    db_rules.on_update(
      "dependency_is_the_same",
      "dependency",
      """
        (new.id, new.org, new.project_id, new.fingerprint, new.package, new.version, new.expression)
          = (old.id, old.org, old.project_id, old.fingerprint, old.package, old.version, old.expression)
        """,
    ),
    db_rules.on_insert(
      "override_is_by_a_reviewer",
      "override",
      """
        exists (
          select 1 from st_seat
          where tenant = new.org and who = new.reviewer_id and role in ('reviewer', 'admin'))
        """,
    ),
    db_rules.on_update(
      "override_only_ends",
      "override",
      """
        old.ended_at is null and new.ended_at is not null
          and (new.id, new.org, new.project_id, new.fingerprint, new.package, new.version, new.expression)
            = (old.id, old.org, old.project_id, old.fingerprint, old.package, old.version, old.expression)
          and (new.decision, new.reason, new.reviewer, new.reviewer_id, new.recorded_at)
            = (old.decision, old.reason, old.reviewer, old.reviewer_id, old.recorded_at)
        """,
    ),
    db_rules.on_delete("override_is_kept", "override", "false"),

    // Ids come from `access.take_ids`, so two organizations may have the same one. The tables still
    // have their sequences, which the server doesn't use.
    db.step("add_last_id", "alter table organization add column last_id bigint not null default 0"),
    db.step(
      "index_dependency_by_own_id",
      "create unique index concurrently if not exists dependency_by_own_id on dependency (org, id)",
    ),
    db.step(
      "key_dependency_by_org",
      """
        alter table dependency drop constraint dependency_pkey,
          add constraint dependency_pkey primary key using index dependency_by_own_id;
        drop index dependency_by_org
        """,
    ),
    db.step(
      "key_override_by_org",
      """
        alter table override drop constraint override_pkey, add primary key (org, id);
        drop index override_by_org
        """,
    ),
    db.step(
      "key_saved_filter_by_org",
      "alter table saved_filter drop constraint saved_filter_pkey, add primary key (org, id)",
    ),

    // A conclusion is kept as an override is. Its fingerprint is only for the unique index, since
    // its texts may be too long for that.
    db.step(
      "create_conclusion",
      """
        create table conclusion (
          id bigint not null,
          org text not null references organization,
          fingerprint text not null check (fingerprint = encode(
            sha256(convert_to(to_json(array[package, version, declared])::text, 'UTF8')), 'hex')),
          package text not null,
          version text,
          declared text not null,
          concluded text not null,
          reason text not null check (trim(reason) <> ''),
          reviewer text not null check (reviewer <> ''),
          reviewer_id text not null,
          recorded_at timestamptz not null,
          ended_by text,
          ended_at timestamptz check ((ended_at is null) = (ended_by is null)),
          primary key (org, id));
        create unique index one_current_conclusion on conclusion (org, fingerprint)
          where ended_at is null
        """,
    ),
    db_rules.on_insert(
      "conclusion_is_by_a_reviewer",
      "conclusion",
      """
        exists (
          select 1 from st_seat
          where tenant = new.org and who = new.reviewer_id and role in ('reviewer', 'admin'))
        """,
    ),
    db_rules.on_update(
      "conclusion_only_ends",
      "conclusion",
      """
        old.ended_at is null and new.ended_at is not null
          and (new.id, new.org, new.fingerprint, new.concluded)
            = (old.id, old.org, old.fingerprint, old.concluded)
          and (new.reason, new.reviewer, new.reviewer_id, new.recorded_at)
            = (old.reason, old.reviewer, old.reviewer_id, old.recorded_at)
        """,
    ),
    db_rules.on_delete("conclusion_is_kept", "conclusion", "false"),

    // An older build would judge a concluded dependency by its posted expression.
    db.step(
      "add_dependency_conclusion",
      "alter table dependency add column conclusion_id bigint, add column concluded text",
    ).block_rollback(),
    db.step("add_override_concluded", "alter table override add column concluded text"),
    db_rules.on_update(
      "override_keeps_what_was_concluded",
      "override",
      "new.concluded is not distinct from old.concluded",
    ),

    // A function keeps its first plan, so this one mustn't choose a scan because there are few
    // conclusions, or be compiled at every call because the first saved many rows.
    db.step(
      "saved_with_own_conclusion",
      """
        create function require_own_conclusion() returns trigger language plpgsql
        set enable_seqscan = off set jit = off as $$
        begin
          if exists (
            select 1 from saved d
            where (d.conclusion_id is not null or d.concluded is not null) and (
              select c.ended_at is null
                and (c.package, coalesce(c.version, d.version), c.declared, c.concluded)
                  = (d.package, d.version, d.expression, d.concluded)
              from conclusion c where c.org = d.org and c.id = d.conclusion_id) is not true
          ) then
            raise exception 'a dependency breaks the rule saved_with_own_conclusion';
          end if;
          return null;
        end $$;
        create trigger posted_with_own_conclusion after insert on dependency
          referencing new table as saved execute function require_own_conclusion();
        create trigger updated_with_own_conclusion after update on dependency
          referencing new table as saved execute function require_own_conclusion()
        """,
    ),

    // An older build would save choices that ignore it, and let a conclusion lift a rejection.
    db.step(
      "add_policy_avoid",
      "alter table policy add column avoid text[] not null default array[]::text[]",
    ).block_rollback(),

    // An older build would let a new expression lift a rejection.
    db.step("rejections_cover_versions", "select 1 as rejections_cover_versions").block_rollback(),

    // A conclusion covers other spellings, which an older build would leave with an ended one.
    db.step(
      "conclusions_cover_spellings",
      """
        create or replace function require_own_conclusion() returns trigger language plpgsql
        set enable_seqscan = off set jit = off as $$
        begin
          if exists (
            select 1 from saved d
            where (d.conclusion_id is not null or d.concluded is not null) and (
              select c.ended_at is null
                and (c.package, coalesce(c.version, d.version), c.concluded)
                  = (d.package, d.version, d.concluded)
                and lower(btrim(c.declared, ' ()') collate "C")
                  = lower(btrim(d.expression, ' ()') collate "C")
              from conclusion c where c.org = d.org and c.id = d.conclusion_id) is not true
          ) then
            raise exception 'a dependency breaks the rule saved_with_own_conclusion';
          end if;
          return null;
        end $$
        """,
    ).block_rollback(),
    db.step(
      "index_concluded_dependency",
      """
        create index concurrently if not exists concluded_dependency on dependency (org, id)
          where conclusion_id is not null
        """,
    ),
  ]
}
