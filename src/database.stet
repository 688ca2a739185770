// The tables, and the rules that the database checks whichever route makes a change.
import server/db
import server/db_rules
import server/idempotency_sql

pub type Migrations {}

// At startup the server runs any of these that it hasn't run before. To change a table, add a step
// at the end, and never edit one that has run.
pub Migrations is db.Schema {
  steps = [
    // Another app has another id, so neither starts on the other's database.
    db.app_id("ce63597db9c8c5f8"),
    idempotency_sql.create_table,
    db.step("create_parish", "create table parish (id bigserial primary key, name text not null)"),
    db.step(
      "create_church",
      """
        create table church (
          id bigserial primary key,
          parish_id bigint not null references parish,
          name text not null,
          weight bigint not null check (weight >= 0));
        create index church_by_parish on church (parish_id, id)
        """,
    ),
    db.step(
      "create_house",
      """
        create table house (
          id bigserial primary key,
          parish_id bigint not null references parish,
          address text not null,
          unique (parish_id, id))
        """,
    ),
    // A scheme moves a post and its house in separate statements, so their key waits for the
    // commit.
    db.step(
      "create_post",
      """
        create table post (
          id bigserial primary key,
          title text not null,
          holder text,
          parish_id bigint references parish,
          house_id bigint unique,
          stipend numeric(13, 2) not null,
          constraint occupied_post_has_parish check (holder is null or parish_id is not null),
          constraint housed_post_has_parish check (house_id is null or parish_id is not null),
          constraint house_is_in_parish foreign key (parish_id, house_id)
            references house (parish_id, id) deferrable initially deferred);
        create index post_by_parish on post (parish_id, id);
        create table contribution (
          post_id bigint not null references post on delete cascade,
          parish_id bigint not null references parish,
          amount numeric(13, 2) not null check (amount > 0),
          primary key (post_id, parish_id));
        create index contribution_by_parish on contribution (parish_id, post_id)
        """,
    ),
    db_rules.always(
      "stipend_is_funded_exactly",
      "post",
      "stipend = (select coalesce(sum(amount), 0) from contribution where post_id = post.id)",
    ),
    db.step(
      "create_account",
      """
        create table account (
          id bigserial primary key,
          name text not null,
          role text not null,
          parish_id bigint references parish,
          token_hash bytea unique,
          constraint treasurer_has_parish check ((role = 'treasurer') = (parish_id is not null)))
        """,
    ),
    db.step(
      "create_scheme",
      "create table scheme (id bigserial primary key, title text not null, draft jsonb not null)",
    ),
    db.step(
      "enact_schemes",
      """
        alter table scheme
          add enacted_at timestamptz,
          add plan jsonb,
          add constraint enacted_scheme_has_plan check ((enacted_at is null) = (plan is null));
        alter table parish add dissolved_by bigint references scheme
        """,
    ),
    db_rules.always(
      "dissolved_parish_has_nothing",
      "parish",
      """
        dissolved_by is null or not (
          exists (select 1 from church where parish_id = parish.id)
          or exists (select 1 from house where parish_id = parish.id)
          or exists (select 1 from post where parish_id = parish.id)
          or exists (select 1 from contribution where parish_id = parish.id))
        """,
    ),
    db_rules.on_update("dissolved_parish_is_final", "parish", "old.dissolved_by is null"),
    db_rules.on_update("enacted_scheme_is_final", "scheme", "old.enacted_at is null"),
    db_rules.on_delete("enacted_scheme_is_kept", "scheme", "old.enacted_at is null"),
    // `now()` is when a transaction began, which can be before the last entry was recorded.
    db.step(
      "create_entry",
      """
        create table entry (
          parish_id bigint not null references parish,
          number bigint not null,
          at timestamptz not null default statement_timestamp(),
          kind text not null,
          amount numeric(19, 2) not null check (amount <> 0),
          reference text,
          primary key (parish_id, number),
          constraint payment_has_reference check ((kind = 'payment') = (reference is not null)))
        """,
    ),
    db_rules.on_update("entry_is_final", "entry", "false"),
    db_rules.on_delete("entry_is_kept", "entry", "false"),
    db.step(
      "add_transfers",
      """
        alter table entry
          add scheme_id bigint references scheme,
          add constraint transfer_has_scheme check ((kind = 'transfer') = (scheme_id is not null));
        create unique index one_transfer_for_each_parish on entry (scheme_id, parish_id)
          where scheme_id is not null
        """,
    ),
    db_rules.always(
      "transfers_cancel_out",
      "scheme",
      "(select coalesce(sum(amount), 0) from entry where scheme_id = scheme.id) = 0",
    ),
    db_rules.always(
      "dissolved_parish_has_no_balance",
      "parish",
      """
        dissolved_by is null
          or (select coalesce(sum(amount), 0) from entry where parish_id = parish.id) = 0
        """,
    ),
    // A month is written as 2027-01. A charge outlives its post, so `post_id` isn't a foreign key.
    db.step(
      "create_billing",
      """
        create table billing (month text primary key, total numeric(19, 2) not null);
        alter table entry
          add month text references billing,
          add post_id bigint,
          add title text,
          add constraint charge_has_month_and_post
            check (num_nonnulls(month, post_id, title) = case kind when 'charge' then 3 else 0 end);
        create unique index one_charge_for_each_funder on entry (month, post_id, parish_id)
          where month is not null
        """,
    ),
    db_rules.always(
      "billing_adds_up",
      "billing",
      "total = (select coalesce(sum(amount), 0) from entry where month = billing.month)",
    ),
    db_rules.on_insert(
      "months_are_in_a_row",
      "billing",
      """
        not exists (select 1 from billing where month <> new.month)
          or to_date(new.month, 'YYYY-MM') - interval '1 month'
            = (select to_date(max(month), 'YYYY-MM') from billing where month <> new.month)
        """,
    ),
    db_rules.on_update("billing_is_final", "billing", "false"),
    db_rules.on_delete("billing_is_kept", "billing", "false"),
    // Charges add up to the billings and transfers cancel out, so with this, the balances add up to
    // all that was billed less all that was paid.
    db.step(
      "limit_entry_kinds",
      """
        alter table entry
          add constraint entry_has_known_kind check (kind in ('charge', 'payment', 'transfer'))
        """,
    ),
  ]
}
