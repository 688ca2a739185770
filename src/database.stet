// The tables, and the rules that the database checks whichever route makes a change.
import server/db
import server/idempotency_sql

pub type Migrations {}

// At startup the server runs any of these that it hasn't run before. To change a table, add a step
// at the end, and never edit one that has run.
pub Migrations is db.Schema {
  steps = [
    // Another app has another id, so neither starts on the other's database.
    db.app_id("ce63597db9c8c5f8"),
    idempotency_sql.create_table,
    db.step("create_parish", "create table parish (id bigserial primary key, name text not null)"),
    db.step(
      "create_church",
      """
        create table church (
          id bigserial primary key,
          parish_id bigint not null references parish,
          name text not null,
          weight bigint not null check (weight >= 0));
        create index church_by_parish on church (parish_id, id)
        """,
    ),
    db.step(
      "create_house",
      """
        create table house (
          id bigserial primary key,
          parish_id bigint not null references parish,
          address text not null,
          unique (parish_id, id))
        """,
    ),
  ]
}
