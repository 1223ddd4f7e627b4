// The tables.
import server/db
import server/idempotency_sql

pub type Migrations {}

// At startup the server runs any of these that it hasn't run before. To change a table, add a step
// at the end, and never edit one that has run.
pub Migrations is db.Schema {
  steps = [
    db.app_id("eaac3019e1cf1353"),
    idempotency_sql.create_table,
    db.step(
      "create_account",
      """
        create table account (
          id bigserial primary key,
          name text not null,
          role text not null,
          token_hash bytea unique);
        insert into account (name, role) values ('admin', 'controller')
        """,
    ),
    db.step(
      "create_ingredient",
      "create table ingredient (id bigserial primary key, name text not null unique)",
    ),
    db.step(
      "create_soup_and_supplier",
      """
        create table soup (id bigserial primary key, name text not null unique);
        create table supplier (id bigserial primary key, name text not null unique)
        """,
    ),
  ]
}
