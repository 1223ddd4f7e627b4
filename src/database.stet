// The tables, as the steps that made them. Later steps replace some of the earlier rules, so here
// are the ones that hold today, besides keys and each column's own range. A test in
// database_rules.tests fails if this list and the database name different rules.
//
// A receipt
// - not_overdrawn: what's used and what's lost come to no more than its weight.
// - loss_follows_count: `lost` is its weight less `found`, or 0 if that's less or it's uncounted.
// - receipt_agrees_with_standing_draws: `used` is what the shares of its uncancelled draws keep.
// - receipt_check: `most_used` is at least `used`.
// - returns_are_still_remembered: `most_used` only rises with `used`, or moves toward what the
//   draws and returns show. It began as returns_are_remembered, was loosened for mended draws as
//   returns_are_remembered_when_mended, and was added again unchanged when the column was widened.
//
// A draw
// - draw_is_all_assigned: its shares add up to its weight.
// - returns_are_all_credited: its shares' returned weights add up to its returns.
// - trimmings_are_all_borne: its shares' trimmings add up to its own, or none of them has any.
//
// A share
// - share_check: it has returned no more than it drew.
// - trims_what_it_keeps: its trimmings are no more than it keeps.
//
// An account
// - admin_has_no_stored_token: account 1 signs in only by ADMIN_TOKEN.

import server/db
import server/db_rules
import server/idempotency_sql

pub type Migrations {}

// Mending a draw may also move `most_used`, but only toward what the draws and returns show. Steps
// that have run use this, so never edit it.
const most_used_follows_moves: Literal = """
  new.most_used = greatest(old.most_used, new.used)
    or new.most_used between symmetric old.most_used and (
      select coalesce(max(total.used), 0) from (
        select sum(move.kg) over (order by move.place) as used from (
          select draw.kg, draw.place from draw
            where draw.receipt_id = new.id and not draw.cancelled
          union all select -draw_return.kg, draw_return.place
            from draw_return join draw on draw.id = draw_return.draw_id
            where draw.receipt_id = new.id and not draw.cancelled
        ) move) total)
  """

// At startup the server runs any of these that it hasn't run before. To change a table, add a step
// at the end, and never edit one that has run.
pub Migrations is db.Schema {
  steps = [
    db.app_id("eaac3019e1cf1353"),
    idempotency_sql.create_table,
    db.step(
      "create_account",
      """
        create table account (
          id bigserial primary key,
          name text not null,
          role text not null,
          token_hash bytea unique);
        insert into account (name, role) values ('admin', 'controller')
        """,
    ),
    db.step(
      "create_ingredient",
      "create table ingredient (id bigserial primary key, name text not null unique)",
    ),
    db.step(
      "create_soup_and_supplier",
      """
        create table soup (id bigserial primary key, name text not null unique);
        create table supplier (id bigserial primary key, name text not null unique)
        """,
    ),
    db.step(
      "create_recipe",
      """
        create table recipe (
          id bigserial primary key,
          soup_id bigint not null references soup,
          effective_from date not null,
          tubs bigint not null check (tubs > 0));
        create index recipe_by_date on recipe (soup_id, effective_from, id);
        create table recipe_line (
          recipe_id bigint not null references recipe,
          ingredient_id bigint not null references ingredient,
          kg numeric(9, 3) not null check (kg > 0),
          price_per_kg numeric(9, 4) not null check (price_per_kg >= 0),
          primary key (recipe_id, ingredient_id))
        """,
    ),
    db.step(
      "create_receipt",
      """
        create table receipt (
          id bigserial primary key,
          supplier_id bigint not null references supplier,
          ingredient_id bigint not null references ingredient,
          received_on date not null,
          kg numeric(9, 3) not null check (kg > 0),
          cost numeric(10, 2) not null check (cost >= 0),
          used numeric(9, 3) not null default 0 check (used >= 0),
          most_used numeric(9, 3) not null default 0 check (most_used between used and kg),
          lost numeric(9, 3) not null default 0 check (lost >= 0),
          recorded_by bigint not null references account,
          constraint not_overdrawn check (used + lost <= kg));
        create index receipt_by_ingredient on receipt (ingredient_id, id)
        """,
    ),
    db.step(
      "create_batch",
      """
        create table batch (
          id bigserial primary key,
          soup_id bigint not null references soup,
          made_on date not null,
          planned_tubs bigint not null check (planned_tubs > 0),
          recorded_by bigint not null references account,
          tubs bigint check (tubs >= 0),
          counted_by bigint references account);
        create index batch_by_day on batch (made_on)
        """,
    ),
    db.step(
      "create_draw",
      """
        create table draw (
          id bigserial primary key,
          receipt_id bigint not null references receipt,
          kg numeric(9, 3) not null check (kg > 0),
          recorded_by bigint not null references account,
          recorded_at timestamptz not null default now(),
          unique (id, receipt_id));
        create table share (
          draw_id bigint not null,
          receipt_id bigint not null,
          batch_id bigint not null references batch,
          drawn_kg numeric(9, 3) not null,
          returned_kg numeric(9, 3) not null default 0 check (returned_kg between 0 and drawn_kg),
          primary key (draw_id, batch_id),
          foreign key (draw_id, receipt_id) references draw (id, receipt_id));
        create index share_by_receipt on share (receipt_id, batch_id);
        create index share_by_batch on share (batch_id)
        """,
    ),
    db_rules.always(
      "draw_is_all_assigned",
      "draw",
      "kg = (select sum(drawn_kg) from share where draw_id = draw.id)",
    ),
    db_rules.always(
      "receipt_agrees_with_draws",
      "receipt",
      "used = (select coalesce(sum(drawn_kg - returned_kg), 0) from share where receipt_id = receipt.id)",
    ),
    db.step(
      "create_draw_return",
      """
        create table draw_return (
          id bigserial primary key,
          draw_id bigint not null references draw,
          batch_id bigint,
          kg numeric(9, 3) not null check (kg > 0),
          recorded_by bigint not null references account,
          recorded_at timestamptz not null default now(),
          foreign key (draw_id, batch_id) references share);
        create index return_by_draw on draw_return (draw_id)
        """,
    ),
    db_rules.always(
      "returns_are_all_credited",
      "draw",
      """
        (select coalesce(sum(kg), 0) from draw_return where draw_id = draw.id)
          = (select sum(returned_kg) from share where draw_id = draw.id)
        """,
    ),
    db.step(
      "create_stock_count",
      """
        create table stock_count (
          id bigserial primary key,
          receipt_id bigint not null references receipt,
          kg numeric(9, 3) not null check (kg >= 0),
          recorded_by bigint not null references account,
          recorded_at timestamptz not null default now())
        """,
    ),
    db.step(
      "create_settings",
      """
        create table settings (
          is_only_row boolean primary key default true check (is_only_row),
          required_batches bigint not null check (required_batches >= 1));
        insert into settings (required_batches) values (3)
        """,
    ),
    db.step(
      "most_used_outlasts_a_correction",
      "alter table receipt drop constraint receipt_check, add constraint receipt_check check (most_used >= used)",
    ),
    db_rules.on_update(
      "returns_are_remembered",
      "receipt",
      "new.most_used = greatest(old.most_used, new.used)",
    ),
    // This takes the books as they stand, so it restates no batch.
    db.step(
      "add_receipt_found",
      """
        alter table receipt add column found numeric(9, 3),
          add constraint loss_follows_count
            check (lost = greatest(kg - coalesce(found, kg), 0)) not valid;
        update receipt set found = kg - lost where id in (select receipt_id from stock_count)
        """,
    ),
    db.step("validate_receipt_found", "alter table receipt validate constraint loss_follows_count"),
    // So changing ADMIN_TOKEN shuts out everyone who could sign in as the admin.
    db.step(
      "admin_has_no_stored_token",
      """
        update account set token_hash = null where id = 1;
        alter table account add constraint admin_has_no_stored_token
          check (id <> 1 or token_hash is null)
        """,
    ),
    // A delivery's draws, returns and counts happened in the order of their `place`, which each
    // gets under the receipt's lock. `recorded_at` won't do, since it's from before the wait for
    // that.
    db.step(
      "add_draw_place",
      """
        create sequence next_place;
        alter table draw add column place bigint, alter place set default nextval('next_place')
        """,
    ),
    db.step(
      "add_return_place",
      "alter table draw_return add column place bigint, alter place set default nextval('next_place')",
    ),
    db.step(
      "add_count_place",
      "alter table stock_count add column place bigint, alter place set default nextval('next_place')",
    ),
    // Older rows come first. Ids give their order within a table, and between tables there's only
    // `recorded_at`.
    db.step(
      "fill_places",
      """
        with entered as (
          select kind, id, max(recorded_at) over (partition by kind, receipt_id order by id) as at
          from (
            select 1 as kind, id, receipt_id, recorded_at from draw
            union all select 2, draw_return.id, receipt_id, draw_return.recorded_at
              from draw_return join draw on draw.id = draw_id
            union all select 3, id, receipt_id, recorded_at from stock_count) every_row
        ), placed as (
          select kind, id, -row_number() over (order by at desc, kind desc, id desc) as place
          from entered
        ), draws as (
          update draw set place = placed.place from placed where kind = 1 and placed.id = draw.id
        ), returns as (
          update draw_return set place = placed.place from placed
          where kind = 2 and placed.id = draw_return.id
        )
        update stock_count set place = placed.place from placed
        where kind = 3 and placed.id = stock_count.id
        """,
    ),
    db.step("draw_has_place", "alter table draw alter place set not null"),
    db.step("return_has_place", "alter table draw_return alter place set not null"),
    db.step("count_has_place", "alter table stock_count alter place set not null"),
    db.step(
      "index_draw_by_receipt",
      "create index concurrently if not exists draw_by_receipt on draw (receipt_id)",
    ),
    db.step(
      "index_count_by_receipt",
      "create index concurrently if not exists count_by_receipt on stock_count (receipt_id, place)",
    ),
    // An older build would charge batches for cancelled draws, so it must not start.
    db.step(
      "add_draw_cancelled",
      """
        alter table draw add column cancelled boolean not null default false,
          add column cancelled_by bigint references account
        """,
    ).block_rollback(),
    db.step(
      "index_cancelled_draws",
      "create index concurrently if not exists cancelled_draws on draw (id) where cancelled",
    ),
    db_rules.always(
      "receipt_agrees_with_standing_draws",
      "receipt",
      """
        used = (select coalesce(sum(share.drawn_kg - share.returned_kg), 0) from share
          where share.receipt_id = receipt.id and not exists (
            select 1 from draw
            where draw.id = share.draw_id and draw.receipt_id = receipt.id and draw.cancelled))
        """,
    ),
    db_rules.drop("receipt_agrees_with_draws"),
    db_rules.on_update("returns_are_remembered_when_mended", "receipt", most_used_follows_moves),
    db_rules.drop("returns_are_remembered"),
    db.step(
      "add_trim_percent",
      """
        alter table recipe_line add column trim_percent numeric(3, 1) not null default 0
          check (trim_percent between 0 and 90)
        """,
    ),
    // An older build wouldn't move the parts of the trimmings at a return, so it must not start.
    db.step(
      "add_draw_trimmings",
      """
        alter table draw add column trimmed_kg numeric(9, 3),
          add column weighed_by bigint references account
        """,
    ).block_rollback(),
    db.step(
      "add_share_trimmings",
      """
        alter table share add column trimmed_kg numeric(9, 3),
          add constraint trims_what_it_keeps
            check (trimmed_kg between 0 and drawn_kg - returned_kg) not valid
        """,
    ),
    db.step(
      "validate_share_trimmings",
      "alter table share validate constraint trims_what_it_keeps",
    ),
    db_rules.always(
      "trimmings_are_all_borne",
      "draw",
      """
        (select sum(share.trimmed_kg) is not distinct from draw.trimmed_kg
            and count(share.trimmed_kg) in (0, count(*))
          from share where share.draw_id = draw.id)
        """,
    ),
    db.step(
      "add_draw_corrected_by",
      "alter table draw add column corrected_by bigint references account",
    ),
    // A correction may take the batch that a return names out of its draw.
    db.step(
      "return_names_any_batch",
      """
        alter table draw_return drop constraint draw_return_draw_id_batch_id_fkey,
          add constraint return_names_a_batch foreign key (batch_id) references batch not valid
        """,
    ),
    db.step(
      "validate_return_batch",
      "alter table draw_return validate constraint return_names_a_batch",
    ),
    // A column can't be retyped while a rule reads it.
    db_rules.drop("returns_are_remembered_when_mended"),
    db.step("widen_most_used", "alter table receipt alter most_used type numeric(18, 3)"),
    db_rules.on_update("returns_are_still_remembered", "receipt", most_used_follows_moves),
    // When a receipt was made lighter, the first builds lost track of what its count had found, and
    // the very first of its returns too. This takes both from the counts, draws and returns, but
    // only where that changes no shelf and no batch's cost. No count finds more than a Weight.
    db.step(
      "recall_counts_and_returns",
      """
        with last_count as (
          select distinct on (receipt_id) receipt_id, kg, place from stock_count
          order by receipt_id, place desc
        ), move as (
          select receipt_id, kg, place, sum(kg) over (partition by receipt_id order by place) as used
          from (
            select receipt_id, kg, place from draw where not cancelled
            union all select receipt_id, -draw_return.kg, draw_return.place
              from draw_return join draw on draw.id = draw_id where not cancelled) every_row
        ), recalled as (
          select receipt.id, greatest(receipt.most_used, max(move.used)) as most_used,
            last_count.kg + coalesce(sum(move.kg) filter (where move.place <= last_count.place), 0)
              as found
          from receipt
            left join last_count on last_count.receipt_id = receipt.id
            left join move on move.receipt_id = receipt.id
          group by receipt.id, last_count.kg
        )
        update receipt set found = recalled.found, most_used = recalled.most_used from recalled
        where recalled.id = receipt.id
          and (recalled.found, recalled.most_used) is distinct from (receipt.found, receipt.most_used)
          and coalesce(recalled.found, kg) <= 100000
          and lost = greatest(kg - coalesce(recalled.found, kg), 0)
          and (used = 0 or cost = 0
            or least(lost, greatest(kg - recalled.most_used, 0))
              = least(lost, greatest(kg - receipt.most_used, 0)))
        """,
    ),
  ]
}
