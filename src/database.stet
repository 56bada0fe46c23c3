// The tables, and the rules that the database itself keeps.
import server/db
import server/db_rules
import server/idempotency_sql

pub type Migrations {}

// At startup the server runs any of these that it hasn't run before. To change a table, add a step
// at the end, and never edit one that has run.
pub Migrations is db.Schema {
  steps = [
    // Another app has another id, so neither starts on the other's database. Only change it if you
    // copy this project to begin a new app.
    db.app_id("5d43de3fe2884a30"),
    idempotency_sql.create_table,
    db.step(
      "create_account",
      """
        create table account (
          id bigserial primary key,
          name text not null,
          role text not null,
          token_hash bytea unique);
        insert into account (name, role) values ('admin', 'coordinator')
        """,
    ),
    db.step(
      "create_part",
      "create table part (id bigserial primary key, name text not null unique)",
    ),
    db.step(
      "create_repair",
      """
        create table model (id bigserial primary key, name text not null unique);
        create table repair (
          id bigserial primary key,
          model_id bigint not null references model,
          name text not null,
          unique (model_id, name));
        create table repair_part (
          repair_id bigint not null references repair on delete cascade,
          part_id bigint not null references part,
          quantity bigint not null check (quantity > 0),
          primary key (repair_id, part_id))
        """,
    ),
    db.step(
      "create_places",
      """
        create table shop (id bigserial primary key, name text not null unique);
        create table community (
          id bigserial primary key,
          name text not null,
          people bigint not null check (people >= 0));
        create table travel_time (
          community_id bigint not null references community,
          shop_id bigint not null references shop,
          minutes bigint not null check (minutes >= 0),
          primary key (community_id, shop_id));
        create index travel_time_by_shop on travel_time (shop_id);
        create table pump (
          id bigserial primary key,
          name text not null,
          community_id bigint not null references community,
          model_id bigint not null references model,
          is_retired boolean not null);
        create index pump_by_community on pump (community_id, id);
        create table travel_limit (
          id boolean primary key check (id),
          minutes bigint not null check (minutes >= 0));
        insert into travel_limit values (true, 60)
        """,
    ),
    db.step(
      "add_shopkeepers",
      """
        alter table account
          add column shop_id bigint references shop,
          add constraint shopkeeper_has_shop check ((role = 'shopkeeper') = (shop_id is not null))
        """,
    ),
    db.step(
      "create_report",
      """
        create table report (
          id bigserial primary key,
          kind text not null check (kind in ('delivery', 'sale', 'fitting')),
          shop_id bigint not null references shop,
          reference text not null,
          pump_id bigint references pump,
          fitted_on date,
          account_id bigint not null references account,
          reported_at timestamptz not null default now(),
          is_withdrawn boolean not null default false,
          unique (id, shop_id),
          check ((kind = 'fitting') = (pump_id is not null)),
          check ((kind = 'fitting') = (fitted_on is not null)));
        create unique index paper_reported_once on report (shop_id, reference, kind)
          where kind <> 'fitting' and not is_withdrawn;
        create unique index job_reported_once on report (shop_id, reference, pump_id, fitted_on)
          where kind = 'fitting' and not is_withdrawn;
        create index report_by_reference on report (shop_id, reference);
        create index report_by_account on report (account_id, id);
        create table report_line (
          report_id bigint not null,
          shop_id bigint not null,
          part_id bigint not null references part,
          quantity bigint not null check (quantity > 0),
          primary key (report_id, part_id),
          foreign key (report_id, shop_id) references report (id, shop_id));
        create index report_line_by_shelf on report_line (shop_id, part_id);
        create table stock (
          shop_id bigint not null references shop,
          part_id bigint not null references part,
          quantity bigint not null check (quantity >= 0),
          primary key (shop_id, part_id))
        """,
    ),
    db.step(
      "create_trip",
      """
        create table trip (
          id bigserial primary key,
          planned_at timestamptz not null default now(),
          is_open boolean not null default true,
          people_gaining bigint not null,
          people_gaining_first_repair bigint not null,
          communities_gaining bigint[] not null);
        create unique index one_open_trip on trip (is_open) where is_open;
        create table trip_load (
          trip_id bigint not null references trip,
          part_id bigint not null references part,
          quantity bigint not null check (quantity > 0),
          primary key (trip_id, part_id));
        create table trip_line (
          trip_id bigint not null references trip,
          stop bigint not null,
          shop_id bigint not null references shop,
          action text not null check (action in ('collect', 'deliver')),
          part_id bigint not null references part,
          planned bigint not null check (planned > 0),
          moved bigint check (moved between 0 and planned),
          primary key (trip_id, stop, part_id));
        create index trip_line_by_shelf on trip_line (shop_id, part_id)
        """,
    ),
    // The routes keep `stock` up to date a report at a time. This works it out from the start.
    // It finds lines by their own shop and part, so that a write rechecks only the shelves it
    // touches.
    db_rules.always(
      "stock_adds_up",
      "stock",
      """
        quantity = (
          select coalesce(sum(paper.net), 0) from (
            select sum(case when report.kind = 'delivery' then line.quantity else 0 end) - greatest(
              sum(case when report.kind = 'sale' then line.quantity else 0 end),
              sum(case when report.kind = 'fitting' then line.quantity else 0 end)) as net
            from report join report_line line on line.report_id = report.id
            where line.shop_id = stock.shop_id and line.part_id = stock.part_id
              and not report.is_withdrawn
            group by report.reference) paper
        ) + (
          select coalesce(sum(case when action = 'deliver' then moved else -moved end), 0)
          from trip_line where trip_line.shop_id = stock.shop_id and trip_line.part_id = stock.part_id
        )
        """,
    ),
    db_rules.always(
      "van_is_never_short",
      "trip",
      """
        not exists (
          select 1 from trip_line line where line.trip_id = trip.id group by line.part_id
          having sum(case when line.action = 'deliver' then line.moved else -line.moved end) > (
            select coalesce(sum(loaded.quantity), 0) from trip_load loaded
            where loaded.trip_id = trip.id and loaded.part_id = line.part_id))
        """,
    ),
    // `stock_adds_up` is only checked for the rows of `stock`. These two steps make sure that every
    // shelf with a report, or with a stop that has been made, has one.
    db.step(
      "reported_shelf_has_stock",
      """
        alter table report_line add constraint reported_shelf_has_stock
          foreign key (shop_id, part_id) references stock deferrable initially deferred
        """,
    ),
    db_rules.always(
      "visited_shelf_has_stock",
      "trip_line",
      """
        moved is null or exists (
          select 1 from stock
          where stock.shop_id = trip_line.shop_id and stock.part_id = trip_line.part_id)
        """,
    ),
    // Punctuation between letters used to count, so a part that was sold under M-G-7 and fitted
    // under MG-7 left twice. This gives those parts back. If one report stands under both
    // spellings, the step fails and changes nothing, since only a person can say which to withdraw.
    db.step(
      "join_letters_in_references",
      """
        alter table report add constraint letters_are_joined
          check (reference !~ '[A-Z]-[A-Z]') not valid;
        update report set reference = regexp_replace(reference, '(?<=[A-Z])-(?=[A-Z])', '', 'g')
          where reference ~ '[A-Z]-[A-Z]';
        update stock set quantity = counted.quantity
        from (
          select shop_id, part_id, sum(net) as quantity from (
            select line.shop_id, part_id,
              sum(case when kind = 'delivery' then quantity else 0 end) - greatest(
                sum(case when kind = 'sale' then quantity else 0 end),
                sum(case when kind = 'fitting' then quantity else 0 end)) as net
            from report join report_line line on line.report_id = report.id
            where not is_withdrawn group by line.shop_id, part_id, reference
            union all
            select shop_id, part_id, case when action = 'deliver' then moved else -moved end
            from trip_line where moved is not null) movement
          group by shop_id, part_id) counted
        where counted.shop_id = stock.shop_id and counted.part_id = stock.part_id
          and counted.quantity <> stock.quantity
        """,
    ),
    db.step("validate_references", "alter table report validate constraint letters_are_joined"),
    // The admin signs in by ADMIN_TOKEN alone, so that changing it is enough to shut anyone out.
    db.step(
      "admin_has_no_stored_token",
      """
        update account set token_hash = null where id = 1;
        alter table account add constraint admin_has_no_stored_token
          check (id <> 1 or token_hash is null)
        """,
    ),
    // A receipt used to take the larger of what was sold and what was fitted. These four steps give
    // back what was fitted beyond a sale, and replace the rule. No report can be saved in between,
    // or an older build that's still serving could leave stock that the new rule refuses.
    db_rules.drop("stock_adds_up"),
    db.step(
      "believe_sales",
      """
        alter table report add constraint reports_are_paused check (false) not valid;
        update stock set quantity = stock.quantity + excess.quantity
        from (
          select shop_id, part_id, sum(unsold) as quantity from (
            select line.shop_id, line.part_id,
              sum(case when report.kind = 'fitting' then line.quantity else -line.quantity end) as unsold
            from report sale
              join report on report.shop_id = sale.shop_id and report.reference = sale.reference
              join report_line line on line.report_id = report.id
            where sale.kind = 'sale' and not sale.is_withdrawn
              and report.kind <> 'delivery' and not report.is_withdrawn
            group by sale.id, line.shop_id, line.part_id) receipt
          where unsold > 0 group by shop_id, part_id) excess
        where excess.shop_id = stock.shop_id and excess.part_id = stock.part_id
        """,
    ).block_rollback(),
    db_rules.always(
      "stock_follows_records",
      "stock",
      """
        quantity = (
          select coalesce(sum(case when report.kind = 'delivery' then line.quantity else -line.quantity end), 0)
          from report join report_line line on line.report_id = report.id
          where line.shop_id = stock.shop_id and line.part_id = stock.part_id
            and not report.is_withdrawn
            and (report.kind <> 'fitting' or not exists (
              select 1 from report sale
              where sale.shop_id = report.shop_id and sale.reference = report.reference
                and sale.kind = 'sale' and not sale.is_withdrawn))
        ) + (
          select coalesce(sum(case when action = 'deliver' then moved else -moved end), 0)
          from trip_line where trip_line.shop_id = stock.shop_id and trip_line.part_id = stock.part_id
        )
        """,
    ),
    db.step("resume_reports", "alter table report drop constraint reports_are_paused"),
    db.step(
      "add_repair_rates",
      """
        alter table repair add column per_100_pumps bigint not null default 0
          check (per_100_pumps between 0 and 10000)
        """,
    ),
    db.step(
      "add_trip_days",
      """
        alter table trip
          add column days bigint check (days between 1 and 365),
          add column still_short jsonb
        """,
    ),
    db.step(
      "add_stop_turns",
      "alter table trip_line add column turn bigint not null default 0 check (turn >= 0)",
    ),
    // It isn't unique, since earlier builds saved names that are alike.
    db.step(
      "index_part_names",
      """
        create index concurrently if not exists part_by_plain_name
          on part (lower(btrim(name) collate "C"))
        """,
    ),
    db.step(
      "add_top_ups",
      """
        alter table trip_line
          add column top_up bigint not null default 0 check (top_up between 0 and planned)
        """,
    ),
  ]
}
