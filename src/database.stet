// The tables, and the rules that the database keeps whichever route writes to them.
import server/db
import server/db_rules
import server/idempotency_sql

pub type Migrations {}

// At startup the server runs any of these that it hasn't run before. To change a table, add a step
// at the end, and never edit one that has run.
pub Migrations is db.Schema {
  steps = [
    // Another app has another id, so neither starts on the other's database.
    db.app_id("460cd35264a2fdd2"),
    idempotency_sql.create_table,
    db.step(
      "create_district",
      """
        create table district (
          id bigserial primary key,
          name text not null unique,
          space bigint not null check (space > 0),
          token_hash bytea unique)
        """,
    ),
    db.step(
      "create_survey_point",
      """
        create table survey_point (
          level numeric(8, 3) primary key,
          volume bigint not null check (volume >= 0))
        """,
    ),
    db.step(
      "create_day",
      """
        create table day (
          day date primary key,
          level numeric(8, 3) not null,
          opening bigint not null,
          inflow bigint not null,
          gain bigint not null,
          outlet bigint not null,
          evaporation bigint not null,
          spillway bigint not null,
          stored bigint not null,
          constraint day_balances
            check (stored = opening + inflow + gain - outlet - evaporation - spillway));
        create table entry (
          district_id bigint not null references district,
          day date not null references day on delete cascade,
          opening bigint not null,
          inflow bigint not null,
          released bigint not null,
          unordered bigint not null,
          evaporation bigint not null,
          overflow bigint not null,
          closing bigint not null check (closing >= 0),
          primary key (district_id, day),
          constraint entry_balances
            check (closing = opening + inflow - released - unordered - evaporation - overflow));
        create index entry_by_day on entry (day)
        """,
    ),
    db_rules.always(
      "shares_add_up",
      "day",
      "stored = (select sum(closing) from entry where entry.day = day.day)",
    ),
    db_rules.on_insert(
      "share_carries_over",
      "entry",
      """
        not exists (select 1 from day where day.day < new.day)
        or new.opening = coalesce(
          (select closing from entry where district_id = new.district_id and day = new.day - 1), 0)
        """,
    ),
    db.step(
      "create_canals",
      """
        create table stretch (
          id bigserial primary key,
          name text not null unique,
          upstream_id bigint references stretch,
          travel_hours bigint not null check (travel_hours >= 0),
          seepage_percent numeric(4, 2) not null check (seepage_percent >= 0),
          constraint canals_have_no_loops check (upstream_id < id));
        create table gate (
          id bigserial primary key,
          name text not null,
          district_id bigint not null references district,
          stretch_id bigint not null references stretch,
          unique (district_id, id),
          unique (district_id, name))
        """,
    ),
    db.step(
      "create_orders",
      """
        create table water_order (
          id bigserial primary key,
          district_id bigint not null,
          gate_id bigint not null,
          day date not null,
          volume bigint not null check (volume > 0),
          release_volume bigint not null check (release_volume >= volume),
          loss bigint not null generated always as (release_volume - volume) stored,
          release_day date not null,
          release_hour bigint not null check (release_hour between 0 and 23),
          unique (district_id, id),
          foreign key (district_id, gate_id) references gate (district_id, id));
        create index water_order_by_district on water_order (district_id, day, id);
        create index water_order_by_day on water_order (day, id);
        create table draw (
          district_id bigint not null,
          order_id bigint not null,
          gate_id bigint not null,
          day date not null,
          from_hour bigint not null,
          until_hour bigint not null,
          volume bigint not null check (volume > 0),
          primary key (district_id, order_id, day),
          check (0 <= from_hour and from_hour < until_hour and until_hour <= 24),
          foreign key (district_id, gate_id) references gate (district_id, id),
          foreign key (district_id, order_id) references water_order (district_id, id)
            on delete cascade);
        create index draw_by_district on draw (district_id, day);
        create index draw_by_day on draw (day)
        """,
    ),
    db_rules.on_insert(
      "order_is_covered",
      "water_order",
      """
        (select sum(volume) from draw
          where district_id = new.district_id and day > (select max(day.day) from day))
        <= (select closing from entry
          where district_id = new.district_id and day = (select max(day.day) from day))
        """,
    ),
    db.step(
      "create_gate_reading",
      """
        create table gate_reading (
          district_id bigint not null,
          gate_id bigint not null,
          day date not null,
          volume bigint not null check (volume >= 0),
          primary key (district_id, gate_id, day),
          foreign key (district_id, gate_id) references gate (district_id, id));
        create index water_order_by_gate on water_order (gate_id, day)
        """,
    ),
    // The rule that an order is covered, which is now `order_is_covered_after_cuts` below, goes by
    // draws. These two rules make sure that a new order's are all of its release, and are on days
    // that aren't entered.
    db_rules.always(
      "draws_make_up_release",
      "water_order",
      """
        release_volume = (select sum(draw.volume) from draw
          where draw.district_id = water_order.district_id and draw.order_id = water_order.id)
        and not exists (select 1 from draw
          where draw.district_id = water_order.district_id and draw.order_id = water_order.id
            and (draw.gate_id, draw.day, draw.from_hour, draw.until_hour) not in (
              (water_order.gate_id, water_order.release_day, water_order.release_hour, 24),
              (water_order.gate_id, water_order.release_day + 1, 0, water_order.release_hour)))
        """,
    ),
    db_rules.on_insert("draw_is_not_backdated", "draw", "new.day > (select max(day.day) from day)"),
    db_rules.on_update("draw_is_not_edited", "draw", "false"),
    db_rules.on_delete(
      "paid_draw_is_kept",
      "draw",
      "not exists (select 1 from day where day.day = old.day)",
    ),
    db_rules.on_insert(
      "pays_only_for_own_orders",
      "entry",
      """
        new.released between 0 and (select coalesce(sum(draw.volume), 0) from draw
          where draw.district_id = new.district_id and draw.day = new.day)
        """,
    ),
    // A district's share as the books had it while `day` ran, which is the most that the schedule
    // would release for it. It refers to no day's row, since it has to outlast a correction.
    db.step(
      "create_allowance",
      """
        create table allowance (
          district_id bigint not null references district,
          day date not null,
          volume bigint not null check (volume >= 0),
          primary key (district_id, day));
        create index allowance_by_day on allowance (day)
        """,
    ),
    // A district has entries from `first_day` on, or in every day if that's null.
    db.step("add_district_first_day", "alter table district add column first_day date"),
    // An allowance now starts at any hour, and lasts until the next (allowances.stet). An older
    // build wouldn't renew them.
    db.step(
      "add_allowance_hour",
      """
        alter table allowance
          add column hour bigint not null default 0 check (hour between 0 and 23),
          add column sent bigint not null default 0,
          drop constraint allowance_pkey,
          add primary key (district_id, day, hour);
        drop index allowance_by_day;
        create index allowance_by_hour on allowance (day, hour)
        """,
    ).block_rollback(),
    // Keeps the schedules that were shown before. Each went by its day's allowance, or else by the
    // share of the day before, or else by what was `spare` of the last share in the books. An
    // allowance that the books no longer agree with lasted for just its own day. Unless `start` is
    // materialized, Postgres works it out again for every day.
    db.step(
      "fill_allowances",
      """
        with recursive start as materialized (
          select day, lag(day, 1, date '-infinity') over (order by day) as previous from (
            select day + 1 as day from day
            union select day from allowance
            union select day + 1 from allowance where not exists (select 1 from entry
              where entry.district_id = allowance.district_id and entry.day = allowance.day - 1
                and closing = allowance.volume)) days
        ), replay (district_id, day, volume, sent, spare) as (
          select id, date '-infinity', 0::bigint, 0::bigint, 0::bigint from district
          union all
          select replay.district_id, start.day,
            coalesce(
              (select volume from allowance
                where district_id = replay.district_id and day = start.day),
              books.spare),
            replay.sent + ran.volume, books.spare
          from replay join start on start.previous = replay.day,
            lateral (select least(replay.volume, coalesce(sum(volume), 0))::bigint as volume
              from draw
              where district_id = replay.district_id and day >= replay.day and day < start.day) ran,
            lateral (select coalesce(
              (select closing from entry
                where district_id = replay.district_id and day = start.day - 1),
              greatest(replay.spare - ran.volume, 0)) as spare) books)
        insert into allowance (district_id, day, volume, sent)
        select district_id, day, volume, sent from replay where isfinite(day)
        on conflict (district_id, day, hour) do update set sent = excluded.sent
        """,
    ),
    db.step(
      "create_flow_limit",
      """
        create table flow_limit (
          id bigserial primary key,
          stretch_id bigint references stretch,
          capacity bigint not null check (capacity >= 0),
          first_day date,
          last_day date,
          check (first_day <= last_day));
        create index flow_limit_by_stretch on flow_limit (stretch_id)
        """,
    ),
    db.step(
      "index_releases",
      "create index water_order_by_release on water_order (release_day, release_hour)",
    ),
    // A day gets a new id each time that it's entered. Those from before this step have none.
    db.step(
      "add_day_id",
      """
        alter table day add column id bigint unique;
        create sequence day_id_seq owned by day.id;
        alter table day alter column id set default nextval('day_id_seq')
        """,
    ),
    // An older build would schedule the rest of a stopped release, and charge for it.
    db.step(
      "add_order_stop",
      """
        alter table water_order
          add column stopped_after bigint check (stopped_after between 1 and 23);
        create index stopped_order on water_order (district_id, id) where stopped_after is not null
        """,
    ).block_rollback(),
    // Water that was cut or stopped doesn't count against a share. So an order is also covered if
    // the district's latest allowance has enough for all that's due from that hour on. By then a
    // run's first `gone` hours are over, and those have any odd cubic meters.
    db_rules.drop("order_is_covered"),
    db_rules.on_insert(
      "order_is_covered_after_cuts",
      "water_order",
      """
        (select sum(volume) from draw
          where district_id = new.district_id and day > (select max(day.day) from day))
        <= (select closing from entry
          where district_id = new.district_id and day = (select max(day.day) from day))
        or (select latest.volume >= (
            select coalesce(sum(
              run.volume - run.volume / run.hours * run.gone - least(run.volume % run.hours, run.gone)), 0)
            from (
              select sum(draw.volume)::bigint as volume, draw.until_hour - draw.from_hour as hours,
                greatest(least((latest.day - draw.day) * 24 + latest.hour, draw.until_hour)
                  - draw.from_hour, 0) as gone
              from draw where draw.district_id = new.district_id and draw.day >= latest.day
                and draw.order_id not in (select water_order.id from water_order
                  where water_order.district_id = new.district_id
                    and water_order.stopped_after is not null)
              group by draw.day, draw.gate_id, draw.from_hour, draw.until_hour) run)
          from (select allowance.day, allowance.hour, allowance.volume from allowance
            where allowance.district_id = new.district_id
            order by allowance.day desc, allowance.hour desc limit 1) latest)
        """,
    ),
  ]
}
