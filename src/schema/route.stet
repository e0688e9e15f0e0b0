// The table `route`, whose columns are now:
//   id              bigserial, the key
//   name            text, unique
//   min_section_m   bigint, from 1
//   revision        bigint, which a trigger counts up from 1
//   breaks_m        bigint[], in road order
//   min_difference  numeric(8, 3), from 0 to 10,000
//
// A change of its settings also has to hide its surveys' sections. That rule is in section.stet.
import server/db
import server/db_rules

// ## Columns

pub const create_route = db.step(
  "create_route",
  """
    create table route (
      id bigserial primary key,
      name text not null unique,
      min_section_m bigint not null check (min_section_m >= 1))
    """,
)

// A route's revision counts the changes to its settings, whichever program makes them. It goes
// by all columns but the name, so that a setting that's added later counts too.
pub const add_route_revision = db.step(
  "add_route_revision",
  """
    alter table route add column revision bigint not null default 1;
    create function count_revision() returns trigger language plpgsql as $$
    begin
      new.revision := old.revision;
      if to_jsonb(new) - 'name' <> to_jsonb(old) - 'name' then
        new.revision := old.revision + 1;
      end if;
      return new;
    end $$;
    create trigger count_revision before update on route
      for each row execute function count_revision()
    """,
).ignorable()

// An older build would section a survey without its route's breaks, so it mustn't start.
pub const add_route_breaks = db.step(
  "add_route_breaks",
  "alter table route add column breaks_m bigint[] not null default '\{}'",
).block_rollback()

pub const add_route_min_difference = db.step(
  "add_route_min_difference",
  """
    alter table route add column min_difference numeric(8, 3) not null default 0
      check (min_difference between 0 and 10000)
    """,
).block_rollback()

// ## Rules

pub const breaks_are_apart = db_rules.always(
  "breaks_are_apart",
  "route",
  """
    not exists (
      select 1 from generate_series(2, cardinality(route.breaks_m)) as later
      where route.breaks_m[later] - route.breaks_m[later - 1] < route.min_section_m)
    """,
)
