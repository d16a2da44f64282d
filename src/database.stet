// The tables, and the order in which they and the database's own rules were made. To see what the
// database checks today, read rules_in_force.stet.
import server/db
import server/db_rules
import server/idempotency_sql
import ./dropped_rules as dropped
import ./rules_in_force as in_force

pub type Migrations {}

// At startup the server runs any of these that it hasn't run before. To change a table, add a step
// at the end, and never edit one that has run. They're grouped so that a test can start from an
// older database.
pub Migrations is db.Schema {
  steps = first_steps + delivery_steps + undo_steps + stray_steps
}

pub const first_steps: List<db.Step> = [
  // Another app has another id, so neither starts on the other's database. Only change it if you
  // copy this project to begin a new app.
  db.app_id("4d49caf1b254b646"),
  idempotency_sql.create_table,
  db.step(
    "create_account",
    """
      create table account (
        id bigserial primary key,
        name text not null,
        role text not null check (role in ('supplier', 'engineer', 'buyer', 'lead', 'admin')),
        token_hash bytea unique);
      insert into account (name, role) values ('admin', 'admin')
      """,
  ),
  db.step(
    "create_project",
    "create table project (id bigserial primary key, name text not null unique)",
  ),
  db.step(
    "create_revision",
    """
      create table revision (
        project_id bigint not null references project,
        number bigint not null check (number >= 1),
        note text not null,
        author_id bigint not null references account,
        created_at timestamptz not null default now(),
        primary key (project_id, number));
      create table revision_item (
        project_id bigint not null,
        revision bigint not null,
        part text not null,
        station text not null,
        quantity bigint not null check (quantity >= 1),
        primary key (project_id, revision, part, station),
        foreign key (project_id, revision) references revision)
      """,
  ),
  db.step(
    "create_line",
    """
      create table line (
        id bigserial primary key,
        project_id bigint not null references project,
        part text not null,
        supplier_id bigint not null references account,
        status text not null check (status in ('unsent', 'confirmed', 'shipped', 'received')),
        first_quantity bigint not null,
        quantity bigint not null check (quantity >= 0),
        unit_price numeric(10, 2) not null,
        confirmed_fee numeric(10, 2) not null,
        shipped_fee numeric(10, 2) not null,
        received_fee numeric(10, 2) not null,
        refused_cut boolean not null default false,
        refused_increase boolean not null default false);
      create index line_by_part on line (project_id, part);
      create index line_by_supplier on line (supplier_id, id)
      """,
  ),
  db.step(
    "create_line_change",
    """
      create table line_change (
        id bigserial primary key,
        project_id bigint not null references project,
        line_id bigint not null references line,
        kind text not null check (kind in ('increase', 'decrease', 'cancellation', 'return')),
        quantity bigint not null check (quantity >= 1),
        fee_per_unit numeric(10, 2) not null,
        status text not null default 'draft'
          check (status in ('draft', 'sent', 'accepted', 'refused', 'applied', 'withdrawn')));
      create index line_change_by_project on line_change (project_id, id);
      create index line_change_by_line on line_change (line_id, status)
      """,
  ),
  db.step(
    "add_change_deciders",
    """
      alter table line_change
        add column approved_by bigint references account,
        add column answered_by bigint references account,
        add constraint answer_has_author
          check ((status in ('accepted', 'refused')) = (answered_by is not null))
      """,
  ),
  db.step(
    "create_surplus_and_charge",
    """
      create table surplus (
        project_id bigint not null references project,
        line_id bigint not null references line,
        revision bigint,
        units bigint not null check (units >= 1),
        foreign key (project_id, revision) references revision);
      create index surplus_by_line on surplus (line_id);
      create index surplus_by_project on surplus (project_id);
      create table charge (
        project_id bigint not null references project,
        change_id bigint not null references line_change,
        revision bigint,
        units bigint not null check (units >= 1),
        foreign key (project_id, revision) references revision);
      create index charge_by_change on charge (change_id);
      create index charge_by_project on charge (project_id)
      """,
  ),
  dropped.quantity_follows_changes,
  in_force.change_starts_as_draft,
  in_force.change_is_decided_once,
  in_force.sent_line_stays_sent,
  in_force.fee_is_charged_once,
  in_force.line_only_moves_forward,
  in_force.line_keeps_its_terms,
  in_force.change_keeps_its_terms,
  in_force.charge_is_final,
  in_force.line_is_kept,
  in_force.change_is_kept,
  in_force.charge_is_kept,

  // A share's place among its line's, from the one that the line has held longest.
  db.step("add_surplus_place", "alter table surplus add column place bigint not null default 0"),

  // See blame.Cause. Surplus from before this step counts as older than every line.
  db.step(
    "add_surplus_latest_line",
    "alter table surplus add column latest_line bigint not null default 0",
  ),
]

pub const delivery_steps: List<db.Step> = [
  // The line that began this one's order. It's null in that line itself, which a buyer added.
  db.step(
    "add_line_first_line",
    "alter table line add column first_line_id bigint references line",
  ),
  in_force.line_keeps_its_order,

  // `line_id` is where the units went. It's `from_line_id` if that whole line was delivered.
  db.step(
    "create_delivery",
    """
      create table delivery (
        id bigserial primary key,
        project_id bigint not null references project,
        order_id bigint not null references line,
        from_line_id bigint not null references line,
        line_id bigint not null references line,
        status text not null check (status in ('shipped', 'received')),
        quantity bigint not null check (quantity >= 1),
        reference text,
        constraint delivery_is_recorded_once unique (order_id, reference, status));
      create index delivery_by_project on delivery (project_id, id);
      create index delivery_by_source on delivery (from_line_id);
      create unique index line_has_one_source on delivery (line_id) where line_id <> from_line_id
      """,
  ),
  dropped.quantity_follows_changes_and_deliveries,
  db_rules.drop("quantity_follows_changes"),
  in_force.delivery_matches_its_lines,
  dropped.later_line_was_delivered,
  dropped.delivery_is_final,
  in_force.delivery_is_kept,
]

pub const undo_steps: List<db.Step> = [
  // The status that the units had. It's null in a delivery that an earlier build saved.
  db.step(
    "add_delivery_from_status",
    """
      alter table delivery add column from_status text
        check (from_status in ('confirmed', 'shipped') and from_status <> status)
      """,
  ),

  // Where an undo put the units, which is `from_line_id` if they rejoined it. A row that has this
  // is no longer a delivery, and is kept to account for its lines' quantities.
  db.step(
    "add_delivery_undone_to",
    """
      alter table delivery
        add column undone_to_line_id bigint references line,
        drop constraint delivery_is_recorded_once;
      create unique index delivery_is_recorded_once on delivery (order_id, reference, status)
        where undone_to_line_id is null;
      create index delivery_by_target on delivery (line_id);
      create index undo_by_new_line on delivery (undone_to_line_id)
        where undone_to_line_id <> from_line_id
      """,
  ),

  // Until it has looked, Postgres takes that column to be seldom null, and reads every project's
  // deliveries to list a page of one's.
  db.step("analyze_delivery", "analyze delivery"),
  dropped.quantity_follows_its_history,
  in_force.later_line_has_one_origin,
  dropped.undo_matches_its_lines,
  in_force.delivery_starts_not_undone,
  in_force.delivery_is_only_undone_once,
  db_rules.drop("quantity_follows_changes_and_deliveries"),
  db_rules.drop("later_line_was_delivered"),
  db_rules.drop("delivery_is_final"),
]

const stray_steps: List<db.Step> = [
  // Strays are a shipment's units that its undo took from another line than its `line_id`, where
  // undoing a receipt had put them. That empties the line for good.
  db.step(
    "create_stray",
    """
      alter table delivery
        add column stray_units bigint not null default 0,
        add constraint strays_were_shipped check (stray_units = 0
          or stray_units <= quantity and status = 'shipped' and undone_to_line_id is not null);
      create table stray (
        line_id bigint primary key references line,
        project_id bigint not null references project,
        delivery_id bigint not null references delivery,
        quantity bigint not null check (quantity >= 1));
      create index stray_by_delivery on stray (delivery_id)
      """,
  ),
  in_force.quantity_follows_its_units,
  in_force.strays_add_up,
  in_force.stray_matches_its_line,
  in_force.stray_is_final,
  in_force.stray_is_kept,
  in_force.undo_matches_its_units,
  db_rules.drop("quantity_follows_its_history"),
  db_rules.drop("undo_matches_its_lines"),

  // The refusals that the units' line had. A delivery that an earlier build saved has none.
  db.step(
    "add_delivery_from_refusals",
    """
      alter table delivery
        add column from_refused_cut boolean not null default false,
        add column from_refused_increase boolean not null default false
      """,
  ),
  in_force.delivery_keeps_its_refusals,
]
