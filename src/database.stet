// The tables, and the rules that the database itself keeps.
import server/db
import server/db_rules
import server/idempotency_sql

pub type Migrations {}

// At startup the server runs any of these that it hasn't run before. To change a table, add a step
// at the end, and never edit one that has run.
pub Migrations is db.Schema {
  steps = [
    // Another app has another id, so neither starts on the other's database. Only change it if you
    // copy this project to begin a new app.
    db.app_id("4d49caf1b254b646"),
    idempotency_sql.create_table,
    db.step(
      "create_account",
      """
        create table account (
          id bigserial primary key,
          name text not null,
          role text not null check (role in ('supplier', 'engineer', 'buyer', 'lead', 'admin')),
          token_hash bytea unique);
        insert into account (name, role) values ('admin', 'admin')
        """,
    ),
    db.step(
      "create_project",
      "create table project (id bigserial primary key, name text not null unique)",
    ),
    db.step(
      "create_revision",
      """
        create table revision (
          project_id bigint not null references project,
          number bigint not null check (number >= 1),
          note text not null,
          author_id bigint not null references account,
          created_at timestamptz not null default now(),
          primary key (project_id, number));
        create table revision_item (
          project_id bigint not null,
          revision bigint not null,
          part text not null,
          station text not null,
          quantity bigint not null check (quantity >= 1),
          primary key (project_id, revision, part, station),
          foreign key (project_id, revision) references revision)
        """,
    ),
    db.step(
      "create_line",
      """
        create table line (
          id bigserial primary key,
          project_id bigint not null references project,
          part text not null,
          supplier_id bigint not null references account,
          status text not null check (status in ('unsent', 'confirmed', 'shipped', 'received')),
          first_quantity bigint not null,
          quantity bigint not null check (quantity >= 0),
          unit_price numeric(10, 2) not null,
          confirmed_fee numeric(10, 2) not null,
          shipped_fee numeric(10, 2) not null,
          received_fee numeric(10, 2) not null,
          refused_cut boolean not null default false,
          refused_increase boolean not null default false);
        create index line_by_part on line (project_id, part);
        create index line_by_supplier on line (supplier_id, id)
        """,
    ),
    db.step(
      "create_line_change",
      """
        create table line_change (
          id bigserial primary key,
          project_id bigint not null references project,
          line_id bigint not null references line,
          kind text not null check (kind in ('increase', 'decrease', 'cancellation', 'return')),
          quantity bigint not null check (quantity >= 1),
          fee_per_unit numeric(10, 2) not null,
          status text not null default 'draft'
            check (status in ('draft', 'sent', 'accepted', 'refused', 'applied', 'withdrawn')));
        create index line_change_by_project on line_change (project_id, id);
        create index line_change_by_line on line_change (line_id, status)
        """,
    ),
    db.step(
      "add_change_deciders",
      """
        alter table line_change
          add column approved_by bigint references account,
          add column answered_by bigint references account,
          add constraint answer_has_author
            check ((status in ('accepted', 'refused')) = (answered_by is not null))
        """,
    ),
    db.step(
      "create_surplus_and_charge",
      """
        create table surplus (
          project_id bigint not null references project,
          line_id bigint not null references line,
          revision bigint,
          units bigint not null check (units >= 1),
          foreign key (project_id, revision) references revision);
        create index surplus_by_line on surplus (line_id);
        create index surplus_by_project on surplus (project_id);
        create table charge (
          project_id bigint not null references project,
          change_id bigint not null references line_change,
          revision bigint,
          units bigint not null check (units >= 1),
          foreign key (project_id, revision) references revision);
        create index charge_by_change on charge (change_id);
        create index charge_by_project on charge (project_id)
        """,
    ),
    // Together, these keep a confirmed line's units on order until its supplier agrees.
    db_rules.always(
      "quantity_follows_changes",
      "line",
      """
        quantity = first_quantity + (
          select coalesce(sum(case when kind = 'increase' then quantity else -quantity end), 0)
          from line_change where line_id = line.id and status in ('accepted', 'applied'))
        """,
    ),
    db_rules.on_insert(
      "change_starts_as_draft",
      "line_change",
      """
        new.status = 'draft'
          or new.status = 'applied' and (select status from line where id = new.line_id) = 'unsent'
        """,
    ),
    db_rules.on_update(
      "change_is_decided_once",
      "line_change",
      """
        case new.status
          when 'withdrawn' then old.status in ('draft', 'sent')
          when 'sent' then old.status = 'draft'
          when 'applied' then
            old.status = 'draft' and (select status from line where id = new.line_id) = 'unsent'
          else
            old.status = 'sent'
              and new.answered_by = (select supplier_id from line where id = new.line_id)
        end
        """,
    ),
    db_rules.on_update(
      "sent_line_stays_sent",
      "line",
      "old.status = 'unsent' or new.status <> 'unsent'",
    ),

    db_rules.always(
      "fee_is_charged_once",
      "line_change",
      """
        status = 'applied' or (select coalesce(sum(units), 0) from charge where change_id = line_change.id)
          = case when status = 'accepted' and kind <> 'increase' then quantity else 0 end
        """,
    ),

    db_rules.on_update(
      "line_only_moves_forward",
      "line",
      """
        case old.status
          when 'unsent' then true
          when 'confirmed' then new.status in ('confirmed', 'shipped', 'received')
          when 'shipped' then new.status in ('shipped', 'received')
          else new.status = 'received'
        end
        """,
    ),

    // The rules above read these columns and rows, so rewriting one would be a way around them.
    db_rules.on_update(
      "line_keeps_its_terms",
      "line",
      """
        new.project_id = old.project_id and new.part = old.part
          and new.supplier_id = old.supplier_id and new.first_quantity = old.first_quantity
          and new.unit_price = old.unit_price and new.confirmed_fee = old.confirmed_fee
          and new.shipped_fee = old.shipped_fee and new.received_fee = old.received_fee
        """,
    ),
    db_rules.on_update(
      "change_keeps_its_terms",
      "line_change",
      """
        new.project_id = old.project_id and new.line_id = old.line_id and new.kind = old.kind
          and new.quantity = old.quantity and new.fee_per_unit = old.fee_per_unit
        """,
    ),
    db_rules.on_update("charge_is_final", "charge", "false"),
    db_rules.on_delete("line_is_kept", "line", "false"),
    db_rules.on_delete("change_is_kept", "line_change", "false"),
    db_rules.on_delete("charge_is_kept", "charge", "false"),

    // A share's place among its line's, from the one that the line has held longest.
    db.step("add_surplus_place", "alter table surplus add column place bigint not null default 0"),

    // See blame.Cause. Surplus from before this step counts as older than every line.
    db.step(
      "add_surplus_latest_line",
      "alter table surplus add column latest_line bigint not null default 0",
    ),

    // The line that began this one's order. It's null in that line itself, which a buyer added.
    db.step(
      "add_line_first_line",
      "alter table line add column first_line_id bigint references line",
    ),
    db_rules.on_update(
      "line_keeps_its_order",
      "line",
      "coalesce(new.first_line_id, 0) = coalesce(old.first_line_id, 0)",
    ),

    // `line_id` is where the units went. It's `from_line_id` if that whole line was delivered.
    db.step(
      "create_delivery",
      """
        create table delivery (
          id bigserial primary key,
          project_id bigint not null references project,
          order_id bigint not null references line,
          from_line_id bigint not null references line,
          line_id bigint not null references line,
          status text not null check (status in ('shipped', 'received')),
          quantity bigint not null check (quantity >= 1),
          reference text,
          constraint delivery_is_recorded_once unique (order_id, reference, status));
        create index delivery_by_project on delivery (project_id, id);
        create index delivery_by_source on delivery (from_line_id);
        create unique index line_has_one_source on delivery (line_id) where line_id <> from_line_id
        """,
    ),

    // Together, these keep an order's units in it. What a delivery takes from one line is just what
    // another starts with, on the same terms, and a line joins an order in no other way.
    db_rules.always(
      "quantity_follows_changes_and_deliveries",
      "line",
      """
        quantity = first_quantity + (
          select coalesce(sum(case when kind = 'increase' then quantity else -quantity end), 0)
          from line_change where line_id = line.id and status in ('accepted', 'applied')
        ) - (
          select coalesce(sum(quantity), 0)
          from delivery where from_line_id = line.id and line_id <> from_line_id)
        """,
    ),
    db_rules.drop("quantity_follows_changes"),
    db_rules.on_insert(
      "delivery_matches_its_lines",
      "delivery",
      """
        exists (
          select 1 from line source, line target
          where source.id = new.from_line_id and target.id = new.line_id
            and source.project_id = new.project_id and source.status <> 'unsent'
            and coalesce(source.first_line_id, source.id) = new.order_id
            and target.status = new.status and target.quantity = new.quantity
            and (target.id = source.id
              or target.first_line_id = new.order_id and target.first_quantity = new.quantity
                and target.project_id = source.project_id and target.part = source.part
                and target.supplier_id = source.supplier_id and target.unit_price = source.unit_price
                and target.confirmed_fee = source.confirmed_fee
                and target.shipped_fee = source.shipped_fee
                and target.received_fee = source.received_fee))
        """,
    ),
    db_rules.on_insert(
      "later_line_was_delivered",
      "line",
      """
        new.first_line_id is null
          or exists (select 1 from delivery where line_id = new.id and line_id <> from_line_id)
        """,
    ),
    db_rules.on_update("delivery_is_final", "delivery", "false"),
    db_rules.on_delete("delivery_is_kept", "delivery", "false"),

    // The status that the units had. It's null in a delivery that an earlier build saved.
    db.step(
      "add_delivery_from_status",
      """
        alter table delivery add column from_status text
          check (from_status in ('confirmed', 'shipped') and from_status <> status)
        """,
    ),

    // Where an undo put the units, which is `from_line_id` if they rejoined it. A row that has this
    // is no longer a delivery, and is kept to account for its lines' quantities.
    db.step(
      "add_delivery_undone_to",
      """
        alter table delivery
          add column undone_to_line_id bigint references line,
          drop constraint delivery_is_recorded_once;
        create unique index delivery_is_recorded_once on delivery (order_id, reference, status)
          where undone_to_line_id is null;
        create index delivery_by_target on delivery (line_id);
        create index undo_by_new_line on delivery (undone_to_line_id)
          where undone_to_line_id <> from_line_id
        """,
    ),

    // Until it has looked, Postgres takes that column to be seldom null, and reads every project's
    // deliveries to list a page of one's.
    db.step("analyze_delivery", "analyze delivery"),

    // Together, these keep an order's units in it through an undo as well. What that takes from the
    // delivery's line is just what the line that they left gets back, or what a new one starts
    // with.
    db_rules.always(
      "quantity_follows_its_history",
      "line",
      """
        quantity = first_quantity + (
          select coalesce(sum(case when kind = 'increase' then quantity else -quantity end), 0)
          from line_change where line_id = line.id and status in ('accepted', 'applied')
        ) - (
          select coalesce(sum(quantity), 0) from delivery
          where from_line_id = line.id and line_id <> from_line_id
            and coalesce(undone_to_line_id, 0) <> from_line_id
        ) - (
          select coalesce(sum(quantity), 0)
          from delivery where line_id = line.id and undone_to_line_id is not null)
        """,
    ),
    db_rules.always(
      "later_line_has_one_origin",
      "line",
      """
        (select count(*) from delivery where line_id = line.id and line_id <> from_line_id) + (
          select count(*) from delivery
          where undone_to_line_id = line.id and undone_to_line_id <> from_line_id
        ) = case when first_line_id is null then 0 else 1 end
        """,
    ),
    db_rules.on_update(
      "undo_matches_its_lines",
      "delivery",
      """
        exists (
          select 1 from line source, line target
          where source.id = new.line_id and target.id = new.undone_to_line_id
            and source.status = new.status and target.status = new.from_status
            and (target.id = new.from_line_id
              or target.first_line_id = new.order_id and target.first_quantity = new.quantity
                and target.project_id = source.project_id and target.part = source.part
                and target.supplier_id = source.supplier_id and target.unit_price = source.unit_price
                and target.confirmed_fee = source.confirmed_fee
                and target.shipped_fee = source.shipped_fee
                and target.received_fee = source.received_fee))
        """,
    ),
    db_rules.on_insert("delivery_starts_not_undone", "delivery", "new.undone_to_line_id is null"),
    db_rules.on_update(
      "delivery_is_only_undone_once",
      "delivery",
      """
        old.undone_to_line_id is null and new.id = old.id and new.project_id = old.project_id
          and new.order_id = old.order_id and new.from_line_id = old.from_line_id
          and new.line_id = old.line_id and new.from_status = old.from_status
          and new.status = old.status and new.quantity = old.quantity
          and coalesce(new.reference, '') = coalesce(old.reference, '')
        """,
    ),
    db_rules.drop("quantity_follows_changes_and_deliveries"),
    db_rules.drop("later_line_was_delivered"),
    db_rules.drop("delivery_is_final"),

    // Strays are a shipment's units that its undo took from another line than its `line_id`, where
    // undoing a receipt had put them. That empties the line for good.
    db.step(
      "create_stray",
      """
        alter table delivery
          add column stray_units bigint not null default 0,
          add constraint strays_were_shipped check (stray_units = 0
            or stray_units <= quantity and status = 'shipped' and undone_to_line_id is not null);
        create table stray (
          line_id bigint primary key references line,
          project_id bigint not null references project,
          delivery_id bigint not null references delivery,
          quantity bigint not null check (quantity >= 1));
        create index stray_by_delivery on stray (delivery_id)
        """,
    ),

    // Together, these keep an order's units in it when an undo takes them from several lines.
    db_rules.always(
      "quantity_follows_its_units",
      "line",
      """
        quantity = first_quantity + (
          select coalesce(sum(case when kind = 'increase' then quantity else -quantity end), 0)
          from line_change where line_id = line.id and status in ('accepted', 'applied')
        ) - (
          select coalesce(sum(quantity), 0) from delivery
          where from_line_id = line.id and line_id <> from_line_id
            and coalesce(undone_to_line_id, 0) <> from_line_id
        ) - (
          select coalesce(sum(quantity - stray_units), 0)
          from delivery where line_id = line.id and undone_to_line_id is not null
        ) - (select coalesce(sum(quantity), 0) from stray where line_id = line.id)
        """,
    ),
    db_rules.always(
      "strays_add_up",
      "delivery",
      "stray_units = (select coalesce(sum(quantity), 0) from stray where delivery_id = delivery.id)",
    ),
    db_rules.on_insert(
      "stray_matches_its_line",
      "stray",
      """
        exists (
          select 1 from delivery, line
          where delivery.id = new.delivery_id and line.id = new.line_id
            and line.project_id = new.project_id and line.first_line_id = delivery.order_id
            and line.status = delivery.status)
        """,
    ),
    db_rules.on_update("stray_is_final", "stray", "false"),
    db_rules.on_delete("stray_is_kept", "stray", "false"),
    db_rules.on_update(
      "undo_matches_its_units",
      "delivery",
      """
        exists (
          select 1 from line source, line target
          where source.id = new.line_id and target.id = new.undone_to_line_id
            and (source.status = new.status or new.stray_units = new.quantity)
            and target.status = new.from_status
            and (target.id = new.from_line_id
              or target.first_line_id = new.order_id and target.first_quantity = new.quantity
                and target.project_id = source.project_id and target.part = source.part
                and target.supplier_id = source.supplier_id and target.unit_price = source.unit_price
                and target.confirmed_fee = source.confirmed_fee
                and target.shipped_fee = source.shipped_fee
                and target.received_fee = source.received_fee))
        """,
    ),
    db_rules.drop("quantity_follows_its_history"),
    db_rules.drop("undo_matches_its_lines"),

    // The refusals that the units' line had. A delivery that an earlier build saved has none.
    db.step(
      "add_delivery_from_refusals",
      """
        alter table delivery
          add column from_refused_cut boolean not null default false,
          add column from_refused_increase boolean not null default false
        """,
    ),
    db_rules.on_update(
      "delivery_keeps_its_refusals",
      "delivery",
      """
        new.from_refused_cut = old.from_refused_cut
          and new.from_refused_increase = old.from_refused_increase
        """,
    ),
  ]
}
