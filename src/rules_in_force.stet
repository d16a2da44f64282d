// The rules that the database checks before each commit, besides its tables' constraints. Each is a
// step in database.stet, so never edit one. To replace it, add another under a new name and a step
// that drops it, and move it to dropped_rules.stet.
import server/db
import server/db_rules

// ## Lines

// A line has what it started with, as altered by the changes that were accepted or applied. It
// loses what was delivered from it and hasn't come back, and what undos took from it: as the
// delivery's own line, and as strays.
pub const quantity_follows_its_units: db.Step = db_rules.always(
  "quantity_follows_its_units",
  "line",
  """
    quantity = first_quantity + (
      select coalesce(sum(case when kind = 'increase' then quantity else -quantity end), 0)
      from line_change where line_id = line.id and status in ('accepted', 'applied')
    ) - (
      select coalesce(sum(quantity), 0) from delivery
      where from_line_id = line.id and line_id <> from_line_id
        and coalesce(undone_to_line_id, 0) <> from_line_id
    ) - (
      select coalesce(sum(quantity - stray_units), 0)
      from delivery where line_id = line.id and undone_to_line_id is not null
    ) - (select coalesce(sum(quantity), 0) from stray where line_id = line.id)
    """,
)

// A line joins an order only by one delivery or one undo.
pub const later_line_has_one_origin: db.Step = db_rules.always(
  "later_line_has_one_origin",
  "line",
  """
    (select count(*) from delivery where line_id = line.id and line_id <> from_line_id) + (
      select count(*) from delivery
      where undone_to_line_id = line.id and undone_to_line_id <> from_line_id
    ) = case when first_line_id is null then 0 else 1 end
    """,
)

pub const line_only_moves_forward: db.Step = db_rules.on_update(
  "line_only_moves_forward",
  "line",
  """
    case old.status
      when 'unsent' then true
      when 'confirmed' then new.status in ('confirmed', 'shipped', 'received')
      when 'shipped' then new.status in ('shipped', 'received')
      else new.status = 'received'
    end
    """,
)

// The rule above came later, and covers this one.
pub const sent_line_stays_sent: db.Step = db_rules.on_update(
  "sent_line_stays_sent",
  "line",
  "old.status = 'unsent' or new.status <> 'unsent'",
)

// Other rules read these columns and rows, so rewriting one would be a way around them.
pub const line_keeps_its_terms: db.Step = db_rules.on_update(
  "line_keeps_its_terms",
  "line",
  """
    new.project_id = old.project_id and new.part = old.part
      and new.supplier_id = old.supplier_id and new.first_quantity = old.first_quantity
      and new.unit_price = old.unit_price and new.confirmed_fee = old.confirmed_fee
      and new.shipped_fee = old.shipped_fee and new.received_fee = old.received_fee
    """,
)

pub const line_keeps_its_order: db.Step = db_rules.on_update(
  "line_keeps_its_order",
  "line",
  "coalesce(new.first_line_id, 0) = coalesce(old.first_line_id, 0)",
)

pub const line_is_kept: db.Step = db_rules.on_delete("line_is_kept", "line", "false")

// ## Changes and their fees

// With the rule on quantities, these two keep a confirmed line's units on order until its supplier
// agrees.
pub const change_starts_as_draft: db.Step = db_rules.on_insert(
  "change_starts_as_draft",
  "line_change",
  """
    new.status = 'draft'
      or new.status = 'applied' and (select status from line where id = new.line_id) = 'unsent'
    """,
)

pub const change_is_decided_once: db.Step = db_rules.on_update(
  "change_is_decided_once",
  "line_change",
  """
    case new.status
      when 'withdrawn' then old.status in ('draft', 'sent')
      when 'sent' then old.status = 'draft'
      when 'applied' then
        old.status = 'draft' and (select status from line where id = new.line_id) = 'unsent'
      else
        old.status = 'sent'
          and new.answered_by = (select supplier_id from line where id = new.line_id)
    end
    """,
)

pub const fee_is_charged_once: db.Step = db_rules.always(
  "fee_is_charged_once",
  "line_change",
  """
    status = 'applied' or (select coalesce(sum(units), 0) from charge where change_id = line_change.id)
      = case when status = 'accepted' and kind <> 'increase' then quantity else 0 end
    """,
)

pub const change_keeps_its_terms: db.Step = db_rules.on_update(
  "change_keeps_its_terms",
  "line_change",
  """
    new.project_id = old.project_id and new.line_id = old.line_id and new.kind = old.kind
      and new.quantity = old.quantity and new.fee_per_unit = old.fee_per_unit
    """,
)

pub const change_is_kept: db.Step = db_rules.on_delete("change_is_kept", "line_change", "false")
pub const charge_is_final: db.Step = db_rules.on_update("charge_is_final", "charge", "false")
pub const charge_is_kept: db.Step = db_rules.on_delete("charge_is_kept", "charge", "false")

// ## Deliveries

// What a delivery takes from one line is just what another starts with, on the same terms.
pub const delivery_matches_its_lines: db.Step = db_rules.on_insert(
  "delivery_matches_its_lines",
  "delivery",
  """
    exists (
      select 1 from line source, line target
      where source.id = new.from_line_id and target.id = new.line_id
        and source.project_id = new.project_id and source.status <> 'unsent'
        and coalesce(source.first_line_id, source.id) = new.order_id
        and target.status = new.status and target.quantity = new.quantity
        and (target.id = source.id
          or target.first_line_id = new.order_id and target.first_quantity = new.quantity
            and target.project_id = source.project_id and target.part = source.part
            and target.supplier_id = source.supplier_id and target.unit_price = source.unit_price
            and target.confirmed_fee = source.confirmed_fee
            and target.shipped_fee = source.shipped_fee
            and target.received_fee = source.received_fee))
    """,
)

pub const delivery_starts_not_undone: db.Step =
  db_rules.on_insert("delivery_starts_not_undone", "delivery", "new.undone_to_line_id is null")

// A delivery's only edit is to be undone.
pub const delivery_is_only_undone_once: db.Step = db_rules.on_update(
  "delivery_is_only_undone_once",
  "delivery",
  """
    old.undone_to_line_id is null and new.id = old.id and new.project_id = old.project_id
      and new.order_id = old.order_id and new.from_line_id = old.from_line_id
      and new.line_id = old.line_id and new.from_status = old.from_status
      and new.status = old.status and new.quantity = old.quantity
      and coalesce(new.reference, '') = coalesce(old.reference, '')
    """,
)

pub const delivery_keeps_its_refusals: db.Step = db_rules.on_update(
  "delivery_keeps_its_refusals",
  "delivery",
  """
    new.from_refused_cut = old.from_refused_cut
      and new.from_refused_increase = old.from_refused_increase
    """,
)

pub const delivery_is_kept: db.Step = db_rules.on_delete("delivery_is_kept", "delivery", "false")

// ## Undos

// The units go back to the status that they had, on the line that they left or on a new one that
// starts with just them, on the same terms.
pub const undo_matches_its_units: db.Step = db_rules.on_update(
  "undo_matches_its_units",
  "delivery",
  """
    exists (
      select 1 from line source, line target
      where source.id = new.line_id and target.id = new.undone_to_line_id
        and (source.status = new.status or new.stray_units = new.quantity)
        and target.status = new.from_status
        and (target.id = new.from_line_id
          or target.first_line_id = new.order_id and target.first_quantity = new.quantity
            and target.project_id = source.project_id and target.part = source.part
            and target.supplier_id = source.supplier_id and target.unit_price = source.unit_price
            and target.confirmed_fee = source.confirmed_fee
            and target.shipped_fee = source.shipped_fee
            and target.received_fee = source.received_fee))
    """,
)

// Those that an undo takes from other lines are all accounted for, and come from its own order.
pub const strays_add_up: db.Step = db_rules.always(
  "strays_add_up",
  "delivery",
  "stray_units = (select coalesce(sum(quantity), 0) from stray where delivery_id = delivery.id)",
)

pub const stray_matches_its_line: db.Step = db_rules.on_insert(
  "stray_matches_its_line",
  "stray",
  """
    exists (
      select 1 from delivery, line
      where delivery.id = new.delivery_id and line.id = new.line_id
        and line.project_id = new.project_id and line.first_line_id = delivery.order_id
        and line.status = delivery.status)
    """,
)

pub const stray_is_final: db.Step = db_rules.on_update("stray_is_final", "stray", "false")
pub const stray_is_kept: db.Step = db_rules.on_delete("stray_is_kept", "stray", "false")
