// The database checks none of these any more. They're kept only because they're steps that have
// run, so never edit one. What replaced each is in rules_in_force.stet.
import server/db
import server/db_rules

// The three versions before `quantity_follows_its_units`. This one knew nothing of deliveries.
pub const quantity_follows_changes: db.Step = db_rules.always(
  "quantity_follows_changes",
  "line",
  """
    quantity = first_quantity + (
      select coalesce(sum(case when kind = 'increase' then quantity else -quantity end), 0)
      from line_change where line_id = line.id and status in ('accepted', 'applied'))
    """,
)

// This one knew nothing of undos.
pub const quantity_follows_changes_and_deliveries: db.Step = db_rules.always(
  "quantity_follows_changes_and_deliveries",
  "line",
  """
    quantity = first_quantity + (
      select coalesce(sum(case when kind = 'increase' then quantity else -quantity end), 0)
      from line_change where line_id = line.id and status in ('accepted', 'applied')
    ) - (
      select coalesce(sum(quantity), 0)
      from delivery where from_line_id = line.id and line_id <> from_line_id)
    """,
)

// This one knew nothing of strays.
pub const quantity_follows_its_history: db.Step = db_rules.always(
  "quantity_follows_its_history",
  "line",
  """
    quantity = first_quantity + (
      select coalesce(sum(case when kind = 'increase' then quantity else -quantity end), 0)
      from line_change where line_id = line.id and status in ('accepted', 'applied')
    ) - (
      select coalesce(sum(quantity), 0) from delivery
      where from_line_id = line.id and line_id <> from_line_id
        and coalesce(undone_to_line_id, 0) <> from_line_id
    ) - (
      select coalesce(sum(quantity), 0)
      from delivery where line_id = line.id and undone_to_line_id is not null)
    """,
)

// Replaced by `later_line_has_one_origin`, since an undo can start a line too.
pub const later_line_was_delivered: db.Step = db_rules.on_insert(
  "later_line_was_delivered",
  "line",
  """
    new.first_line_id is null
      or exists (select 1 from delivery where line_id = new.id and line_id <> from_line_id)
    """,
)

// Replaced by `delivery_is_only_undone_once`.
pub const delivery_is_final: db.Step = db_rules.on_update("delivery_is_final", "delivery", "false")

// Replaced by `undo_matches_its_units`, which allows for strays.
pub const undo_matches_its_lines: db.Step = db_rules.on_update(
  "undo_matches_its_lines",
  "delivery",
  """
    exists (
      select 1 from line source, line target
      where source.id = new.line_id and target.id = new.undone_to_line_id
        and source.status = new.status and target.status = new.from_status
        and (target.id = new.from_line_id
          or target.first_line_id = new.order_id and target.first_quantity = new.quantity
            and target.project_id = source.project_id and target.part = source.part
            and target.supplier_id = source.supplier_id and target.unit_price = source.unit_price
            and target.confirmed_fee = source.confirmed_fee
            and target.shipped_fee = source.shipped_fee
            and target.received_fee = source.received_fee))
    """,
)
