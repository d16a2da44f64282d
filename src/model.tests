// A plain model of two projects, written from the spec and NOTES.md, and a random walk that checks
// the real server against it. It looks at one unit at a time, and calls none of the server's rules.
// After each step it works out every part afresh, so it notices one that wasn't redrafted.
import json { Json }
import random
import ./clients { Account, Cell, Order, new_cell }
import ./coverage { Coverage }
import ./values { Money }

const statuses: [Str] = ["unsent", "confirmed", "shipped", "received"]
const cut_kinds: [Str] = ["decrease", "cancellation", "return", "return"]
const parts: [Str] = ["arm", "cam"]

// Stands for a buyer's overordering, where a revision's number would be.
const nobody = 0

// Who is to blame for a surplus unit, and how many lines and revisions the project had by then.
data Blame { revision: Int, time: Int }

data Purchase {
  id: Int,
  order: Int,  // The id of its order's first line.
  part: Text,
  supplier: Int,  // Its position among the suppliers.
  ordered_at: Int,
  stage: Int,
  units: Int,
  price: Int,
  fees: [Int; 4],         // One for each status.
  shipment: Int? = none,  // The delivery that shipped its units.
  refused_cut: Bool = false,
  refused_increase: Bool = false,
  blamed: List<Blame> = [],  // One for each surplus unit.
  increase: Int = 0,
  sent: List<Int> = [],  // The ids of the changes that its supplier has been sent.
}

fn Purchase.fee(self) -> Int { @fees[@stage] }
fn Purchase.is_stuck(self) -> Bool { @refused_cut or @fee() > @price }

fn Purchase.loss(self) -> Int {
  if @is_stuck() { @price } else { @fee() }
}

data Need { station: Text, part: Text, units: Int }

data Change is Json {
  id: Int,
  line_id: Int,
  kind: Text,
  quantity: Int,
  fee_per_unit: Money,
  status: Text,
}

data Delivery is Json {
  id: Int,
  order_id: Int,
  from_line_id: Int,
  line_id: Int,
  status: Text,
  quantity: Int,
  reference: Text?,
}

data Project {
  cell: Cell,
  revisions: Int = 0,
  needs: List<Need> = [],
  purchases: List<Purchase> = [],
  deliveries: List<Delivery> = [],
  line_before: Map<Int, Purchase> = Map(),  // By delivery.
  paid: Map<Int, Int> = Map(),              // By revision.
  open: List<Change> = [],                  // As the server last listed them.
}

fn Project.time(self) -> Int { @purchases.size + @revisions }

fn dollars(amount: Int) -> Money { Money.units(amount * 100) }

// A walk is only as good as the states that it reaches, so a long one is expected to take all
// these.
pub const kinds_of_step: List<Text> = [
  "revision",
  "move",
  "order",
  "advance",
  "delivered part",
  "delivered all",
  "refused delivery",
  "undone onto its line",
  "undone onto a new line",
  "refused undo",
  "discard",
  "cleared refusal",
  "sent",
  "applied decrease",
  "applied increase",
  "accepted cancellation",
  "accepted return",
  "accepted increase",
  "refused cancellation",
  "refused return",
  "refused increase",
]

// The kind of each step that was taken, and the fees that were paid.
pub data Walked { kinds: List<Text>, fees: Int }

// Only a walk that's mostly deliveries and undos is expected to take these.
pub const rare_kinds_of_step: List<Text> = ["undone from another line", "undone from several lines"]

pub fn walk(seed: u64, steps: Int, is_mostly_deliveries: Bool = false) -> Walked {
  var rng = random.new(seed), taken = List<Text>()
  var projects = [Project { cell: new_cell() }, Project { cell: new_cell("Paint cell") }]
  suppliers = projects.map(project => project.cell.supplier)
  while taken.size < steps {
    // One project is busier, so that it reaches deeper states.
    edit project = projects[if rng.below(4) == 0 { 1 } else { 0 }]
    (revisions_before, open_before) = (project.revisions, copy project.open)
    step: Text? = match rng.below(if is_mostly_deliveries { 90 } else { 37 }) {
      0..=3 => project.revise(edit rng)
      4 => project.swap_stations()
      5..=7 => project.order(suppliers, edit rng)
      8 | 9 => project.advance(edit rng)
      10 | 11 => project.discard(edit rng)
      12 | 13 => project.forget_refusals(edit rng)
      32..=34 => project.deliver(edit rng)
      35 | 36 => project.undo(copy project.deliveries, edit rng)
      37..=59 => project.deliver_newest(edit rng)
      60..=89 => project.undo(copy project.deliveries.last_items(2), edit rng)
      else => project.move_a_change_on(suppliers, edit rng)
    }

    kind = step else continue
    taken.push(kind)
    revision = if project.revisions > revisions_before { project.revisions } else { nobody }
    for part in parts {
      project.settle(part, Blame { revision, time: project.time() })
    }

    if kind.starts_with("delivered") or kind.starts_with("undone") {
      project.compare_deliveries()
      project.compare_sent(open_before)
    }

    for edit each_project in projects { each_project.compare() }
    purchases = projects.flat_map(each => each.purchases).sorted_by(each => each.id)
    for at, supplier in suppliers {
      compare_supplier(supplier, purchases.filter(each => each.supplier == at))
    }
  }

  Walked { kinds: taken, fees: projects.sum(project => project.paid.values().sum()) }
}

// ## Steps
// Each returns its kind, or none if there was nothing to do it to.

fn Project.revise(edit self, edit rng: random.Rng) -> Text {
  for part in parts {
    if rng.below(3) == 0 { continue }
    @needs.retain(need => need.part != part)
    if rng.below(10) == 0 { continue }

    // Staying near what's on order keeps both shortages and surpluses common.
    half = @purchases_of(part).sum(each => each.units) / 2
    for station in ["A", "B"] {
      @needs.push(Need { station, part, units: half - 4 + rng.below(10) })
    }
  }

  @needs.retain(need => need.units > 0)
  @send_list()
  "revision"
}

fn Project.swap_stations(edit self) -> Text {
  for edit need in @needs {
    need.station = if need.station == "A" { "B" } else { "A" }
  }

  @send_list()
  expect @open_changes() == @open
  "move"
}

fn Project.send_list(edit self) {
  items = @needs.map(need => (need.station[..], need.part[..], need.units))
  expect @cell.revise_from(@revisions, items).status() == 201
  @revisions += 1
}

fn Project.order(edit self, suppliers: [Account], edit rng: random.Rng) -> Text {
  (part, supplier) = (parts[rng.below(parts.size)], rng.below(suppliers.size))
  stage = [0, 0, 0, 1, 1, 1, 2, 3][rng.below(8)]
  (units, price) = (rng.below(8) + 1, rng.below(3) + 4)
  fees = [0, rng.below(4), rng.below(6), rng.below(8)]
  order = Order {
    part,
    supplier_id: suppliers[supplier].id,
    status: statuses[stage],
    quantity: units,
    unit_price: dollars(price),
    confirmed_fee: dollars(fees[1]),
    shipped_fee: dollars(fees[2]),
    received_fee: dollars(fees[3]),
  }

  id = @cell.post_order(order).int_at("id")
  @purchases.push(Purchase {
    id,
    order: id,
    part,
    supplier,
    ordered_at: @time() + 1,
    stage,
    units,
    price,
    fees,
  })

  "order"
}

fn Project.choose(self, edit rng: random.Rng, fits: fn(Purchase) -> Bool) -> Int? {
  rng.choice(@purchases.filter(fits).map(each => each.id))
}

fn Project.purchase(self, id: Int) -> edit Purchase {
  @purchases.first_where(each => each.id == id) else panic("the project has no line {id}")
}

fn Project.advance(edit self, edit rng: random.Rng) -> Text? {
  id = try @choose(edit rng, each => each.stage < 3 and each.units > 0)
  edit purchase = @purchase(id)
  purchase.stage += 1
  (purchase.refused_cut, purchase.refused_increase) = (false, false)
  status = statuses[purchase.stage]
  expect @cell.advance(id, status).status() == 200
  "advance"
}

fn Project.deliver(edit self, edit rng: random.Rng) -> Text? {
  // Most are of units that can be delivered, and leave some behind to be cut or increased.
  is_careless = rng.below(5) == 0
  id = try @choose(edit rng, each => is_careless or (each.stage is 1 | 2 and each.units > 1))
  source = copy @purchase(id)
  stage = max(2 + rng.below(2), if is_careless { 0 } else { source.stage + 1 })
  units = 1 + rng.below(if is_careless { source.units + 2 } else { source.units })
  reference: Text? = if rng.below(2) == 0 { "DN-{rng.below(2)}" } else { none }
  @send_delivery(source, stage, units, reference)
}

// Moves half or all of the newest line that can be delivered on by one status.
fn Project.deliver_newest(edit self, edit rng: random.Rng) -> Text? {
  source = copy try @purchases.last_where(each => each.stage is 1 | 2 and each.units > 0)
  @send_delivery(source, source.stage + 1, source.units.ceil_div(1 + rng.below(2)), none)
}

fn Project.send_delivery(
  edit self,
  source: Purchase,
  stage: Int,
  units: Int,
  reference: Text?,
) -> Text {
  (id, status) = (source.id, statuses[stage])
  reply = @cell.deliver(id, status, units, reference)

  is_repeat = reference is not none and @deliveries.any(each => {
    (each.order_id, each.reference, each.status[..]) == (source.order, reference, status)
  })

  for (applies, code) in [
    (is_repeat, "already_recorded"),
    (source.stage == 0, "not_confirmed"),
    (source.stage >= stage, "goes_backward"),
    (source.units < units, "too_many_units"),
  ] {
    if not applies { continue }
    expect reply.status() == 409 and reply.text_at("code") == code
    return "refused delivery"
  }

  is_all = units == source.units
  line_id = if is_all { id } else { reply.int_at("line_id") }
  shipment = if status == "shipped" { some(reply.int_at("id")) } else { source.shipment }
  arrived = Purchase {
    ..source,
    stage,
    units,
    shipment,
    refused_cut: false,
    refused_increase: false,
  }

  if is_all {
    @purchase(id) = arrived
  } else {
    @purchase(id).units -= units
    ordered_at = @time() + 1
    @purchases.push(Purchase { ..arrived, id: line_id, ordered_at, blamed: [], sent: [] })
  }

  @line_before[reply.int_at("id")] = source
  @deliveries.push(Delivery {
    id: reply.int_at("id"),
    order_id: source.order,
    from_line_id: id,
    line_id,
    status,
    quantity: units,
    reference,
  })

  if is_all { "delivered all" } else { "delivered part" }
}

fn Project.undo(edit self, among: [Delivery], edit rng: random.Rng) -> Text? {
  delivery = try rng.choice(among)
  (reached, units) = (copy @purchase(delivery.line_id), delivery.quantity)
  is_shipment = delivery.status == "shipped"
  holders = @purchases.filter(each => {
    is_its_own = if is_shipment {
      each.shipment == some(delivery.id)
    } else {
      each.id == reached.id
    }

    is_its_own and statuses[each.stage] == delivery.status and each.units > 0
  })

  reply = @cell.undo(delivery.id)
  if holders.sum(each => each.units) < units {
    expect reply.status() == 409 and reply.text_at("code") == "units_moved_on"
    return "refused undo"
  }

  before = copy @line_before.get(delivery.id) else panic("it's kept with each delivery")
  stage = before.stage
  expect reply.text_at("status") == statuses[stage] and reply.int_at("quantity") == units
  @deliveries.retain(each => each.id != delivery.id)
  for each in holders { @purchase(each.id).units = 0 }

  // No line here comes near 100,000 units, so there's always room.
  rejoins = @purchase(delivery.from_line_id).stage == stage
  if rejoins {
    expect reply.int_at("line_id") == delivery.from_line_id
    @purchase(delivery.from_line_id).units += units
  } else {
    @purchases.push(Purchase {
      id: reply.int_at("line_id"),
      order: reached.order,
      part: reached.part,
      supplier: reached.supplier,
      ordered_at: @time() + 1,
      stage,
      units,
      price: reached.price,
      fees: reached.fees,
      shipment: before.shipment,
      refused_cut: before.refused_cut,
      refused_increase: before.refused_increase,
    })
  }

  if holders.size > 1 { return "undone from several lines" }
  if holders[0].id != reached.id { return "undone from another line" }
  if rejoins { "undone onto its line" } else { "undone onto a new line" }
}

fn Project.discard(edit self, edit rng: random.Rng) -> Text? {
  id = try @choose(edit rng, each => each.stage == 0 and each.units > 0)
  discarded = copy @purchase(id)
  for _ in 0..discarded.units {
    // Each unit takes back the oldest surplus that came with its line or after it.
    since = @purchases_of(discarded.part).flat_map(each => {
      each.blamed
        .filter(blame => blame.time >= discarded.ordered_at)
        .map(blame => (blame.time, each.id != id, each.id))
    })

    (time, _, holder) = since.min() else break
    edit blamed = @purchase(holder).blamed
    _ = blamed.remove(
      blamed.find_where(blame => blame.time == time) else panic("it was just found")
    )
  }

  @purchase(id).units = 0
  expect @cell.discard(id).status() == 200
  "discard"
}

fn Project.forget_refusals(edit self, edit rng: random.Rng) -> Text? {
  id = try @choose(edit rng, each => each.refused_cut or each.refused_increase)
  edit purchase = @purchase(id)
  (purchase.refused_cut, purchase.refused_increase) = (false, false)
  expect @cell.forget_refusals(id).status() == 200
  "cleared refusal"
}

fn Project.move_a_change_on(edit self, suppliers: [Account], edit rng: random.Rng) -> Text? {
  change = copy try rng.choice(@open)
  at = @purchase(change.line_id).supplier
  (supplier, rival) = (suppliers[at], suppliers[1 - at])
  either_answer = ["accept", "refuse"][change.id % 2]
  expect rival.answer(change.id, either_answer).status() == 404
  if change.status == "draft" {
    expect supplier.answer(change.id, either_answer).status() == 404
    expect @cell.approve(change.id).status() == 200
    if @purchase(change.line_id).stage > 0 {
      @purchase(change.line_id).sent.push(change.id)
      return "sent"
    }

    @carry_out(change)
    return "applied {change.kind}"
  }

  if rng.below(5) < 2 {
    expect supplier.answer(change.id, "refuse").status() == 200
    edit purchase = @purchase(change.line_id)
    if change.kind == "increase" {
      purchase.refused_increase = true
    } else {
      purchase.refused_cut = true
    }

    return "refused {change.kind}"
  }

  expect supplier.answer(change.id, "accept").status() == 200
  @carry_out(change)
  "accepted {change.kind}"
}

fn Project.carry_out(edit self, change: Change) {
  earlier = @open.filter(each => each.line_id == change.line_id and each.id < change.id)
  for _ in 0..change.quantity {
    edit purchase = @purchase(change.line_id)
    if change.kind == "increase" {
      purchase.units += 1
    } else {
      purchase.units -= 1
      (blame, fee) = (purchase.blamed.remove(earlier.sum(each => each.quantity)), purchase.fee())
      @paid.get_or_insert(blame.revision, 0) += fee
    }
  }
}

// ## What should follow from a step

fn Project.required(self, part: Str) -> Int {
  @needs.filter(need => need.part == part).sum(need => need.units)
}

fn Project.purchases_of(self, part: Str) -> List<Purchase> {
  @purchases.filter(each => each.part == part)
}

// Decides which of a part's units are surplus, who is to blame for each, and which line should
// grow.
fn Project.settle(edit self, part: Str, cause: Blame) {
  in_order =
    @purchases_of(part).sorted_by(each => (each.is_stuck(), each.loss(), each.stage, each.id))
  units = in_order.flat_map(each => List.filled(each.units, each.id))
  surplus = units.first_items(max(units.size - @required(part), 0))

  var displaced = List<Blame>()
  for each in in_order {
    edit blamed = @purchase(each.id).blamed
    while blamed.size > surplus.count(id => id == each.id) {
      displaced.push(blamed.remove(surplus.count(id => id == each.id)))
    }
  }

  for each in in_order {
    edit purchase = @purchase(each.id)
    purchase.increase = 0
    while purchase.blamed.size < surplus.count(id => id == each.id) {
      purchase.blamed.push(if displaced.is_empty() { cause } else { displaced.remove(0) })
    }
  }

  can_grow =
    in_order.filter(each => each.stage <= 1 and each.units > 0 and not each.refused_increase)
  cheapest = can_grow.min_by(each => (each.price, each.stage, each.id)) else return
  shortage = max(@required(part) - units.size, 0)
  @purchase(cheapest.id).increase = shortage
}

// ## Comparing

fn Project.open_changes(self) -> List<Change> {
  json.decode<List<Change>>(@cell.get("/changes?status=draft&status=sent").json_at("items"))
}

fn Project.compare(edit self) {
  @compare_coverage()
  @compare_changes()
  @compare_waste()
}

fn Project.compare_coverage(self) {
  var expected = List<Coverage>()
  for part in parts {
    (required, purchases) = (@required(part), @purchases_of(part))
    if required == 0 and purchases.is_empty() { continue }
    committed = purchases.sum(each => each.units)
    uncovered = max(required - committed, 0)
    expected.push(Coverage {
      part,
      required,
      committed,
      uncovered,
      surplus: max(committed - required, 0),
      to_buy: uncovered - purchases.sum(each => each.increase),
      stranded: purchases.filter(each => each.is_stuck()).sum(each => each.blamed.size),
      shipped: purchases.filter(each => each.stage == 2).sum(each => each.units),
      received: purchases.filter(each => each.stage == 3).sum(each => each.units),
    })
  }

  expect json.decode<List<Coverage>>(@cell.get("/coverage").json_at("parts")) == expected
}

// Each unit of an open change is on the right line, of the right kind and at the right fee.
fn Project.compare_changes(edit self) {
  var expected = List<(Int, Text, Money)>()
  for each in @purchases {
    expected.grow_by(each.increase, (each.id, "increase", dollars(0)))
    if each.is_stuck() { continue }
    expected.grow_by(each.blamed.size, (each.id, cut_kinds[each.stage], dollars(each.fee())))
  }

  @open = @open_changes()
  found = @open.sorted_by(change => change.line_id).flat_map(change => {
    List.filled(change.quantity, (change.line_id, change.kind, change.fee_per_unit))
  })

  expect found == expected
}

fn Project.compare_deliveries(self) {
  expect json.decode<List<Delivery>>(@cell.get("/deliveries").json_at("items")) == @deliveries
}

// Each change that had been sent is still out if its line has use for it, and no other is.
fn Project.compare_sent(self, before: [Change]) {
  var kept = List<Change>()
  for change in before.filter(each => each.status == "sent") {
    line = @purchase(change.line_id)
    is_same_cut = not line.is_stuck()
      and change.kind == cut_kinds[line.stage]
      and change.fee_per_unit == dollars(line.fee())
    wanted = if change.kind == "increase" {
      line.increase
    } else if is_same_cut {
      line.blamed.size
    } else {
      0
    }

    asked = kept.filter(each => each.line_id == line.id).sum(each => each.quantity)
    if asked + change.quantity <= wanted { kept.push(change) }
  }

  expect @open_changes().filter(each => each.status == "sent") == kept
}

fn Project.compare_waste(self) {
  var expected = List<(Money, Money, Money)>()
  for revision in nobody..=@revisions {
    var stranded = 0, pending = 0
    for each in @purchases {
      loss = each.loss() * each.blamed.count(blame => blame.revision == revision)
      if each.is_stuck() { stranded += loss } else { pending += loss }
    }

    expected.push((dollars(@paid.get(revision) else 0), dollars(stranded), dollars(pending)))
  }

  expect @cell.all_waste() == expected
}

data Listed is Json { id: Int }
data ListedLine is Json { id: Int, order_id: Int, status: Text, quantity: Int }

// A supplier sees all that they were sent, and nothing else.
fn compare_supplier(supplier: Account, purchases: [Purchase]) {
  lines = json.decode<List<ListedLine>>(supplier.client.get("/supplier/lines").json_at("items"))
  expect lines == purchases.filter(each => each.stage > 0).map(each => ListedLine {
    id: each.id,
    order_id: each.order,
    status: statuses[each.stage],
    quantity: each.units,
  })

  changes = json.decode<List<Listed>>(supplier.client.get("/supplier/changes").json_at("items"))
  expect changes.map(change => change.id) == purchases.flat_map(each => each.sent).sorted()
}

// ## Part names

// The first and last of each run of characters that a new part name can't have.
pub const hidden_ranges: [(Int, Int)] = [
  // Unicode's default ignorable code points.
  (0xad, 0xad),
  (0x34f, 0x34f),
  (0x61c, 0x61c),
  (0x115f, 0x1160),
  (0x17b4, 0x17b5),
  (0x180b, 0x180f),
  (0x200b, 0x200f),
  (0x202a, 0x202e),
  (0x2060, 0x206f),
  (0x3164, 0x3164),
  (0xfe00, 0xfe0f),
  (0xfeff, 0xfeff),
  (0xffa0, 0xffa0),
  (0xfff0, 0xfff8),
  (0x1bca0, 0x1bca3),
  (0x1d173, 0x1d17a),
  (0xe0000, 0xe0fff),

  // Its spaces, other than U+0020 and the controls.
  (0xa0, 0xa0),
  (0x1680, 0x1680),
  (0x2000, 0x200a),
  (0x2028, 0x2029),
  (0x202f, 0x202f),
  (0x205f, 0x205f),
  (0x3000, 0x3000),

  // Controls, and Stet's stand-ins for bytes that aren't UTF-8.
  (0, 0x1f),
  (0x7f, 0x9f),
  (0x10fe80, 0x10feff),
]

pub fn is_hidden(code: Int) -> Bool { hidden_ranges.any(((first, last)) => first <= code <= last) }
