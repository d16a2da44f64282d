// The people in the tests' scenes, the projects that they start from, and how to read their
// replies.
import json { Json }
import keys { FakeKeys }
import server/scenarios { Reply, TestClient, as_user }
import ./changes { ChangeView }
import ./coverage { Coverage }
import ./drafting { Proposal }
import ./lines { LineView }
import ./planning { Line }
import ./rows { LineRow, is_saved }
import ./values { Money }

pub const admin_token: Str = "the admin's token for tests"

// The test database accepts any client, so its password is empty.
pub fn test_keys() -> FakeKeys {
  FakeKeys.with_keys([("DATABASE_URL", "".bytes), ("ADMIN_TOKEN", admin_token.bytes)])
}

pub fn with_token(name: Str, token: Str) -> TestClient {
  as_user(name).with_header("authorization", "Bearer {token}")
}

pub fn admin() -> TestClient { with_token("admin", admin_token) }

pub data Account { id: Int, client: TestClient }

pub fn add_account(name: Str, role: Str) -> Account {
  body = json.object().put("name", name).put("role", role).finish()
  id = admin().post("/accounts", body).int_at("id")
  Account {
    id,
    client: with_token(name, admin().post("/accounts/{id}/token", "").text_at("token")),
  }
}

// A project, with one person in each of the integrator's roles, and a supplier.
pub data Cell {
  id: Int,
  path: Text,
  lead: TestClient,
  engineer: TestClient,
  buyer: TestClient,
  supplier: Account,
}

pub fn new_cell(name: Str = "Weld cell") -> Cell {
  lead = add_account("{name} lead", "lead").client
  id = lead.post("/projects", json.object().put("name", name).finish()).int_at("id")
  Cell {
    id,
    path: "/projects/{id}",
    lead,
    engineer: add_account("{name} engineer", "engineer").client,
    buyer: add_account("{name} buyer", "buyer").client,
    supplier: add_account("{name} supplier", "supplier"),
  }
}

// Reads something of the project's, as its lead.
pub fn Cell.get(self, path: Str) -> Reply { @lead.get("{@path}{path}") }

data ListedItem is Json { station: Text, part: Text, quantity: Int }

// Each item is a station, a part and a quantity.
pub fn Cell.revise_from(self, based_on: Int, items: [(Str, Str, Int)]) -> Reply {
  listed = items.map(((station, part, quantity)) => ListedItem { station, part, quantity })
  body = json.object().put("based_on", based_on).put("items", listed).finish()
  @engineer.post("{@path}/revisions", body)
}

pub fn Cell.revise(self, items: [(Str, Str, Int)]) -> Reply {
  reply = @revise_from(@get("/revisions").int_at("items.size"), items)
  expect reply.status() == 201
  reply
}

// How many units a generated step acts on, or which of a few things it picks.
pub type Few = Int where 1 <= it <= 4

pub data Order is Json {
  part: Text = "cam",
  supplier_id: Int,
  status: Text = "unsent",
  quantity: Int = 1,
  unit_price: Money = 100,
  confirmed_fee: Money = 10,
  shipped_fee: Money = 20,
  received_fee: Money = 30,
}

pub fn Cell.post_order(self, order: Order) -> Reply {
  @buyer.post("{@path}/lines", json.encode(order))
}

// Records a line with the project's supplier, on the usual terms, and returns its id.
pub fn Cell.order(self, status: Str, quantity: Int, part: Str = "cam") -> Int {
  @post_order(Order { part, supplier_id: @supplier.id, status, quantity }).int_at("id")
}

// Like `order`, on dearer terms.
pub fn Cell.order_cylinders(self, status: Str, quantity: Int, part: Str = "CYL-40") -> Int {
  order = Order {
    part,
    supplier_id: @supplier.id,
    status,
    quantity,
    unit_price: 300,
    confirmed_fee: 10,
    shipped_fee: 60,
    received_fee: 90,
  }

  @post_order(order).int_at("id")
}

pub fn Cell.advance(self, line: Int, status: Str) -> Reply {
  @buyer.put("{@path}/lines/{line}/status", json.object().put("status", status).finish())
}

data SentDelivery is Json { status: Text, quantity: Int, reference: Text? }

pub fn Cell.deliver(self, line: Int, status: Str, quantity: Int, reference: Text? = none) -> Reply {
  body = json.encode(SentDelivery { status, quantity, reference })
  @buyer.post("{@path}/lines/{line}/deliveries", body)
}

pub fn Cell.undo(self, delivery: Int) -> Reply {
  @buyer.post("{@path}/deliveries/{delivery}/undo", "")
}

// The quantity of each delivery that's listed.
pub fn Cell.delivered(self, query: Str = "") -> List<Int> {
  listed = json.decode<List<SentDelivery>>(@get("/deliveries?{query}").json_at("items"))
  listed.map(delivery => delivery.quantity)
}

pub fn Cell.line_views(self) -> List<LineView> {
  json.decode<List<LineView>>(@get("/lines").json_at("items"))
}

// Each line, as in "line 2 of order 1: 3 shipped, at first 4".
pub fn Cell.lines(self) -> List<Text> {
  @line_views().map(view => {
    Line { id, quantity, status, .. } = view.line.value
    "line {id} of order {view.order_id}: {quantity} {status}, at first {view.first_quantity}"
  })
}

// A part's required, committed, uncovered and surplus units.
pub fn Cell.balance(self, part: Str = "cam") -> (Int, Int, Int, Int) {
  parts = json.decode<List<Coverage>>(@get("/coverage").json_at("parts"))
  found = parts.first_where(each => each.part == part) else return (0, 0, 0, 0)
  (found.required, found.committed, found.uncovered, found.surplus)
}

// The committed, shipped and received units of a project's only part.
pub fn Cell.progress(self) -> (Int, Int, Int) {
  found = json.decode<Coverage>(@get("/coverage").json_at("parts.0"))
  (found.committed, found.shipped, found.received)
}

pub fn Cell.changes(self, query: Str = "status=draft&status=sent") -> List<ChangeView> {
  json.decode<List<ChangeView>>(@get("/changes?{query}").json_at("items"))
}

// Each open change, as in "draft cancellation of 2 on line 1 at 10.00".
pub fn Cell.open_changes(self) -> List<Text> {
  @changes().map(change => {
    Proposal { kind, quantity, fee_per_unit } = change.proposal.value
    "{change.status} {kind} of {quantity} on line {change.line_id} at {fee_per_unit}"
  })
}

pub fn Cell.approve(self, change: Int) -> Reply {
  @buyer.post("{@path}/changes/{change}/approve", "")
}

// The answer is "accept" or "refuse".
pub fn Account.answer(self, change: Int, answer: Str) -> Reply {
  @client.post("/supplier/changes/{change}/{answer}", "")
}

// Approves the oldest draft, and returns its id.
pub fn Cell.approve_next(self) -> Int {
  id = @get("/changes?status=draft").int_at("items.0.id")
  expect @approve(id).status() == 200
  id
}

// Starts with 5 cameras on line 1, and revises the list to need `required`, which drafts change 1.
pub fn revised_cell(status: Str, required: Int) -> Cell {
  cell = new_cell()
  _ = cell.revise([("A", "cam", 5)])
  _ = cell.order(status, 5)
  _ = cell.revise([("A", "cam", required)])
  cell
}

// Revision 1 needs 10 cylinders, and they're confirmed on line 1.
pub fn cylinder_cell() -> Cell {
  cell = new_cell()
  _ = cell.revise([("A", "CYL-40", 10)])
  _ = cell.order_cylinders("confirmed", 10)
  cell
}

// Like `cylinder_cell`, with room for just one more line.
pub fn nearly_full_cell() -> Cell {
  cell = cylinder_cell()
  filler = LineRow { part: "filler", supplier: cell.supplier.id, status: :unsent, units: 0 }
  expect is_saved(["{filler.insert()} from generate_series(2, 9999)"])
  cell
}

// The fees paid, the stranded cost and the fees pending, of a revision or else of overordering.
pub fn Cell.waste(self, revision: Int?) -> (Money, Money, Money) { @all_waste()[revision else 0] }

// The same three amounts for overordering, and then for each revision.
pub fn Cell.all_waste(self) -> List<(Money, Money, Money)> {
  report = @get("/waste")
  all = [json.decode<Waste>(report.json_at("overordered"))]
    + json.decode<List<Waste>>(report.json_at("revisions"))
  expect all.all(each => each.wasted == each.fees_paid + each.stranded_cost)
  all.map(each => (each.fees_paid, each.stranded_cost, each.fees_pending))
}

data Waste is Json { wasted: Money, fees_paid: Money, stranded_cost: Money, fees_pending: Money }

pub fn Cell.discard(self, line: Int) -> Reply { @buyer.post("{@path}/lines/{line}/discard", "") }

pub fn Cell.forget_refusals(self, line: Int) -> Reply {
  @buyer.delete("{@path}/lines/{line}/refusals")
}

// The project's revisions, lines and changes, to show that a request has saved nothing.
pub fn Cell.listings(self) -> List<Text> {
  ["/revisions", "/lines", "/changes"].map(path => @get(path).json_at("items"))
}

// ## Replies

pub fn conflict_code(reply: Reply) -> Text {
  expect reply.status() == 409
  reply.text_at("code")
}

// Where an undo's reply says that the units are now, as in "9 confirmed on line 1".
pub fn undone(reply: Reply) -> Text {
  expect reply.status() == 200
  "{reply.int_at("quantity")} {reply.text_at("status")} on line {reply.int_at("line_id")}"
}

// The 400 for a field whose first hidden character has this code, such as "U+200B".
pub fn expect_hidden_character(reply: Reply, field: Str, code: Str) {
  expect reply.status() == 400
  expect reply.text_at("field") == field
  expect reply.text_at("error").contains("{code},")
}
