// Compares the server with a plain model of one production day, as makers and restaurants take
// turns. The proofs would pass a server that refused everything, and this wouldn't.
import calls { Edit, Seen }
import server/scenarios { TestClient, kill, start }
import ../share/recipe { Recipe }
import ../share/setup { Setup }
import ../share/trace { Traces }
import ./creamery { Creamery, Restaurant, open_creamery, shared_orders }
import ./days
import ./drawn { TraceBits, traces_from }
import ./flavors
import ./follow
import ./main { play }
import ./orders { CanceledTubs }
import ./packing { OrderedTubs }
import ./plain_line { plain_minutes }
import ./plain_sheet { steps_on }
import ./run { RunSheet, SheetLine }
import ./samples { coffee, mint, mocha, no_tubs, setup_of, still_open, tuesday, vanilla }
import ./schedule { Lot, Step }

type FlavorNumber = Int where 0 <= it < 4
type FewTubs = Int where 0 <= it <= 9
type SomeTubs = Int where 1 <= it <= 4
type FewTicks = Int where 0 <= it <= 5
type DayLength = Int where 60 <= it <= 200
type SmallBatch = Int where 2 <= it <= 6

type Turn =
  | order(Restaurant, FlavorNumber, FewTubs)
  | cancel(Restaurant, FlavorNumber)
  | cancel_some(Restaurant, FlavorNumber, SomeTubs)
  | set_traces(FlavorNumber, TraceBits)
  | set_allergens(TraceBits)
  | set_on_menu(FlavorNumber, Bool)
  | set_up(DayLength, SmallBatch)
  | close
  | reopen
  | tick
  | tick_the_rest
  | untick
  | restart

type Turns = List<Turn> where 6 <= it.size <= 20

type Model {
  recipes: List<Recipe>,
  lots: List<Lot>,  // One for each recipe, with the traces that the sheet goes by.
  held: Map<(Restaurant, Int), Int>,
  setup: Setup,
  allergens: Traces = [],
  off_menu: Set<Int> = Set(),
  canceled: List<(Restaurant, CanceledTubs)> = [],
  closed_sheet: List<Step>? = none,  // This is none while the day takes orders.
  ticks: Int = 0,
  was_ticked: Bool = false,
}

// This is what a creamery has with `shared_orders`.
fn busy_model() -> Model {
  (recipes, totals) = ([vanilla, coffee, mint, mocha].list(), [5, 4, 2, 3])
  placed: List<(Restaurant, Int, Int)> = [
    (:bistro, 0, 2), (:bistro, 2, 2), (:bistro, 3, 3), (:diner, 0, 3), (:diner, 1, 4),
  ]
  lots = List.filled_by(4, i => Lot {
    flavor_id: recipes[i].name,
    traces: recipes[i].traces,
    tubs: totals[i],
  })

  Model { recipes, lots, held: Map.of(placed, it => ((it.0, it.1), it.2)), setup: setup_of(125) }
}

fn Model.fits(self, lots: [Lot]) -> Bool {
  plain_minutes(lots, @setup, @allergens) <= @setup.minutes
}

fn lines_of(shop: Creamery) -> List<SheetLine> { shop.maker.send(Server.run.sheet(tuesday)).lines }

fn Model.is_closed(self) -> Bool { @closed_sheet is not none }

fn Model.minutes_of(self, lots: [Lot], closed_sheet: List<Step>?, setup: Setup) -> Int {
  sheet = closed_sheet else return plain_minutes(lots, setup, @allergens)
  sheet.sum(step => if step is :wash { setup.wash_minutes } else { setup.batch_minutes })
}

fn expect_status(status: Int, is_allowed: Bool) {
  expect status == if is_allowed { 200 } else { 400 }
}

fn Model.with_more(self, flavor: Int, more: Int) -> List<Lot> {
  var lots = copy @lots
  lots[flavor].tubs += more
  lots
}

fn Model.order(edit self, shop: Creamery, restaurant: Restaurant, flavor: Int, tubs: Int) {
  had = @held.get((restaurant, flavor)) else 0
  lots = @with_more(flavor, tubs - had)
  is_allowed = not @is_closed() and (tubs <= had or (not @off_menu.has(flavor) and @fits(lots)))
  call = shop.ordering(tubs, @recipes[flavor], had)
  expect_status(shop.client_of(restaurant).post_call(call).status(), is_allowed)
  if not is_allowed { return }
  @lots = lots
  @held[(restaurant, flavor)] = tubs
}

// With no count, this cancels all that the restaurant has.
fn Model.cancel(edit self, shop: Creamery, restaurant: Restaurant, flavor: Int, count: Int?) {
  had = @held.get((restaurant, flavor)) else 0
  tubs = count else max(had, 1)
  restaurant_id = shop.restaurant_id(restaurant.name)
  seen = OrderedTubs {
    date: tuesday,
    restaurant_id,
    flavor_id: shop.id_of(@recipes[flavor]),
    tubs: had,
  }

  (name, reason) = (copy @recipes[flavor].name, "Reason {@canceled.size}")
  unticked = if @closed_sheet is some(sheet) {
    plain_sheet.tubs_in(sheet[@ticks..], name)
  } else {
    had
  }

  is_allowed = tubs <= had and tubs <= unticked
  call = Server.packing.cancel(Seen.of(seen), tubs, reason)
  expect_status(shop.maker.post_call(call).status(), is_allowed)
  if not is_allowed { return }
  @lots[flavor].tubs -= tubs
  @closed_sheet = @closed_sheet.map(it => plain_sheet.canceled(it, @ticks, name, tubs))
  @held[(restaurant, flavor)] = had - tubs
  @canceled.push((restaurant, CanceledTubs { flavor: name, tubs, reason }))
}

fn Model.set_traces(edit self, shop: Creamery, flavor: Int, bits: TraceBits) {
  changed = Recipe { ..@recipes[flavor], traces: traces_from(bits) }
  is_finished = @ticks > 0 and @ticks == lines_of(shop).size
  var lots = copy @lots
  if not (is_finished and lots[flavor].tubs > 0) { lots[flavor].traces = changed.traces }
  sheet = @closed_sheet.map(it => plain_sheet.with_traces(it, changed.name, lots[flavor].traces))
  does_fit = @minutes_of(lots, sheet, @setup) <= @setup.minutes
  is_allowed = lots == @lots or lots[flavor].tubs == 0 or (@ticks == 0 and does_fit)
  call = Server.flavors.update(shop.id_of(changed), Edit.of(@recipes[flavor], changed))
  expect_status(shop.maker.post_call(call).status(), is_allowed)
  if not is_allowed { return }
  @closed_sheet = sheet
  @lots = lots
  @recipes[flavor] = changed
}

fn Model.set_allergens(edit self, shop: Creamery, allergens: Traces) {
  is_allowed = @is_closed() or plain_minutes(@lots, @setup, allergens) <= @setup.minutes
  expect_status(shop.maker.post_call(shop.listing(allergens)).status(), is_allowed)
  if is_allowed { @allergens = allergens }
}

fn Model.set_up(edit self, shop: Creamery, setup: Setup) {
  sheet = @closed_sheet.map(it => plain_sheet.in_batches_of(it, setup.tubs_per_batch))
  is_allowed = @ticks == 0 and @minutes_of(@lots, sheet, setup) <= setup.minutes
  call = Server.days.update(tuesday, Edit.of(@setup, setup))
  expect_status(shop.maker.post_call(call).status(), is_allowed)
  if not is_allowed { return }
  @setup = setup
  @closed_sheet = sheet
}

fn Model.reopen(edit self, shop: Creamery) {
  is_allowed = not @was_ticked and @fits(@lots)
  expect_status(shop.maker.post_call(Server.run.reopen_orders(tuesday)).status(), is_allowed)
  if is_allowed { @closed_sheet = none }
}

// Ticks the next step, or unticks the last, if there is one.
fn Model.set_done(edit self, shop: Creamery, is_done: Bool) {
  position = if is_done { @ticks } else { @ticks - 1 }
  if not (0 <= position < lines_of(shop).size) { return }
  is_allowed = @is_closed() and @lots.map(it => it.traces) == @recipes.map(it => it.traces)
  expect_status(shop.maker.post_call(shop.ticking(position, is_done)).status(), is_allowed)
  if is_allowed {
    @ticks += if is_done { 1 } else { -1 }
    @was_ticked = true
  }
}

fn Model.take_turn(edit self, shop: Creamery, turn: Turn) {
  match turn {
    :order(restaurant, flavor, tubs) => @order(shop, restaurant, flavor, tubs)
    :cancel(restaurant, flavor) => @cancel(shop, restaurant, flavor, none)
    :cancel_some(restaurant, flavor, tubs) => @cancel(shop, restaurant, flavor, tubs)
    :set_traces(flavor, bits) => @set_traces(shop, flavor, bits)
    :set_allergens(bits) => @set_allergens(shop, traces_from(bits))
    :set_on_menu(flavor, is_on) => {
      shop.maker.send(Server.flavors.set_on_menu(shop.id_of(@recipes[flavor]), is_on))
      if is_on { _ = @off_menu.swap_remove(flavor) } else { _ = @off_menu.add(flavor) }
    }
    :set_up(minutes, tubs_per_batch) => @set_up(shop, Setup { ..@setup, minutes, tubs_per_batch })
    :close => {
      if not @is_closed() { @closed_sheet = steps_on(lines_of(shop)) }
      shop.maker.send(Server.run.close_orders(tuesday))
    }
    :reopen => @reopen(shop)
    :tick => @set_done(shop, true)
    :tick_the_rest => {
      @take_turn(shop, :close)
      for _ in @ticks..lines_of(shop).size { @set_done(shop, true) }
    }
    :untick => @set_done(shop, false)
    :restart => {
      kill()
      start([])
    }
  }
}

fn tubs_on(lines: [SheetLine], lot: Lot) -> Int {
  lines.sum(line => match line.work {
    :churn(batch) if batch.name == lot.flavor_id and batch.traces == lot.traces => batch.tubs
    else => 0
  })
}

fn Model.expect_same_screens(self, shop: Creamery) {
  sheet = shop.maker.send(Server.run.sheet(tuesday))
  expect sheet.steps_done == @ticks
  expect (sheet.day.stage is :finished) == (@ticks > 0 and @ticks == sheet.lines.size)
  expect sheet.lines.sum(line => line.minutes) == @minutes_of(@lots, @closed_sheet, @setup)
  if @closed_sheet is some(steps) { expect steps_on(sheet.lines) == steps }
  expect sheet.allergens == @allergens
  expect sheet.at_risk == plain_sheet.after_allergens(steps_on(sheet.lines), @ticks, @allergens)
  expect @is_closed() or sheet.at_risk.is_empty()
  for lot in @lots { expect tubs_on(sheet.lines, lot) == lot.tubs }
  for restaurant in Restaurant.all {
    @expect_same_menu(shop, restaurant, sheet.lines[..@ticks])
    @expect_same_run(shop, restaurant, sheet)
  }
}

fn Model.expect_same_run(self, shop: Creamery, restaurant: Restaurant, makers: RunSheet) {
  (client, following) = (shop.client_of(restaurant), Server.follow.progress(tuesday))
  has_tubs = @held.any((key, tubs) => key.0 == restaurant and tubs > 0)
  if not (@is_closed() and has_tubs) {
    expect client.send(following) fails e
      and e.message == if @is_closed() { no_tubs } else { still_open }
    return
  }

  followed = client.send(following)
  expect followed.sheet == RunSheet { ..makers, may_reopen: false, allergens: [], at_risk: [] }
  crates = shop.maker.send(Server.packing.crates(tuesday))
  expect [followed.crate] == crates.filter(it => it.restaurant == restaurant.name)
}

// When the flavor's last batch ends, if the day is closed and has any.
fn Model.end_of(self, name: Str) -> Int? {
  var clock = 0, end: Int? = none
  for step in try @closed_sheet {
    clock += if step is :wash { @setup.wash_minutes } else { @setup.batch_minutes }
    if step is :batch(lot) and lot.flavor_id == name { end = clock }
  }

  end
}

fn Model.expect_same_menu(self, shop: Creamery, restaurant: Restaurant, ticked: [SheetLine]) {
  menu = shop.client_of(restaurant).send(Server.orders.menu(tuesday))
  expect menu.canceled == @canceled.filter(it => it.0 == restaurant).map(it => it.1)
  for flavor, lot in @lots {
    held = @held.get((restaurant, flavor)) else 0
    found =
      menu.items.first_where(it => it.recipe == Recipe { ..@recipes[flavor], traces: lot.traces })
    expect (found is none) == (@off_menu.has(flavor) and held == 0)
    item = found else continue
    expect item.ordered == held
    expect item.is_ready == (held > 0 and tubs_on(ticked, lot) == lot.tubs)
    expect item.expected_after
      == if held > 0 and not item.is_ready { @end_of(lot.flavor_id) } else { none }
    if @is_closed() or @off_menu.has(flavor) {
      expect item.room == 0
    } else {
      expect @fits(@with_more(flavor, item.room))
      expect not @fits(@with_more(flavor, item.room + 1))
    }
  }
}

fn play_turns(turns: [Turn]) {
  play(() => {
    shop = open_creamery(125, shared_orders)
    var model = busy_model()
    for turn in turns {
      model.take_turn(shop, turn)
      model.expect_same_screens(shop)
    }
  })
}

test "the server allows and shows just what a plain model does" (turns: Turns) with scenarios {
  set_time_limit(5m)
  play_turns(turns)
}

// Turns that are drawn freely seldom get far into a run.
test "the same goes for a day that has closed, and may be under way" (ticks: FewTicks, turns: Turns)
    with scenarios {
  set_time_limit(5m)
  play_turns([Turn.close] + List.filled(ticks, Turn.tick) + turns)
}

test "a finished run can be unticked and changed once its traces are put back" with scenarios {
  play_turns([
    :tick_the_rest, :set_traces(2, 0), :untick, :set_traces(2, 4), :untick, :set_traces(2, 0),
    :untick, :untick, :untick, :untick, :untick, :cancel(:diner, 1), :reopen, :order(:diner, 2, 6),
  ])
}

// With green and mint, Vanilla follows Mint. Canceling it leaves Coffee, wash, Mint, wash, Mocha,
// which takes 90 minutes where 75 would do.
test "a closed day keeps a wash that could be saved, until it's reopened" with scenarios {
  play_turns([
    :set_up(200, 4), :set_traces(0, 6), :close, :cancel(:bistro, 0), :cancel(:diner, 0),
    :set_up(85, 4), :restart, :reopen, :order(:diner, 1, 3), :set_up(85, 4),
  ])
}

// Vanilla and Coffee each lead into a flavor with nuts, so running those last takes a second wash.
test "a list that's refused while a day is open is accepted once it's closed" with scenarios {
  play_turns([
    :set_traces(0, 4), :set_traces(2, 12), :set_traces(3, 9), :set_allergens(8), :close,
    :set_allergens(8), :reopen, :cancel(:bistro, 2), :reopen, :set_allergens(1), :reopen,
  ])
}
