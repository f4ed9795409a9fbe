// Which orders are being packed in each part of a crop. That depends on how much fruit has gone by,
// and not on how fast it went, so it's settled before any table or packer is assigned.
import ./crop { Crop, Kind }
import ./line { Line }
import ./orders { Filling, Order }
import ./seating

// A stretch of the crop that ends when an order is full, or when the fruit runs out.
pub data Span {
  fruit: Size,
  serving: List<Size>,  // positions in the list of orders
}

pub data Schedule {
  spans: List<Span>,
  fillings: List<Filling>,  // one for each order, as it stands at the crop's end
}

// Whether the trays and the loose fruit can all come from this crop and the part trays that it
// started with, with none counted twice.
pub spec fn fit_in(fillings: [Filling], crop: Crop) -> Bool {
  every kind: Kind { fit_for(fillings, crop, kind) }
}

pub spec fn fit_for(fillings: [Filling], crop: Crop, kind: Kind) -> Bool {
  fruit_added(fillings, kind) * crop.mix.total <= crop.fruit * crop.mix.count(kind)
}

spec fn fruit_added(fillings: [Filling], kind: Kind) -> Int {
  fruit_in_trays(fillings, kind) + loose_fruit(fillings, kind) - carried_fruit(fillings, kind)
}

// The fruit that's in the counted trays of one kind.
pub spec fn fruit_in_trays(fillings: [Filling], kind: Kind) -> Int {
  fillings.sum(filling => if filling.order.kind == kind { filling.fruit_in_trays() } else { 0 })
}

pub spec fn loose_fruit(fillings: [Filling], kind: Kind) -> Int {
  fillings.sum(filling => if filling.order.kind == kind {
    filling.fruit() % filling.order.per_tray
  } else {
    0
  })
}

pub spec fn carried_fruit(fillings: [Filling], kind: Kind) -> Int {
  fillings.sum(filling => if filling.order.kind == kind { filling.order.carried } else { 0 })
}

// Whether the span's fruit goes to orders that exist, and each kind's to only one of them.
pub spec fn Span.has_one_order_per_kind(self, orders: [Order]) -> Bool {
  (every at in @serving { at < orders.size }) and every j in 0..@serving.size {
    every i in 0..j { orders[@serving[i]].kind != orders[@serving[j]].kind }
  }
}

// The fruit of every kind that goes by while this order is being served.
pub spec fn fruit_while_serving(spans: [Span], order: Int) -> Int {
  spans.sum(span => span.fruit_for(order))
}

pub spec fn Span.fruit_for(self, order: Int) -> Int {
  if any at in @serving { at == order } { @fruit } else { 0 }
}

pub spec fn pass_over_no_order(spans: [Span], line: Line, crop: Crop, orders: [Order]) -> Bool {
  every done, span in spans { span.passes_over_none(spans[..done], line, crop, orders) }
}

// Whether each order that could gain a tray after the `earlier` spans is served, or has to wait.
spec fn Span.passes_over_none(
  self,
  earlier: [Span],
  line: Line,
  crop: Crop,
  orders: [Order],
) -> Bool {
  fruit_left = crop.fruit - earlier.sum(span => span.fruit)
  every at, order in orders {
    passed = fruit_while_serving(earlier, at)
    if order.could_gain_a_tray(crop.mix.count(order.kind), crop.mix.total, passed, fruit_left) {
      has_had_its_turn(at, @serving, line, orders)
    }
  }
}

// Whether the order is served, or those above it take its kind's fruit, or leave it no table.
spec fn has_had_its_turn(order: Int, serving: [Size], line: Line, orders: [Order]) -> Bool {
  if not 0 <= order < orders.size { return false }
  kind = orders[order].kind
  is_served_by(order, kind, serving, orders) or any kinds: List<Kind> {
    is_unseated(line, kinds)
      and every other in kinds { other == kind or is_served_by(order, other, serving, orders) }
  }
}

spec fn is_unseated(line: Line, kinds: List<Kind>) -> Bool {
  kinds.all_distinct(kind => kind) and seating.home_tables(line, kinds, []) is none
}

spec fn is_served_by(order: Int, kind: Kind, serving: [Size], orders: [Order]) -> Bool {
  any at in serving { at <= order and at < orders.size and orders[at].kind == kind }
}

pub fn schedule(line: Line, crop: Crop, orders: [Order]) -> Schedule {
  claim result.spans.sum(span => span.fruit) == crop.fruit
  claim every span in result.spans { span.fruit > 0 and span.has_one_order_per_kind(orders) }
  claim are_for(result.fillings, orders, crop)
  claim every at in 0..orders.size {
    result.fillings[at].passed == fruit_while_serving(result.spans, at)
  }

  claim pass_over_no_order(result.spans, line, crop, orders)
  claim fit_in(result.fillings, crop) by {
    prove every kind: Kind { fit_for(result.fillings, crop, kind) } by {
      trays_fit(result.fillings, crop, kind)
    }
  }

  var fillings = orders.map(order => Filling(order, crop.mix))
  var spans = List<Span>(), fruit_left = crop.fruit
  while fruit_left > 0 {
    invariant spans.sum(span => span.fruit) + fruit_left == crop.fruit
    invariant are_for(fillings, orders, crop)
    invariant every kind: Kind { passed_for(fillings, kind) + fruit_left <= crop.fruit }
    invariant every span in spans { span.fruit > 0 and span.has_one_order_per_kind(orders) }
    invariant every at in 0..orders.size { fillings[at].passed == fruit_while_serving(spans, at) }
    invariant pass_over_no_order(spans, line, crop, orders)
    decreases fruit_left

    span = run_span(line, edit fillings, fruit_left)
    fruit_left -= span.fruit
    spans.push(span)
  }

  Schedule { spans, fillings }
}

// Packs until the next order is full, or there's no fruit left.
fn run_span(line: Line, edit fillings: List<Filling>, fruit_left: Size) -> Span {
  require fruit_left > 0
  claim 0 < result.fruit <= fruit_left
  claim same_orders(fillings, old fillings)
  claim result.has_one_order_per_kind(fillings.map(filling => filling.order))
  claim every at in 0..fillings.size {
    fillings[at].passed == (old fillings)[at].passed + result.fruit_for(at)
  }

  claim every kind: Kind {
    passed_for(fillings, kind) <= passed_for(old fillings, kind) + result.fruit
  }

  claim every at, filling in old fillings {
    if filling.could_gain_a_tray(fruit_left) {
      has_had_its_turn(at, result.serving, line, (old fillings).map(each_one => each_one.order))
    }
  }

  serving = orders_to_serve(line, fillings, fruit_left)
  var fruit = fruit_left
  for done, at in serving {
    invariant every i in 0..done { fillings[serving[i]].has_room_for(fruit) }

    fruit = fillings[at].fruit_until_full(fruit)
  }

  for done, at in serving {
    invariant same_orders(fillings, old fillings)
    invariant every i in done..serving.size { fillings[serving[i]].has_room_for(fruit) }

    // No kind gains the span's fruit twice, since the kinds still to come haven't gained any.
    invariant every kind: Kind {
      passed_for(fillings, kind) <= passed_for(old fillings, kind) + fruit
    }

    invariant every i in done..serving.size {
      passed_for(fillings, fillings[serving[i]].order.kind)
        == passed_for(old fillings, fillings[serving[i]].order.kind)
    }

    fillings[at] = fillings[at].after(fruit)
  }

  Span { fruit, serving }
}

// Goes down the orders, and takes each one that can still get a tray from this crop, if the line
// can pack it along with those above it. A kind's fruit goes to one order at a time.
fn orders_to_serve(line: Line, fillings: [Filling], fruit_left: Size) -> List<Size> {
  claim every at in result { at < fillings.size and not fillings[at].is_full() }
  claim every i in 0..result.size {
    every j in 0..i {
      fillings[result[i]].order.kind != fillings[result[j]].order.kind
    }
  }

  spec orders = fillings.map(filling => filling.order)
  claim every i in 0..fillings.size {
    if fillings[i].could_gain_a_tray(fruit_left) { has_had_its_turn(i, result, line, orders) }
  }

  var serving = List<Size>(), kinds = List<Kind>()
  for at, filling in fillings {
    invariant kinds.all_distinct(kind => kind)
    invariant every other in kinds { is_served_by(at, other, serving, orders) }
    invariant every i in 0..at {
      if fillings[i].could_gain_a_tray(fruit_left) { has_had_its_turn(i, serving, line, orders) }
    }

    invariant every served in serving { kinds.has(fillings[served].order.kind) }

    kind = filling.order.kind
    if not filling.can_gain_a_tray(fruit_left) or kinds.has(kind) { continue }
    if seating.home_tables(line, copy kinds + [kind], []) is none { continue }

    serving.push(at)
    kinds.push(kind)
  }

  serving
}

pub spec fn are_for(fillings: [Filling], orders: [Order], crop: Crop) -> Bool {
  fillings.size == orders.size and every at in 0..orders.size {
    fillings[at].order == orders[at]
      and fillings[at].sampled == crop.mix.count(orders[at].kind)
      and fillings[at].sample_size == crop.mix.total
  }
}

spec fn same_orders(a: [Filling], b: [Filling]) -> Bool {
  a.size == b.size and every at in 0..a.size {
    a[at].order == b[at].order
      and a[at].sampled == b[at].sampled
      and a[at].sample_size == b[at].sample_size
  }
}

// The fruit that went by while any order of this kind was being packed.
spec fn passed_for(fillings: [Filling], kind: Kind) -> Int {
  fillings.sum(filling => if filling.order.kind == kind { filling.passed } else { 0 })
}

proof fn trays_fit(fillings: [Filling], crop: Crop, kind: Kind) {
  require every filling in fillings {
    filling.sampled == crop.mix.count(filling.order.kind) and filling.sample_size == crop.mix.total
  }

  claim fruit_added(fillings, kind) * crop.mix.total
    <= passed_for(fillings, kind) * crop.mix.count(kind)

  if fillings.size > 0 { trays_fit(fillings[..fillings.size - 1], crop, kind) }
}
