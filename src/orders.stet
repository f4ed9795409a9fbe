// Export orders, and how far one crop gets toward filling each.
import ./bands { PerTray }
import ./crop { Kind, Mix }

pub type Trays = Int where 0 <= it <= 1_000_000_000

pub data Order {
  name: Text,
  kind: Kind,
  per_tray: PerTray,
  trays: Trays,       // how many it still needs
  carried: Size = 0,  // the fruit in its part tray, from the crop before
} where carried < per_tray, carried == 0 or trays > 0

// Whether this is the `given` order, with `packed` fewer trays to go, whatever its part tray holds.
pub spec fn Order.is_rest_of(self, given: Order, packed: Int) -> Bool {
  @name == given.name
    and @kind == given.kind
    and @per_tray == given.per_tray
    and @trays == given.trays - packed
}

// Whether it still lacks a tray once `passed` of a crop's fruit have gone by while it was being
// packed, and `fruit_left` more would complete one.
pub spec fn Order.could_gain_a_tray(
  self,
  sampled: Int,
  total: Int,
  passed: Int,
  fruit_left: Int,
) -> Bool {
  if total <= 0 { return false }
  (@carried + passed * sampled / total) / @per_tray
    < min(@trays, (@carried + (passed + fruit_left) * sampled / total) / @per_tray)
}

// An order's progress in one crop, which starts from the fruit that it carried in.
pub type Filling {
  pub readonly order: Order,
  pub readonly sampled: Size,  // how many of the sample are of the order's kind
  pub readonly sample_size: Size,
  pub readonly passed: Size = 0,  // the fruit of every kind that went by while it was being packed
}
  claim @sampled <= @sample_size and @sample_size > 0

  // It's never sent a fruit more than it needs.
  claim @passed * @sampled < (@order.trays * @order.per_tray - @order.carried + 1) * @sample_size

pub fn Filling.new(order: Order, mix: Mix) -> Filling {
  Filling { order, sampled: mix.count(order.kind), sample_size: mix.total }
}

// The fruit that the order has had, rounded down.
pub spec fn Filling.fruit(self) -> Int { @order.carried + @passed * @sampled / @sample_size }

// The fruit that the order would have, rounded down, once this many more have gone by.
fn Filling.fruit_after(self, more: Size) -> Size {
  claim result * @sample_size
    <= @order.carried * @sample_size + (@passed + more) * @sampled
    < (result + 1) * @sample_size

  from_belt = (@passed + more).mul_div(@sampled, @sample_size, :floor)
    else panic("a share is no more than the whole")
  @order.carried + from_belt
}

pub fn Filling.trays(self) -> Trays {
  claim result <= @order.trays
  claim result == @fruit() / @order.per_tray

  // These are the whole trays, and all of the whole trays, that its fruit makes.
  claim (result * @order.per_tray - @order.carried) * @sample_size <= @passed * @sampled
  claim ((result + 1) * @order.per_tray - @order.carried) * @sample_size > @passed * @sampled

  @fruit_after(0) / @order.per_tray
}

pub spec fn Filling.fruit_in_trays(self) -> Int { @trays() * @order.per_tray }

// The fruit in a part tray, which doesn't count.
pub fn Filling.loose_fruit(self) -> Size {
  claim result == @fruit() % @order.per_tray

  @fruit_after(0) % @order.per_tray
}

// What's left of the order for the next crop. A part tray waits for one crop only, so if this one
// finished no tray, the loose fruit is written off.
pub fn Filling.remainder(self, can_be_topped_up: Bool = false) -> Order {
  claim result.is_rest_of(@order, @trays())

  carried = if can_be_topped_up and @trays() > 0 { @loose_fruit() } else { 0 }
  Order { ..@order, trays: @order.trays - @trays(), carried }
}

pub fn Filling.is_full(self) -> Bool { @trays() == @order.trays }

pub spec fn Filling.could_gain_a_tray(self, fruit_left: Int) -> Bool {
  @order.could_gain_a_tray(@sampled, @sample_size, @passed, fruit_left)
}

pub fn Filling.can_gain_a_tray(self, fruit_left: Size) -> Bool {
  claim result == @could_gain_a_tray(fruit_left)

  not @is_full() and @fruit_after(fruit_left) / @order.per_tray > @trays()
}

pub spec fn Filling.has_room_for(self, more: Int) -> Bool {
  (@passed + more) * @sampled < (@order.trays * @order.per_tray - @order.carried + 1) * @sample_size
}

// How many more fruit go by before the order is full, or `fruit_left` if they run out first.
pub fn Filling.fruit_until_full(self, fruit_left: Size) -> Size {
  require not @is_full()
  claim result <= fruit_left and @has_room_for(result)
  claim result > 0 or fruit_left == 0

  needed = @order.trays * @order.per_tray
  if @fruit_after(fruit_left) < needed { return fruit_left }

  all_told = (needed - @order.carried).mul_div(@sample_size, @sampled, :ceiling)
    else panic("it fills in time")
  all_told - @passed
}

pub fn Filling.after(self, more: Size) -> Filling {
  proved require @has_room_for(more)

  Filling { ..self, passed: @passed + more }
}
