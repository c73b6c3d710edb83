// What one restaurant has ordered for one production day.

pub type Tubs = Int where 0 <= it <= 999, "Enter from 0 to 999 tubs."

pub type Reason = Text
  where not it.is_blank() and it.char_count() <= 200, "Give a reason of up to 200 characters."

// Tubs that were accepted, and that a maker then canceled.
pub data Cancellation { flavor_id: Text, tubs: Tubs, reason: Reason }

pub data Order {
  accepted: Map<Text, Tubs> = Map(),  // by flavor id
  canceled: List<Cancellation> = [],
}

pub fn Order.tubs_of(self, flavor_id: Str) -> Tubs { @accepted.get(flavor_id) else 0 }

pub fn Order.set_tubs(edit self, flavor_id: Str, tubs: Tubs) {
  if tubs == 0 { _ = @accepted.swap_remove(flavor_id) } else { @accepted[flavor_id] = tubs }
}

pub fn Order.cancel(edit self, flavor_id: Str, tubs: Tubs, reason: Reason) {
  require tubs <= @tubs_of(flavor_id)
  claim @only_cancels(old self)
  claim every id: Text {
    @tubs_of(id) == (old self).tubs_of(id) - if id == flavor_id { tubs } else { 0 }
  }

  claim @canceled == old @canceled + [Cancellation { flavor_id, tubs, reason }]

  @canceled.push(Cancellation { flavor_id, tubs, reason })
  @set_tubs(flavor_id, @tubs_of(flavor_id) - tubs)
}

// Whether it has accepted or canceled tubs of the flavor.
pub fn Order.mentions(self, flavor_id: Str) -> Bool {
  @tubs_of(flavor_id) > 0 or @canceled.any(it => it.flavor_id == flavor_id)
}

pub fn Order.is_empty(self) -> Bool { @accepted.is_empty() and @canceled.is_empty() }

// Whether no tubs have been added since `earlier`, and just those that have gone are recorded.
pub fn Order.only_cancels(self, earlier: Order) -> Bool {
  @accepted.all((id, tubs) => tubs <= earlier.tubs_of(id))
    and earlier.accepted.all(
      (id, tubs) => tubs - @tubs_of(id) == @tubs_canceled(id) - earlier.tubs_canceled(id)
    )
    and @canceled.starts_with(earlier.canceled)
    and @canceled[earlier.canceled.size..].all(it => it.tubs <= earlier.tubs_of(it.flavor_id))
}

fn Order.tubs_canceled(self, flavor_id: Str) -> Int {
  @canceled.filter(it => it.flavor_id == flavor_id).sum(it => it.tubs)
}
