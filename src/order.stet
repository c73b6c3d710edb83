// What one restaurant has ordered for one production day.

pub type Tubs = Int where 0 <= it <= 999, "Enter from 0 to 999 tubs."

pub data Order {
  accepted: Map<Text, Tubs> = Map(),  // by flavor id
}

pub fn Order.tubs_of(self, flavor_id: Str) -> Tubs { @accepted.get(flavor_id) else 0 }

pub fn Order.set_tubs(edit self, flavor_id: Str, tubs: Tubs) {
  if tubs == 0 { _ = @accepted.swap_remove(flavor_id) } else { @accepted[flavor_id] = tubs }
}

pub fn Order.is_empty(self) -> Bool { @accepted.is_empty() }
