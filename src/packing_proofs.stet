// What the claims about a cancellation mean. None of this runs.
part of packing

spec fn has_canceled(
  before: State,
  after: State,
  seen: OrderedTubs,
  tubs: Int,
  reason: Reason,
) -> Bool {
  OrderedTubs { date, restaurant_id, flavor_id, .. } = seen
  old_order = before.saved_order(date, restaurant_id) else return false
  new_order = after.saved_order(date, restaurant_id) else return false
  lost = Tubs.of(tubs) else return false
  after.orders.differs_only_at(before.orders, (date, restaurant_id))
    and old_order.tubs_of(flavor_id) == seen.tubs
    and new_order.tubs_of(flavor_id) == seen.tubs - tubs
    and new_order.canceled == old_order.canceled + [Cancellation { flavor_id, tubs: lost, reason }]
    and new_order.only_cancels(old_order)
}
