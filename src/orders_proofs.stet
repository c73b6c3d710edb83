// What the claims about a menu mean. None of this runs.
part of orders

// Each one is listed, with its flavor's name, its tubs and the maker's reason.
spec fn shows_cancellations(shown: [CanceledTubs], db: State, saved: [Cancellation]) -> Bool {
  shown.size == saved.size and every i in 0..saved.size {
    db.flavors.row(saved[i].flavor_id) is some(flavor)
      and shown[i].flavor == flavor.recipe.name
      and shown[i].tubs == saved[i].tubs
      and shown[i].reason == saved[i].reason
  }
}
