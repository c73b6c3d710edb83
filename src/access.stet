// Who may see and do what. An export that's only for makers takes `Staff`, and the rest ask here.
import calls
import server/backend { User }
import ./roles { Role }

pub fn check_let_in(user: User) {
  if user.role < Role.restaurant.rank() {
    fail calls.forbidden("Thanks for joining. You can order once the creamery has let you in.")
  }
}
