// What the server saves, and the rules that it follows. Rows are held in memory, and each change is
// synced to a log on disk before the reply is sent.
import calls
import time { Date }
import unicode
import zone
import server/members
import server/saved_state
import server/store
import ../share/recipe { Recipe }
import ./day { Day }
import ./roles { Role }

// A form shows the message that follows each `where`.
pub type UserName = Text
  where not it.is_blank() and it.char_count() <= 100, "Enter a name of up to 100 characters."

pub data Flavor { recipe: Recipe, is_on_menu: Bool = true }
pub data FlavorIndexes { name: store.Index<Text> }

pub FlavorIndexes is store.Indexes<Text, Flavor> {
  fn add_keys(edit self, _id: Text, flavor: Flavor) {
    @name.add_unique(unicode.name_key(flavor.recipe.name))
  }
}

pub type State {
  // By user id. Show these to others, and not email addresses.
  pub names: store.Table<Text, UserName> = store.Table(),
  pub flavors: store.Table<Text, Flavor, store.InMemory, FlavorIndexes> = store.Table(),  // by id
  pub days: store.Table<Date, Day> = store.Table(),
}

pub State is store.Tables

pub fn State.flavor(self, id: Str) -> Flavor {
  @flavors.get(id) else fail calls.not_found("There's no such flavor.")
}

pub fn State.flavors_by_name(self) -> List<(Text, Flavor)> {
  @flavors.all_by(it => it.name).to_list()
}

pub fn State.day(self, date: Date) -> Day {
  @days.get(date) else fail calls.not_found("There's no production day on that date.")
}

// Whatever changes a day saves it through this, which refuses one that would overrun.
pub fn State.save_day(edit self, date: Date, planned: Day) {
  claim succeeds == planned.fits()

  if not planned.fits() {
    (needed, minutes) = (planned.minutes_used(), planned.setup.minutes)
    fail calls.invalid(
      "The tubs for {in_words(date)} would take {needed} minutes with their washes, and that day would have only {minutes}."
    )
  }

  @days.put(date, planned)
}

pub fn in_words(date: Date) -> Text { zone.format("%A, %B %-d", date.start_of_day()) }

pub const database = saved_state.Database<State>.new()

// Users sign in with an email address that they've shown is theirs. Their session is in a cookie.
pub const store_options: saved_state.Options = saved_state.Options {
  members: members.Options {
    token_transport: :cookie,
    names: :confirmed_emails,
    // So that an admin who leaves can be removed by another. Any admin can then demote or disable
    // the rest, so say that in your README.
    top_role: Role.admin.rank(),
  },
}

pub State is saved_state.Stored {
  keeps_members = true
  keeps_jobs = true
  staff_role = Role.maker.rank()  // The lowest rank for an export that takes `Staff`.

  // This runs after every change, whichever mutation, job or sign-up made it. If a rule is broken,
  // nothing is saved. To add a rule, copy one of these, and test it in state.tests.
  fn rules(before: State, after: State, edit tx: saved_state.Tx) {
    // A new table won't compile until it's listed here. Give it a rule, or write `name: _`.
    State { names, flavors, days } = after

    only_own_name = names.all_changes(before.names, (member_id, _, _) => member_id == tx.user_id)
    tx.guard_rule(
      "only a maker can set someone else's name",
      only_own_name or tx.role >= Role.maker.rank(),
    )

    is_maker = tx.role >= Role.maker.rank()
    same_flavors = flavors.all_changes(before.flavors, (_, _, _) => false)
    tx.guard_rule("only a maker can change a flavor", is_maker or same_flavors)

    same_days = days.all_changes(before.days, (_, _, _) => false)
    tx.guard_rule("only a maker can plan a day", is_maker or same_days)
  }

  fn invariants(before: State, after: State, edit checks: saved_state.Checks) {
    all_fit = after.days.all_changes(before.days, (_, _, planned) => planned?.fits() else true)
    kept_all_fit = checks.keeps_rule("a day's batches and washes fit its minutes", all_fit)
    proved require kept_all_fit
  }
}
