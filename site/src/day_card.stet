// One production day in the list of them.
import time { Date }
import ../../src/days { FittingFlavor, ListedDay }
import ./day_parts { MinutesLeft, StageBadge, day_name, hours_of, in_tubs, link_to_day }
import ./flavor_parts { Scoop }

pub view DayCard(listed: ListedDay, today: Date, is_maker: Bool) {
  live day = listed.day

  <li class="card day">
    <div>
      <div class="row">
        <h3><a href={link_to_day(@day.date, is_maker)}>{day_name(@day.date)}</a></h3>
        <span class="end"><StageBadge stage={@day.stage}/></span>
      </div>
      <p class="muted">
        if @day.date == today { <strong>"Today"</strong> ", " }
        if @day.date.year != today.year { "{@day.date.year}, " }
        {hours_of(@day.setup)}
      </p>
    </div>
    <div class="row">
      <span class="tubs" class.muted={listed.tubs == 0}>
        {tubs_in_words(listed.tubs, is_maker)}
      </span>
      if listed.tubs_canceled > 0 {
        <span class="badge warning">"{listed.tubs_canceled} canceled by the creamery"</span>
      }
    </div>
    if @day.stage is :taking_orders {
      <Fitting flavors={listed.fitting}/>
      <footer><MinutesLeft day={@day}/></footer>
    }
  </li>
}

fn tubs_in_words(tubs: Int, is_maker: Bool) -> Text {
  match (tubs, is_maker) {
    (0, true) => "No tubs ordered"
    (0, false) => "You have no tubs"
    (_, true) => "{in_tubs(tubs)} ordered"
    (_, false) => "You have {in_tubs(tubs)}"
  }
}

view Fitting(flavors: List<FittingFlavor>) {
  <div class="fitting">
    for flavor in flavors {
      <span data-tip={flavor.name}>
        <Scoop tint={flavor.tint}/><span class="sr-only">{flavor.name}</span>
      </span>
    }
    <small class="muted">
      if flavors.is_empty() {
        "Nothing more fits"
      } else {
        {flavors.size.with_noun("flavor still fits", "flavors still fit")}
      }
    </small>
  </div>
}
