// Says which week the page is showing, and takes her to another.
import icons { Icon }
import ../desk
import ../foresight
import ../saving
import ../weeks { Week }

// Shows that week from the top of the page, and tells a screen reader of it.
pub fn turn_to(week: Week) {
  desk.open(week)
  await next_draw()
  Window.focus("dateline")
  Window.scroll_into_view("masthead")
}

// This heads the map, in print too.
pub view Dateline() {
  <div class="dateline">
    <p id="dateline" tabindex="-1"><WeekShown/></p>
    <a href="#diary">"To the diary"</a>
  </div>
}

pub view WeekShown() {
  "The week of {weeks.full_name(desk.outlook.week())}"
  if desk.is_ahead {
    ", "
    <strong class="to-come">
      if foresight.is_catching_up { "a week to come, still catching up" } else { "a week to come" }
    </strong>
  }
}

// This stays in sight for as long as a week to come is open.
pub view AheadBanner() {
  if not desk.is_ahead { return }

  <div class="ahead-banner">
    <p>
      <strong>"A week to come: {weeks.name(desk.outlook.week())}."</strong>
      <span class="wide-only">" Only bookings can be changed from here."</span>
    </p>
    <button class="small" on.click={await turn_to(saving.season.week())}>
      <Icon name={icons.arrow_left}/>"Back to this week"
    </button>
  </div>
}
