// The diary: which week it is, what's booked, and how the weeks to come look.
import icons { Icon }
import ../desk
import ../edits
import ../saving
import ../weeks
import ./bookings { Bookings }
import ./monday_form { MondayForm }
import ./weeks_ahead { WeeksAhead }

pub view DiarySection() {
  var is_setting_monday = false

  week = saving.season.week()

  <section id="diary" class="diary" tabindex="-1">
    <header>
      <hgroup>
        <h2>"The Diary"</h2>
        <p class="this-week">"It’s now the week of {weeks.full_name(week)}."</p>
      </hgroup>
      <div class="row">
        if saving.season.diary.bookings.is_empty() {
          <button class="link" disabled={desk.is_ahead} on.click={@is_setting_monday = true}>
            "Set another Monday"
          </button>
        }
        <button
          disabled={desk.is_ahead}
          on.click={edits.take_step(:move_on)}
          on.keydown.enter={if event.repeat { event.prevent_default() }}
        >
          "Move on to {weeks.name(week + 1)}"<Icon name={icons.arrow_right}/>
        </button>
      </div>
    </header>
    <div class="opening">
      <Bookings/>
      <WeeksAhead/>
    </div>
    if @is_setting_monday { <MondayForm on.close={@is_setting_monday = false}/> }
  </section>
}
