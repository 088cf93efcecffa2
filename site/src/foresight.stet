// Keeps a forecast of the saved plan.
import worker
import ./forecast { Forecast }
import ./saving

// The last forecast that was finished, which is of an earlier plan while the next is worked out.
pub var foretold: Forecast? = none

pub live is_catching_up = not (@foretold is some(ahead) and ahead.is_of(saving.season))

// Each booking costs a search, so a change is shown first, and they're made off the page's thread.
task foretell {
  restart on saving.season

  now = copy saving.season
  if not now.diary.bookings.is_empty() and await worker.run(() => Forecast(now)) is some(ahead) {
    @foretold = ahead
    return
  }

  // There's nothing to search for, or else no worker could be started.
  @foretold = Forecast(now)
}
