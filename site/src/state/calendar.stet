// Today's date, where the mason is.
import locale
import time { Date }

pub var today = local_today()

fn local_today() -> Date { locale.local_date(Clock.now()) else time.date(Clock.now()) }

// `today` can be a minute behind, or more after a sleep, so this goes before anything is dated.
pub fn catch_up() { @today = local_today() }

// The page may be left open from one visit to the next.
task follow_the_calendar {
  loop {
    await sleep(1m)
    catch_up()
  }
}
