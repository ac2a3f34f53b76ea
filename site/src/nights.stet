// The row of nights to choose from, and what the player is told about one.
import icons { Icon }
import ./progress
import ./rules/day { Day }
import ./rules/order

pub view Chooser(chosen: Day, on.choose: Day) {
  <div class="nights" role="group" aria-label="Nights">
    for day in Day.all {
      is_filled = progress.week.has_filled(day)
      is_open = progress.week.is_open(day)
      <button
        aria-label={if is_filled { "{day.title}, order filled" } else { day.title }}
        aria-pressed={day == chosen}
        class.filled={is_filled}
        disabled={not is_open}
        on.click={on.choose(day)}
      >
        <Icon
          name={if is_filled { icons.check } else if is_open { icons.moon } else { icons.lock }}
        />
        {day.title[..3]}
      </button>
    }
  </div>
}

pub view Brief(day: Day) {
  <p class="brief" aria-live="polite">
    <strong>"{day.title}."</strong>
    if day.news() is some(news) { " {news}" }
    " The baker wants " <strong>{order.words(day)}</strong> "."
  </p>
}
