// The calendar, where the gardener marks rainy days and her helper's visits.
import icons { Icon }
import locale
import time { Date }
import ../../share/limits { days_on_record, days_to_book }
import ../../src/calendar
import ../../src/patios { Overview }
import ./layout { PatioLayout }

view Calendar(patio_id: Text) at "/patios/{patio_id}/calendar" in PatioLayout {
  live patio = await Server.patios.overview(patio_id)
  live marks = await Server.calendar.marks(patio_id)

  <title>"Calendar"</title>
  <h1>"Calendar"</h1>
  <div class="columns calendars">
    <RainyDays patio={@patio} marked={@marks.rainy_days}/>
    <Visits patio={@patio} marked={@marks.visits}/>
  </div>
}

view RainyDays(patio: Overview, marked: List<Date>) {
  <section class="card stack rain">
    <h2><Icon name={icons.cloud_rain}/>"Rainy days"</h2>
    <p class="muted">
      if patio.is_gardener { "Choose each day that had a good soaking. " }
      "Rain counts as watering for pots in the open, and never for sheltered ones."
    </p>
    <DayGrid
      patio={patio}
      first={1 - days_on_record}
      last={0}
      label="Rain on"
      marked={marked}
      on.choose={await Server.calendar.set_rain(patio.id, value.0, value.1)}
    >
      <Icon name={icons.cloud_rain}/>
    </DayGrid>
  </section>
}

view Visits(patio: Overview, marked: List<Date>) {
  <section class="card stack visits">
    <h2><Icon name={icons.hand_helping}/>"Helper's visits"</h2>
    <p class="muted">
      if patio.is_gardener { "Choose each day that a helper is coming. " }
      "On each visit, they water what wouldn't last until the next."
    </p>
    <DayGrid
      patio={patio}
      first={0}
      last={days_to_book - 1}
      label="Visit on"
      marked={marked}
      on.choose={await Server.calendar.set_visit(patio.id, value.0, value.1)}
    >
      <Icon name={icons.hand_helping}/>
    </DayGrid>
  </section>
}

// A button for each day from `first` to `last`, which are counted from today, in weeks that start
// on Monday. The children are drawn on each day that's marked.
view DayGrid(
  patio: Overview,
  first: Int,
  last: Int,
  label: Str,
  marked: List<Date>,
  on.choose: (Date, Bool),
  children: view(),
) {
  <div class="day-grid">
    for weekday in 1..=7 {
      <span class="weekday" aria-hidden="true">{locale.weekday_name(weekday, short: true)}</span>
    }
    for offset in first..=last {
      day = patio.today.plus_days(offset) else continue
      is_marked = marked.has(day)
      <button
        class="plain day"
        style.grid-column-start={day.weekday()}
        aria-label="{label} {locale.date(day, :weekday)}, {locale.date(day, :month_and_day)}"
        aria-pressed={is_marked}
        aria-current={if offset == 0 { "date" }}
        disabled={not patio.is_gardener}
        on.click={await on.choose((day, not is_marked))}
      >
        <span>"{day.day}"</span>
        if is_marked {
          children()
        } else if offset == 0 {
          <small>"Today"</small>
        } else if offset == first or day.day == 1 {
          <small>{locale.date(day, :short_month)}</small>
        }
      </button>
    }
  </div>
}
