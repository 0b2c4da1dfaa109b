// The calendar, where the gardener marks rainy days and her helper's visits, and plans her limits.
import icons { Icon }
import locale
import time { Date }
import widgets/toasts
import ../../share/limits { days_on_record, days_to_book }
import ../../src/calendar { Marks }
import ../../src/garden { Limit }
import ../../src/patios { Overview }
import ./layout { Field, PatioLayout }
import ./words

view Calendar(patio_id: Text) at "/patios/{patio_id}/calendar" in PatioLayout {
  live patio = await Server.patios.overview(patio_id)
  live marks = await Server.calendar.marks(patio_id)

  <title>"Calendar"</title>
  <h1>"Calendar"</h1>
  <div class="columns calendars">
    <div class="stack">
      <RainyDays patio={@patio} marked={@marks.rainy_days}/>
      <Visits patio={@patio} marked={@marks.visits}/>
    </div>
    <Limits patio={@patio} marks={@marks}/>
  </div>
}

view RainyDays(patio: Overview, marked: List<Date>) {
  <section class="card stack rain">
    <h2><Icon name={icons.cloud_rain}/>"Rainy days"</h2>
    <p class="muted">
      if patio.is_gardener { "Choose each day that had a good soaking. " }
      "Rain counts as watering for pots in the open, and never for sheltered ones."
    </p>
    <DaysToMark
      patio={patio}
      first={1 - days_on_record}
      last={0}
      label="Rain"
      marked={marked}
      on.choose={await Server.calendar.set_rain(patio.id, value.0, value.1)}
    >
      <Icon name={icons.cloud_rain}/>
    </DaysToMark>
  </section>
}

view Visits(patio: Overview, marked: List<Date>) {
  <section class="card stack visits">
    <h2><Icon name={icons.hand_helping}/>"Helper's visits"</h2>
    <p class="muted">
      if patio.is_gardener { "Choose each day that a helper is coming. " }
      "On each visit, they water what wouldn't last until the next."
    </p>
    <DaysToMark
      patio={patio}
      first={0}
      last={days_to_book - 1}
      label="Visit"
      marked={marked}
      on.choose={await Server.calendar.set_visit(patio.id, value.0, value.1)}
    >
      <Icon name={icons.hand_helping}/>
    </DaysToMark>
  </section>
}

view Limits(patio: Overview, marks: Marks) {
  var first: Date? = none
  var last: Date? = none

  // One press picks a day, and a second, on a later day, makes it a run.
  fn pick(day: Date) {
    if @first is some(start) and @last is none and start < day {
      @last = day
    } else {
      @first = day
      @last = none
    }
  }

  <section class="card stack limits">
    <h2><Icon name={icons.gauge}/>"Daily limits"</h2>
    <p class="muted">
      if patio.is_gardener {
        "Choose a day, or the first and last of a run, and set its limit. "
      }
      "The usual limit is {words.points(marks.usual_limit)}, and 0 is a rest day."
    </p>
    <DayGrid today={patio.today} first={0} last={days_to_book - 1}>
      view cell(day, _) {
        limit = marks.chosen_limits.get(day) else marks.usual_limit
        <DayButton
          patio={patio}
          day={day}
          class.chosen={marks.chosen_limits.has(day)}
          aria-label="Limit on {words.long_day(day)}: {words.points(limit)}"
          aria-pressed={@first is some(start) and start <= day <= (@last else start)}
          on.click={pick(day)}
        >
          if day.day == 1 { <small>{locale.date(day, :short_month)}</small> }
          <span>"{day.day}"</span>
          <small class="points">
            if limit == 0 { "Rest" } else { {limit.with_noun("pt", "pts")} }
          </small>
        </DayButton>
      }
    </DayGrid>
    if patio.is_gardener {
      <LimitsForm
        patio={patio}
        usual_limit={marks.usual_limit}
        first={edit @first}
        last={edit @last}
      />
    }
  </section>
}

view LimitsForm(patio: Overview, usual_limit: Limit, edit first: Date?, edit last: Date?) {
  live hint = if usual_limit > 0 {
    "In points. Your usual limit takes back what you chose for those days."
  } else {
    "In points. A rest day that you set is kept, even if you raise your usual limit."
  }

  fn save(limit: Limit) {
    start = @first else return
    await Server.calendar.set_limits(patio.id, start, @last else start, limit)
    @first = none
    @last = none
    toasts.show("Your limit is saved.", kind: :success)
  }

  <form on.submit={await save(form)}>
    <div class="columns run-fields">
      <Field label="First day" type="date" value={edit @first} required/>
      <Field label="Last day" hint="Blank for one day." type="date" value={edit @last}/>
    </div>
    <Field label="Limit" hint={@hint} name="limit" type="number" value="0" required/>
    <footer><button class="primary">"Set limit"</button></footer>
  </form>
}

// A press on a day marks it, or takes its mark off. The children are drawn on each that's marked.
view DaysToMark(
  patio: Overview,
  first: Int,
  last: Int,
  label: Str,
  marked: List<Date>,
  on.choose: (Date, Bool),
  children: view(),
) {
  <DayGrid today={patio.today} first={first} last={last}>
    view cell(day, offset) {
      is_marked = marked.has(day)
      <DayButton
        patio={patio}
        day={day}
        aria-label="{label} on {words.long_day(day)}"
        aria-pressed={is_marked}
        on.click={await on.choose((day, not is_marked))}
      >
        <span>"{day.day}"</span>
        if is_marked {
          children()
        } else if offset == 0 {
          <small>"Today"</small>
        } else if offset == first or day.day == 1 {
          <small>{locale.date(day, :short_month)}</small>
        }
      </DayButton>
    }
  </DayGrid>
}

// A cell for each day from `first` to `last`, which are counted from today, in weeks that start on
// Monday. `cell` is given the day and that count.
view DayGrid(today: Date, first: Int, last: Int, cell: view(Date, Int)) {
  <div class="day-grid">
    for weekday in 1..=7 {
      <span class="weekday" aria-hidden="true">{locale.weekday_name(weekday, short: true)}</span>
    }
    for offset in first..=last {
      day = today.plus_days(offset) else continue
      cell(day, offset)
    }
  </div>
}

view DayButton(patio: Overview, day: Date, children: view(), ...button) {
  <button
    class="plain day"
    style.grid-column-start={day.weekday()}
    aria-current={if day == patio.today { "date" }}
    disabled={not patio.is_gardener}
    ...
  >
    children()
  </button>
}
