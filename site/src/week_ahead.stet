// A chart of the effort that each of the next seven days should take.
import icons { Icon }
import locale
import ../../src/plans { DayInBrief }

pub view WeekAhead(week: List<DayInBrief>) {
  live tallest = max(1, week.map(day => max(day.effort, day.limit)).max() else 1)

  <section class="card stack week-ahead">
    <hgroup>
      <h2>"The week ahead"</h2>
      <p>"Each day's effort against its limit, if it doesn't rain."</p>
    </hgroup>
    <ol class="week">
      for i, day in week {
        <DayColumn day={day} is_today={i == 0} tallest={@tallest}/>
      }
    </ol>
  </section>
}

view DayColumn(day: DayInBrief, is_today: Bool, tallest: Int) {
  <li>
    <span class="day-name">
      if is_today { "Today" } else { {locale.date(day.day, :short_weekday)} }
    </span>
    <span class="plot" aria-hidden="true">
      <span class="track" style.height="{day.limit * 100 / tallest}%"></span>
      <span class="bar" style.height="{day.effort * 100 / tallest}%"></span>
    </span>
    <span class="figure">"{day.effort} of {day.limit}"</span>
    <span class="remark" class.warning={day.left_dry > 0}>
      if day.is_visit_day {
        <Icon name={icons.hand_helping}/>
        "Visit"
      } else if day.left_dry > 0 {
        "{day.left_dry} left dry"
      }
    </span>
  </li>
}
