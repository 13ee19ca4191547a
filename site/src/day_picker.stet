import icons { Icon }
import time { Date }
import ./words { say }

// `chosen` is none for today, so that a screen that's left open moves on at midnight.
pub view DayPicker(edit chosen: Date?, today: Date) {
  live day = @chosen else today

  <div class="row day-picker">
    <button class="icon" aria-label={say(:day_before)} on.click={@chosen = @day.plus_days(-1)}>
      <Icon name={icons.chevron_left}/>
    </button>
    <input type="date" aria-label={say(:day)} value={@day} on.change={@chosen = value}/>
    <button class="icon" aria-label={say(:day_after)} on.click={@chosen = @day.plus_days(1)}>
      <Icon name={icons.chevron_right}/>
    </button>
    <button class="ghost" disabled={@day == today} on.click={@chosen = none}>{say(:today)}</button>
  </div>
}
