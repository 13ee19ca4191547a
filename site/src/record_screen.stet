// The record of what officers have done.
import avatar { Avatar }
import locale
import ../../src/record
import ./layout { Shell }

view RecordScreen(before: Text? = none) at "/record" in Shell {
  live page = await Server.record.page(before)

  <title>"Record"</title>
  <hgroup>
    <h1>"Record"</h1>
    <p>"Every change to the river, closures, fishers, permits and rice. Nobody can edit it."</p>
  </hgroup>
  if @page.lines.is_empty() { <p class="empty">"Nothing has been done yet."</p> }
  <ul class="list record">
    for line in @page.lines {
      <li>
        <Avatar name={line.officer}/>
        <div class="lines">
          <strong>{line.what}</strong>
          if not line.was.is_empty() { <del>{line.was}</del> }
          if not line.is_now.is_empty() { <span>{line.is_now}</span> }
          <small>"{line.officer_label} · {locale.date_time(line.at, zone: "Asia/Dhaka")}"</small>
        </div>
      </li>
    }
  </ul>
  <nav class="row" aria-label="Pages">
    if before is not none { <a href="/record">"Newest"</a> }
    if @page.next is some(next) { <a href="/record?before={next}" class="end">"Older"</a> }
  </nav>
}
