// Everything that has been recorded, with when and by whom.
import icons { Icon }
import locale
import ../../src/history { Line, Page }
import ./layout { Shell }

view HistoryScreen(
  sponsor: Text? = none,
  panel: Int? = none,
  before: Text? = none,
) at "/history" in Shell {
  live page = await Server.history.list(sponsor, panel, before)

  <title>"History"</title>
  <main class="flow narrow">
    <header>
      <hgroup>
        <h1>"History"</h1>
        <p>
          if sponsor is not none {
            "What's been recorded about this business"
          } else if panel is some(number) {
            "What's been recorded about panel {number}"
          } else {
            "Everything that's been recorded, newest first"
          }
        </p>
      </hgroup>
    </header>
    <Lines lines={@page.lines}/>
    if @page.older is some(cursor) {
      <p><a href={older_link(sponsor, panel, cursor)}>"Older entries"</a></p>
    }
  </main>
}

fn older_link(sponsor: Text?, panel: Int?, cursor: Str) -> Href {
  if sponsor is some(id) { return "/history?sponsor={id}&before={cursor}" }
  if panel is some(number) { return "/history?panel={number}&before={cursor}" }
  "/history?before={cursor}"
}

const recent_count = 6

// The newest few lines, for a sponsor's or a panel's own page.
pub view RecentHistory(page: Page, more: Href) {
  <section>
    <h2>"History"</h2>
    <Lines lines={page.lines[..min(recent_count, page.lines.size)]}/>
    if page.lines.size > recent_count { <p><a href={more}>"See it all"</a></p> }
  </section>
}

view Lines(lines: [Line]) {
  if lines.is_empty() { <p class="empty">"Nothing has been recorded yet."</p> }
  <ul class="list history">
    for line in lines {
      <li>
        <span class="mark mark-{line.kind.name}">
          match line.kind {
            :entry => <Icon name={icons.pen_line}/>
            :renewal => <Icon name={icons.check}/>
            :wishes => <Icon name={icons.star}/>
            :departure => <Icon name={icons.door_open}/>
            :offer => <Icon name={icons.phone}/>
            :pass => <Icon name={icons.skip_forward}/>
            :move => <Icon name={icons.move_right}/>
            :rink => <Icon name={icons.wrench}/>
          }
        </span>
        <div>
          <span class="sentence">{line.text}</span>
          <small>"{locale.date_time(line.at)} · {line.by}"</small>
        </div>
      </li>
    }
  </ul>
}
