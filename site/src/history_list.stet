// What has happened to a plate, newest first.
import widgets/relative_time { RelativeTime }
import ../../src/history { Entry }

pub view HistoryList(entries: List<Entry>) {
  <h2>"History"</h2>
  <ol class="history">
    for i, entry in entries key entries.size - i {
      <li>
        <strong>{entry.summary}</strong>
        <small class="muted"><RelativeTime at={entry.at} is_past={true}/></small>
        for detail in entry.details { <p class="detail">{detail}</p> }
      </li>
    }
  </ol>
}
