// What has happened to a plate, newest first.
import widgets/relative_time { RelativeTime }
import ../../src/history { Entry, Phrase }
import ./as_typed { AsTyped }

pub view HistoryList(entries: List<Entry>) {
  <h2>"History"</h2>
  <ol class="history">
    for i, entry in entries key entries.size - i {
      <li>
        <strong>{entry.summary}</strong>
        <small class="muted"><RelativeTime at={entry.at} is_past={true}/></small>
        for j, detail in entry.details key j { <Detail phrases={detail}/> }
      </li>
    }
  </ol>
}

view Detail(phrases: List<Phrase>) {
  <p class="detail">
    for i, phrase in phrases key i {
      match phrase {
        :words(text) => "{text}"
        :answer(text) => <AsTyped>{text}</AsTyped>
      }
    }
  </p>
}
