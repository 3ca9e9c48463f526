// What has happened to a plate, newest first.
import widgets/relative_time { RelativeTime }
import ../../src/history { Entry, Phrase }
import ./as_typed { AsTyped }

pub view HistoryList(entries: List<Entry>) {
  <h2>"History"</h2>
  <ol class="history">
    for i, entry in entries key entries.size - i {
      <li>
        <strong><Phrases phrases={entry.summary}/></strong>
        <small class="muted"><RelativeTime at={entry.at} is_past={true}/></small>
        for j, detail in entry.details key j {
          <p class="detail"><Phrases phrases={detail}/></p>
        }
      </li>
    }
  </ol>
}

view Phrases(phrases: List<Phrase>) {
  for i, phrase in phrases key i {
    match phrase {
      :words(text) => "{text}"
      :person(name, email) => <Person name={name} email={email}/>
      :answer(text) => <AsTyped>{text}</AsTyped>
    }
  }
}

// The address comes first, so that nothing in the name can be read before it.
view Person(name: Str, email: Str) {
  <span class="person">
    <span class="address" translate="no">{email}</span> " (" <bdi>{name}</bdi> ")"
  </span>
}
