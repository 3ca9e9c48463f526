// The plates that a relative is asked to spell.
import ../../src/spelling { Request }
import ./plate_picture { PlatePicture }
import ./status { agreed_lettering, StatusBadge }

pub view RequestList(requests: List<Request>) {
  if requests.is_empty() {
    <p class="empty">"You aren't asked to spell any plate. When you are, you'll get an email."</p>
  }
  <ul class="requests">
    for request in requests.sorted_by(it => not it.me.is_awaited) {
      <li class="card">
        <PlatePicture
          occasion={request.occasion}
          lettering={agreed_lettering(request.lines, request.date_style)}
        />
        <div class="stack">
          <h2><a href="/spell/{request.id}">{request.message}</a></h2>
          <p class="muted">"{request.occasion.title}, with {request.other.name}"</p>
          <p><RequestBadge request={request}/></p>
        </div>
      </li>
    }
  </ul>
}

pub view RequestBadge(request: Request) {
  if request.me.is_awaited {
    <span class="badge warning">"Your turn"</span>
  } else if request.other.is_awaited {
    <span class="badge">"Waiting for {request.other.name}"</span>
  } else {
    <StatusBadge status={request.status}/>
  }
}
