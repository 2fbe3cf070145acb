import ../outcomes { Answer, Store, Ticket }

pub const day = 24h
pub const year = 365 * day

pub fn at(since_start: Duration) -> Moment { Moment.from_seconds(1_800_000_000) + since_start }

// Begins a request that has to be new.
pub fn start(edit store: Store, key: Str, now: Moment, body: Str = "body") -> Ticket {
  :new(ticket) = store.begin(key, body, now) else panic("{key} isn't new")
  ticket
}

// Takes up a release, by beginning a request that has to be offered again.
pub fn take_up(edit store: Store, key: Str, now: Moment) -> Ticket {
  :again(ticket) = store.begin(key, "body", now) else panic("{key} isn't offered again")
  ticket
}

// Carries out a new request. Unless a reply is given, it has one that names its key.
pub fn serve(edit store: Store, key: Str, now: Moment, reply: Str? = none) {
  store.finish(start(edit store, key, now), reply else "reply to {key}", now)
}

// Begins requests until the disk is full.
pub fn fill(edit store: Store, prefix: Str = "k", now: Moment = at(0s)) -> List<Ticket> {
  var tickets = List<Ticket>()
  loop {
    tickets.push(start(edit store, "{prefix}{tickets.size}", now) catch :full { return tickets })
  }
}

// Sends a request, and returns the answer in words, or the reply if there is one.
pub fn ask(edit store: Store, key: Str, now: Moment, body: Str = "body") -> Text {
  describe(store.begin(key, body, now))
}

pub fn describe(answer: Answer) -> Text {
  match answer {
    :new(_) => "new"
    :again(_) => "again"
    :in_progress => "in progress"
    :finished(reply) => reply.utf8_lossy()
    :conflict => "conflict"
    :unresolved => "unresolved"
  }
}

// The unresolved requests, each as its key and any note.
pub fn listed(store: Store) -> List<Text> {
  store.unresolved().map(ticket => {
    key = ticket.key.utf8_lossy()
    if ticket.note is some(note) { "{key}: {note.utf8_lossy()}" } else { key }
  })
}
