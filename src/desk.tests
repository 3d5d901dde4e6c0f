fn desk_with(allowance: Size) -> Desk {
  Desk(web.site("https://old.example/v1"), web.site("https://new.example"), allowance)
}

fn modern(form: Str) -> Question { Question { dictionary: :modern, form } }

const no_entries = `{"entries": []}`

test "an answer is paid for once, and nothing is sent past the allowance" {
  var desk = desk_with(2)
  var http = web.FakeHttp { replies: [web.reply(200, no_entries), web.reply(200, no_entries)] }
  with Http = edit http {
    expect desk.ask(modern("tür"))
    expect desk.ask(modern("tür"))
    expect desk.ask(Question { dictionary: :historical, form: "a&b c" })
    expect not desk.ask(modern("tor"))
    expect desk.ask(modern("tür"))
  }

  expect http.sent.map(request => request.url) == [
    "https://new.example/entries?word=t%C3%BCr", "https://old.example/v1/entries?word=a%26b%20c",
  ]
  expect not desk.answers.has(modern("tor"))
}

fn answer_to(reply: web.SendResult) -> Answer? {
  var desk = desk_with(1)
  with Http = web.FakeHttp { replies: [reply] } { expect desk.ask(modern("tür")) }
  desk.answers.get(modern("tür"))
}

test "only entries for the form that was asked about are kept" {
  reply = web.reply(200, `{"entries": [{"headword": "Tor"}, {"headword": "Tür", "extra": 1}]}`)
  expect answer_to(reply) == :entries([Entry { headword: "Tür" }])
}

test "a reply that can't be trusted is a failure, and never an absence" {
  reply = each(
    web.reply(404, no_entries),
    web.reply(302, no_entries),
    web.reply(200, "<html>"),
    web.reply(200, `{}`),
    web.reply(
      200,
      `{"entries": [{"headword": "Tür", "senses": [{"meaning": "", "from": 2, "to": 1}]}]}`,
    ),
  )
  expect answer_to(reply) == :failed
}

// ## Pauses

table Mood  | status: u16 | retry_after: Int? {
  willing   | 200         | none
  busy      | 429         | 20
  down      | 503         | 60
  away      | 429         | 61
  broken    | 500         | none
  unwilling | 403         | none
}

// Answers in each mood in turn, and fails the test if a host is called during its pause.
type MoodyServers { moods: List<Mood>, paused_until: Map<Text, MonotonicTime> = Map() }

MoodyServers is Http {
  forward send_listed, send_public, count_try, new_call, read, write, finish, close, socket_headers
  forward accept_socket, run_socket, receive, send_message, unsent_bytes, wait_until_sent
  forward close_socket, wait_to_retry

  fn send(edit self, url: Url, _via: web.Route, _request: web.Request) -> Http.send {
    host = Str(url).cut('.').0
    if @paused_until.get(host) is some(end) { expect Clock.monotonic() >= end }

    mood = @moods.pop() else :willing
    seconds = mood.retry_after else return :ok(web.reply(mood.status, no_entries))
    @paused_until[host] = Clock.monotonic() + Duration.from_seconds(seconds)
    :ok(web.reply(mood.status, headers: [("retry-after", "{seconds}")]))
  }
}

test "however the dictionaries answer, neither is called during a pause that it asked for" (
  moods: List<Mood>,
  asked: [Dictionary; 8],
) {
  var desk = desk_with(16)
  with Http = MoodyServers { moods } {
    for at, dictionary in asked {
      expect desk.ask(Question { dictionary, form: "{at}" }) or desk.has_given_up_on_both()
    }
  }
}
