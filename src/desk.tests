fn desk_with(allowance: Size) -> Desk {
  Desk(web.site("https://old.example/v1"), web.site("https://new.example"), allowance)
}

fn modern(form: Str) -> Question { Question { dictionary: :modern, form } }

const no_entries = `{"entries": []}`

test "an answer is paid for once, and nothing is sent past the allowance" {
  var desk = desk_with(2)
  var http = web.FakeHttp { replies: [web.reply(200, no_entries), web.reply(200, no_entries)] }
  with Http = edit http {
    expect desk.ask(modern("tür"))
    expect desk.ask(modern("tür"))
    expect desk.ask(Question { dictionary: :historical, form: "a&b c" })
    expect not desk.ask(modern("tor"))
    expect desk.ask(modern("tür"))
  }

  expect http.sent.map(request => request.url) == [
    "https://new.example/entries?word=t%C3%BCr", "https://old.example/v1/entries?word=a%26b%20c",
  ]
  expect not desk.answers.has(modern("tor"))
}

fn answer_to(reply: web.SendResult) -> Answer? {
  var desk = desk_with(1)
  with Http = web.FakeHttp { replies: [reply] } { expect desk.ask(modern("tür")) }
  desk.answers.get(modern("tür"))
}

test "only entries for the form that was asked about are kept" {
  reply = web.reply(200, `{"entries": [{"headword": "Tor"}, {"headword": "Tür", "extra": 1}]}`)
  expect answer_to(reply) == :entries([Entry { headword: "Tür" }])
}

test "a reply that can't be trusted is a failure, and never an absence" {
  reply = each(
    web.reply(404, no_entries),
    web.reply(302, no_entries),
    web.reply(200, "<html>"),
    web.reply(200, `{}`),
    web.reply(
      200,
      `{"entries": [{"headword": "Tür", "senses": [{"meaning": "", "from": 2, "to": 1}]}]}`,
    ),
  )
  expect answer_to(reply) == :failed
}
