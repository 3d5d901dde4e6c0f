// Puts questions to the two dictionaries, counts the requests and keeps the answers. No other
// module uses the network.
import json { Json }
import web { Http }
import ./dictionary { Answer, Dictionary, Entry, Question }
import ./letter

const request_timeout: Duration = 10s

pub type Desk {
  historical: web.Site,
  modern: web.Site,
  pub readonly requests_left: Size,
  pub readonly answers: Map<Question, Answer> = Map(),
  // The latest reason for which each dictionary failed to answer.
  pub readonly troubles: Map<Dictionary, Text> = Map(),
}

pub fn Desk.new(historical: web.Site, modern: web.Site, allowance: Size) -> Desk {
  claim result.requests_left == allowance

  Desk { historical, modern, requests_left: allowance }
}

// Returns false if the question needs a request, and the allowance has none left.
pub fn Desk.ask(edit self, question: Question) -> Bool {
  // Every request comes out of the allowance, and none is sent for an answer that's known.
  claim Http.send.calls.size <= old @requests_left - @requests_left
  claim if (old @answers).has(question) { Http.send never called }
  claim result == ((old @answers).has(question) or old @requests_left > 0)

  if @answers.has(question) { return true }
  if @requests_left == 0 { return false }
  @requests_left -= 1

  site = match question.dictionary {
    :historical => @historical
    :modern => @modern
  }

  @answers[question] = Answer.entries(fetch(site, question.form)) catch trouble {
    @troubles[question.dictionary] = trouble.reason
    :failed
  }

  true
}

type Trouble { reason: Text }

data Reply is Json { entries: List<Entry> }

fn fetch(site: web.Site, form: Str) -> List<Entry> {
  claim Http.send.calls.size <= 1

  // Without :once, the client would resend a GET whose connection closed, and we couldn't count it.
  api = web.Client { site, timeout: request_timeout }
  sent = api.send("/entries?word={form}", web.Request { effect: :once })
  :response(response) = sent else fail Trouble { reason: sent.describe() }

  // A 404 is trouble too, or a mistyped address would make every word "not found".
  if response.status != 200 {
    fail Trouble { reason: "it answered with status {response.status}" }
  }

  reply = json.decode<Reply>(response.body) catch e {
    fail Trouble { reason: "its reply can't be read: {e}" }
  }

  // A dictionary may add near misses, which mustn't pass for exact entries.
  reply.entries.filter(entry => letter.key(entry.headword) == form)
}
