// Two fake dictionaries, for the other modules' tests.
import json
import web { Http }
import ./desk { Desk }
import ./dictionary { Dictionary, Entry, Sense }
import ./glossary { Gloss }
import ./letter
import ./period { Period, Year }
import ./rules
import ./search { Policy }

pub data Shelf { historical: List<Entry> = [], modern: List<Entry> = [] }

pub fn entry(headword: Str, meaning: Str, from: Year? = none, to: Year? = none) -> Entry {
  Entry { headword, senses: [Sense { meaning, from, to }] }
}

pub fn reference(headword: Str, target: Str) -> Entry { Entry { headword, see: [target] } }

pub fn policy_of(rules_text: Str) -> Policy {
  Policy { period: Period { first: 1794, last: 1794 }, rules: rules.parse(rules_text) }
}

fn Shelf.entries_in(self, dictionary: Dictionary) -> [Entry] {
  if dictionary == :historical { @historical } else { @modern }
}

pub fn Shelf.reply(self, dictionary: Dictionary, form: Str) -> Text {
  entries = @entries_in(dictionary).filter(each => letter.key(each.headword) == form)
  "\{\"entries\": {json.encode(entries)}\}"
}

// `asked` has each request, as in "modern tür". Those that are listed in `refused` get a 403.
type Servers { shelf: Shelf, refused: List<Text>, asked: List<Text> = [] }

Servers is Http {
  forward send_listed, send_public, count_try, new_call, read, write, finish, close, socket_headers
  forward accept_socket, run_socket, receive, send_message, unsent_bytes, wait_until_sent
  forward close_socket, wait_to_retry

  fn send(edit self, url: Url, _via: web.Route, _request: web.Request) -> Http.send {
    address = Str(url).percent_decode() else panic("the address is encoded wrongly")
    (name, some(form)) = address.trim_prefix("https://").cut_text(".example/entries?word=")
      else panic("the path is wrong")
    @asked.push("{name} {form}")
    if @refused.has("{name} {form}") { return :ok(web.reply(403)) }
    :ok(web.reply(200, @shelf.reply(Dictionary.from_name(name) else panic("unknown host"), form)))
  }
}

pub data Run { glosses: List<Gloss>, asked: List<Text>, desk: Desk }

pub fn Shelf.run(
  self,
  words: Str,
  policy: Policy,
  allowance: Size = 10_000,
  refused: [Str] = [],
) -> Run {
  var servers = Servers { shelf: self, refused: refused.map(each => "{each}") }
  var desk =
    Desk(web.site("https://historical.example"), web.site("https://modern.example"), allowance)
  glosses = with Http = edit servers {
    glossary.gloss_all(words.words().map(word => "{word}"), policy, edit desk)
  }

  Run { glosses, asked: servers.asked, desk }
}
