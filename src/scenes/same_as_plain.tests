// Random steps are taken on the server and on the plain version in src/plain_round.tests.
import server/scenarios { close, power_loss, start }
import ../main { log_in, receive, send, with_server }
import ../plain_round { Person, PlainRound, Request }

with scenarios

type Step = send(Person, Request) | send_as_ann(Request) | reconnect(Person) | lose_power

// Sends a request, and expects every byte that each of the five is sent to be the plain version's.
fn expect_same_bytes(edit plain: PlainRound, sender: Person, request: Request) {
  shown = Person.all.map(who => plain.text_for(who))
  line = plain.line_for(request)
  reply = plain.reply(sender, request)
  news = Person.all.map(who => if plain.text_for(who) == shown[Int(who)] {
    ""
  } else {
    plain.text_for(who)
  })

  expect send(sender.name, line) == reply + news[Int(sender)]
  for who in Person.all {
    if who != sender { expect receive(who.name) == news[Int(who)] }
  }
}

fn expect_greeting(plain: PlainRound, who: Person) {
  role = if who is :ann | :bob { "founder" } else { "investor" }
  expect log_in(who.name) == "HELLO {who.name} {role}\n{plain.text_for(who)}"
}

fn expect_same_as_plain(steps: [Step]) {
  with_server(() => {
    var plain = PlainRound.new()
    for who in Person.all { expect_greeting(plain, who) }
    for step in steps {
      match step {
        :send(sender, request) => expect_same_bytes(edit plain, sender, request)
        :send_as_ann(request) => expect_same_bytes(edit plain, :ann, request)
        :reconnect(who) => {
          close(who.name)
          expect_greeting(plain, who)
        }
        :lose_power => {
          power_loss()
          start([])
          for who in Person.all {
            close(who.name)
            expect_greeting(plain, who)
          }
        }
      }
    }
  })
}

// The opening is cut short at any point, since random steps would seldom get so far.
const opening: List<Request> = [:start(10, 700), :add(:eve), :add(:ivy), :add(:bob)]
type Skipped = Int where 0 <= it <= 4

test "everyone is sent what a plain version would send them" (skipped: Skipped, steps: [Step; 24]) {
  first: List<Step> = opening[..opening.size - skipped].map(request => :send_as_ann(request))
  expect_same_as_plain(first + steps)
}

// The offers are over the size, so that most of the random steps change who is cut.
const crowded_opening: List<Step> = [
  :send_as_ann(:start(10, 700)),
  :send_as_ann(:add(:eve)),
  :send_as_ann(:add(:ivy)),
  :send_as_ann(:add(:joe)),
  :send_as_ann(:hold(:eve, 400)),
  :send_as_ann(:size(4)),
  :send_as_ann(:pro_rata(:eve, true)),
  :send_as_ann(:reserve(:ivy, 2)),
  :send(:eve, :invest(2)),
  :send(:ivy, :invest(3)),
  :send(:joe, :invest(2)),
]

test "a round that's over its size is shared out as a plain version would" (steps: [Step; 16]) {
  expect_same_as_plain(crowded_opening + steps)
}
