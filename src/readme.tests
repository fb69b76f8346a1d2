import server/scenarios
import ./main { send, with_server }

with scenarios

const readme: Str = embed "../README.md"

data Exchange { request: Text, reply: List<Text> = [] }

// Each example begins with LOADED, and may go on through several indented blocks.
fn examples() -> List<List<Exchange>> {
  var found = List<List<Exchange>>()
  for line in readme.lines() {
    shown = line.strip_prefix("    ") else continue
    if shown.starts_with("> LOADED ") { found.push([]) }
    edit example = found.last() else continue
    if shown.strip_prefix("> ") is some(request) {
      example.push(Exchange { request })
    } else {
      example[example.size - 1].reply.push(shown)
    }
  }

  found
}

test "README.md's examples run as they're shown" {
  all = examples()
  expect all.size == 2
  example = all[each(0..all.size)]
  with_server(() => {
    for exchange in example {
      expect send("analyst", exchange.request) == exchange.reply.join("\n")
    }
  })
}
