// Answers one datagram, which holds a tag of the handheld's choosing and then a command.
import error
import server/rules
import ./names { Name }
import ./refusal { Refusal }
import ./request { Command }
import ./state { database }

// Returns none if the datagram gets no reply.
pub fn answer(datagram: [u8]) -> Text? {
  words = (try datagram.utf8()).words().list()
  tag = try Name.of(try words.first())
  run(tag, request.parse(words[1..])) catch e {
    refusal = match e {
      Refusal(refusal) => refusal
      error.Error(failure) => {
        Log.line("can't save a change: {failure}")
        if failure.had_no_effect() { Refusal.not_saved } else { Refusal.unsure }
      }
    }

    "ERROR {tag} {refusal.words()}\nEND\n"
  }
}

fn run(tag: Name, command: Command) -> Text {
  match command {
    :open(id, work) => {
      database.change(rules.no_caller(), (state, _) => state.record(id, work))
      "RECORDED {tag} {id}\nEND\n"
    }
    :close(id) => {
      database.change(rules.no_caller(), (state, tx) => {
        tx.allow_when_full()
        state.close(id, tx.now)
      })

      "CLOSED {tag} {id}\nEND\n"
    }
  }
}
