// Answers one datagram, which holds a supervisor's token, a tag for the reply to repeat, and then a
// command.
import error
import server/auth
import server/config
import server/rules
import ./advice { advise }
import ./names { Name }
import ./refusal { Refusal }
import ./reply
import ./request { Command }
import ./site { Site }
import ./state { Stamp, database }

pub data Setup { site: Site, tokens: config.Tokens }

// A stranger gets no reply at all. A sender's address can be forged, so replies could otherwise be
// used to flood someone else.
pub fn answer(setup: Setup, datagram: [u8]) -> Text? {
  words = (try datagram.utf8()).words().list()
  proof = try auth.verify_token_text(try words.get(0), setup.tokens)
  tag = try Name.of(try words.get(1))
  run(setup.site, proof.id, tag, request.parse(words[2..])) catch e {
    refusal = match e {
      Refusal(refusal) => refusal
      error.Error(failure) => {
        Log.line("can't save a change: {failure}")
        if failure.had_no_effect() { Refusal.not_saved } else { Refusal.unsure }
      }
    }

    reply.refused(tag, refusal)
  }
}

fn run(site: Site, supervisor: Str, tag: Name, command: Command) -> Text {
  match command {
    :check(work, skip) => {
      now = Clock.now()
      if site.refusal(work) is some(refusal) { fail refusal }
      if work.hours.have_ended(now) { fail Refusal.hours_over }
      reply.advised(
        tag,
        advise(site, database.state().open_permits(), work, now),
        recorded: none,
        skip: skip,
      )
    }
    :open(id, work, skip) => {
      if site.refusal(work) is some(refusal) { fail refusal }
      database.change(rules.no_caller(), (state, tx) => {
        state.record(id, work, Stamp { by: supervisor, at: tx.now })
      })

      // This reads after the write, so that if two jobs are opened at once, the later sees the
      // other.
      others = database.state().open_permits().filter(permit => permit.id != id)
      reply.advised(tag, advise(site, others, work, Clock.now()), recorded: id, skip: skip)
    }
    :close(id) => {
      database.change(rules.no_caller(), (state, tx) => {
        tx.allow_when_full()
        state.close(id, Stamp { by: supervisor, at: tx.now })
      })

      reply.closed(tag, id)
    }
  }
}
