// The volunteers' socket. Each connection carries one request and one reply, each a line of JSON.
import error
import file_details
import json { Json }
import net
import streams
import tasks
import zone
import ./recorder
import ./schedule
import ./studio { Studio }

pub type Request = status | skip(name: Text?) | unskip(name: Text) | load(schedule: Text)
pub data Reply { ok: Bool, message: Text }

Request is Json
Reply is Json

// JSON can take six bytes for one.
const max_line_bytes = 8 * schedule.max_bytes

// A caller that's slow or silent only holds one of these places, and not for long.
const max_callers = 32
const caller_time = 5s

// Whoever can load a schedule can run commands, so only this user and group may connect.
pub fn listen(path: Path) -> net.Conn {
  listener = net.listen_at(path)
  file_details.chmod(path, 0o660)
  listener
}

// Runs until the task is canceled.
pub fn serve(listener: net.Conn, local: zone.Zone) {
  tasks.workers(
    max_tasks: max_callers,
    () => listener.next_client(),
    caller => {
      // A caller that has gone can't be told anything, and hasn't harmed the station.
      serve_caller(caller, local) catch _ {}
    },
  )
}

fn serve_caller(caller: net.Conn, local: zone.Zone) {
  line = tasks.limit_waits(caller_time, () => read_line(caller))
  reply = if json.try_decode<Request>(line) is some(request) {
    respond(request, local)
  } else {
    refuse("that isn't a request")
  }

  tasks.limit_waits(caller_time, () => caller.add("{json.encode(reply)}\n"))
}

fn read_line(connection: net.Conn) -> Text {
  var lines = streams.LineReader.new_fail_fast(max_line_bytes)
  if not connection.next_line(edit lines) { fail error.other("the connection closed") }
  copy (lines.line().utf8() else fail error.other("the line isn't UTF-8"))
}

fn respond(request: Request, local: zone.Zone) -> Reply {
  // An item is only said to be back if it was put back, and the recorder then reported a save.
  claim before recorder.wait_until_saved(_) {
    request is not :unskip(_) or Studio.unskip returned none
  }

  claim if request is :unskip(_) and result.ok { recorder.wait_until_saved returned true }

  match request {
    :status => Reply { ok: true, message: Studio.status() + recorder.status() }
    :skip(name) => {
      skipped = Studio.skip(name) else return refuse(
        if name is some(wanted) { "{wanted} isn't on air or to come" } else { "no item is on air" }
      )
      confirm("skipped {skipped}", none)
    }
    :unskip(name) => {
      if Studio.unskip(name) is some(refusal) {
        return refuse("{name} can't be put back: {refusal.reason}")
      }

      confirm("put back {name}", none)
    }
    :load(text) => {
      parsed = schedule.parse(text, local) catch e { return refuse("{e}") }
      confirm(Studio.load(parsed), text)
    }
  }
}

fn refuse(message: Str) -> Reply { Reply { ok: false, message } }

// A change takes effect at once, but is only confirmed when it would outlast a crash.
fn confirm(message: Str, new_schedule: Text?) -> Reply {
  if recorder.wait_until_saved(new_schedule) { return Reply { ok: true, message } }
  Reply { ok: false, message: "{message}, but that isn't saved yet, so a restart could undo it" }
}

// Sends a request to the daemon that's listening at `path`.
pub fn ask(path: Path, request: Request) -> Reply {
  tasks.limit_waits(30s, () => {
    connection = net.connect_at(path)
    connection.add("{json.encode(request)}\n")
    json.decode<Reply>(read_line(connection))
  })
}
