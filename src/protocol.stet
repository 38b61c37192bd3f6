// What a caller and a run say to each other. Each message is a line of JSON.
//
// An add has to be all or nothing, though a caller may give up at any moment and the run never
// waits for it. So each side says what it's about to do, and only then looks at what the other has
// said:
// - The run sends `deciding`, and gives no verdict if the caller has shut down its side.
// - The caller shuts down its side, and stays for the verdict if the run has sent `deciding`.
// They can't both miss each other. The jobs are accepted just if that verdict could be sent.
import json { Json }
import net
import sockets
import streams
import unix
import ./attach { Refusal, Root }
import ./processes { ProcessId }
import ./rota { JobId }

// What a caller begins with. The run answers `status` with its summary. The jobs of an `add_next`
// are urgent.
pub type Call = status | add(List<Root>) | add_next(List<Root>)

// What the run sends for an add. Once that's accepted, it sends the live processes of those jobs
// whenever they change, and lastly an empty list.
pub type Reply = deciding | accepted(first: JobId) | refused(Refusal) | processes(List<ProcessId>)

pub Call is Json
pub Reply is Json

pub fn is_own_user(conn: net.Conn) -> Bool {
  claim if result {
    any Sockets.peer_credentials(_) returned found {
      found is :known(peer) and Process.user returned peer.user
    }
  }

  Sockets.peer_credentials(conn) is :known(peer) and peer.user == Process.user()
}

pub fn encode<T: Json>(message: T) -> Text { "{json.encode(message)}\n" }

// Returns none if the connection ends, the message is garbled, or the task is canceled.
pub fn next<T: Json + Owned>(conn: net.Conn, edit reader: streams.LineReader) -> T? {
  has_message = conn.next_line(edit reader) catch _ { false }
  if has_message { json.try_decode<T>(try reader.line().utf8()) } else { none }
}
