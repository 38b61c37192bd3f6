// What a caller and a run say to each other. Each message is a line of JSON.
import json { Json }
import net
import sockets
import streams
import unix

// What a caller begins with. The run answers `status` with its summary.
pub type Call = status

pub Call is Json

pub fn is_own_user(line: net.Conn) -> Bool {
  Sockets.peer_credentials(line) is :known(peer) and peer.user == Process.user()
}

pub fn encode<T: Json>(message: T) -> Text { "{json.encode(message)}\n" }

// Returns none if the line ends, the message is garbled, or the task is canceled.
pub fn next<T: Json + Owned>(line: net.Conn, edit reader: streams.LineReader) -> T? {
  has_message = line.next_line(edit reader) catch _ { false }
  if has_message { json.try_decode<T>(try reader.line().utf8()) } else { none }
}
