// Shows engineers the accounts and the record. A TCP connection sends one command, gets its answer
// and is closed, which suits netcat.
import net
import server/listener
import ./records { Key, Record }
import ./run { Current }

const max_line_size = 64

// Saves and other connections share this core, and wait while a page is read and formatted. So each
// is kept small.
const page_size = 100

const csv_header = "run,number,time,sequence,asked_x,asked_y,asked_z,sent_x,sent_y,sent_z,"
  + "lost_mn,lost_percent,withheld_nj,by\n"

pub const options: listener.Options = listener.Options { shutdown_timeout: 4s }

type Command = status | records(run: Int?)

fn parse_command(line: [u8]) -> Command? {
  match (try line.utf8()).words().list() {
    ["status"] => :status
    ["records"] => :records(none)
    ["records", number] => :records(try number.parse_digits(10))
    else => none
  }
}

pub fn handle_connection(edit connection: listener.Connection) {
  connection.mark_idle()
  match parse_command(connection.read_line(max_line_size)) {
    some(:status) => connection.send(Current.status())
    some(:records(number)) => send_records(edit connection, number)
    none => connection.send("error: the commands are status, records and records RUN\n")
  }
}

fn send_records(edit connection: listener.Connection, only_run: Int?) {
  connection.send(csv_header)
  var after: Key = (only_run else 0, 0)
  loop {
    page = records.read_page(after, only_run, page_size) catch e {
      Log.line("can't read the record: {e}")
      return connection.send("error: the rest can't be read\n")
    }

    for (key, record) in page {
      connection.send(csv_line(key, record))
      after = key
    }

    if page.size < page_size { return }
    connection.flush()
  }
}

fn csv_line(key: Key, record: Record) -> Text {
  made = record.intervention
  (asked, sent) = (made.asked, made.sent)
  "{key.0},{key.1},{record.time},{made.sequence},"
    + "{asked.x},{asked.y},{asked.z},{sent.x},{sent.y},{sent.z},"
    + "{made.lost_force().to_fixed(1)},{made.lost_percent().to_fixed(2)},{made.withheld},"
    + "{record.made_by.name}\n"
}

pub fn send_goodbye(socket: net.Conn, reason: listener.EndReason) {
  match reason {
    :full => _ = Net.write(socket, "error: too many connections\n")
    :too_long => _ = Net.write(socket, "error: that line is too long\n")
    :draining | :idle | :stopped(_) | :closed | :aborted => {}
  }
}
